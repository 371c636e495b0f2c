fn Damage.drain(edit self, x: Int, y: Int) -> List<(Int, Int)> {
  var order = List<(Int, Int)>()
  while @nearest(Point { x, y }) is some(tile) {
    order.push((tile.column, tile.row))
    @clear(tile)
  }

  order
}

test "an area marks each tile that it touches, once" {
  var damage = Damage()
  damage.mark(Rect(31, 32, 2, 32))
  damage.mark(Rect(0, 40, 64, 1))
  expect damage.drain(0, 0) == [(0, 1), (1, 1)]
}

test "tiles come in order of their distance from the pointer" {
  var damage = Damage()
  damage.mark(Rect(8191, 8191, 1, 1))
  damage.mark(Rect(0, 0, 160, 1))
  expect damage.drain(70, 0) == [(2, 0), (1, 0), (3, 0), (0, 0), (4, 0), (255, 255)]
}

test "the order follows the pointer, and takes in new damage" {
  var damage = Damage()
  damage.mark(Rect(32, 0, 96, 1))
  expect damage.nearest(Point { x: 0, y: 0 }) == Tile { column: 1, row: 0 }
  damage.mark(Rect(0, 0, 1, 1))
  expect damage.nearest(Point { x: 0, y: 0 }) == Tile { column: 0, row: 0 }
  expect damage.nearest(Point { x: 500, y: 0 }) == Tile { column: 3, row: 0 }
}
