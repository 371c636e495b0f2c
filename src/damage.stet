// Keeps track of the parts of a screen that may be wrong on the viewer, in square tiles, and says
// which is nearest to the pointer.
import ./geometry { Point, Rect, max_side }

pub const tile_side = 32

type TileIndex = Int where 0 <= it < max_side / tile_side
pub data Tile { column: TileIndex, row: TileIndex }

// A tile at the screen's right or bottom edge may reach past it.
pub fn Tile.area(self) -> Rect {
  Rect(@column * tile_side, @row * tile_side, tile_side, tile_side)
}

// The square of the distance to the tile's nearest pixel.
pub fn Tile.distance_from(self, point: Point) -> Int {
  claim every pixel: Point {
    if @area().has(pixel.x, pixel.y) { result <= pixel.squared_distance_to(point) }
  }

  claim any pixel: Point {
    @area().has(pixel.x, pixel.y) and result == pixel.squared_distance_to(point)
  }

  area = @area()
  across = max(0, max(area.left - point.x, point.x - (area.right - 1)))
  down = max(0, max(area.top - point.y, point.y - (area.bottom - 1)))
  spec nearest = Point {
    x: point.x.clamp(area.left, area.right - 1),
    y: point.y.clamp(area.top, area.bottom - 1),
  }

  prove area.has(nearest.x, nearest.y)
    and nearest.squared_distance_to(point) == across * across + down * down
  across * across + down * down
}

pub fn tiles_in(area: Rect) -> List<Tile> {
  claim every tile: Tile {
    if tile.area().overlaps(area) { result.has(tile) }
  }

  var tiles = List<Tile>()
  first_row = area.top / tile_side
  first_column = area.left / tile_side
  end_column = area.right.ceil_div(tile_side)
  for row in first_row..area.bottom.ceil_div(tile_side) {
    for column in first_column..end_column {
      invariant every tile: Tile {
        is_done = tile.row < row or (tile.row == row and tile.column < column)
        if is_done and first_row <= tile.row and first_column <= tile.column < end_column {
          tiles.has(tile)
        }
      }

      tiles.push(Tile { column, row })
    }
  }

  tiles
}

pub type Damage {
  pub readonly tiles: Set<Tile> = Set(),
  queue: List<Tile> = [],     // the same tiles
  sorted_for: Point? = none,  // If set, the queue goes from the farthest from here to the nearest.
}
  claim every tile in @tiles { @queue.has(tile) }
  claim every tile in @queue {
    @tiles.has(tile) and @queue.count(other => other == tile) == 1
  }
  claim if @sorted_for is some(point) {
    every i in 0..@queue.size {
      every j in i..@queue.size {
        @queue[i].distance_from(point) >= @queue[j].distance_from(point)
      }
    }
  }

pub spec fn Damage.covers(self, x: Int, y: Int) -> Bool {
  0 <= x < max_side
    and 0 <= y < max_side
    and @tiles.has(Tile { column: x / tile_side, row: y / tile_side })
}

pub fn Damage.new() -> Damage { Damage {} }

pub fn Damage.mark(edit self, area: Rect) {
  claim every tile in old @tiles { @tiles.has(tile) }
  claim every y in area.top..area.bottom {
    every x in area.left..area.right { @covers(x, y) }
  }

  for tile in tiles_in(area) { @mark_tile(tile) }
}

fn Damage.mark_tile(edit self, tile: Tile) {
  claim every other: Tile {
    @tiles.has(other) == (other == tile or (old @tiles).has(other))
  }

  if @tiles.add(tile) {
    @queue.push(tile)
    @sorted_for = none
  }
}

pub fn Damage.nearest(edit self, pointer: Point) -> Tile? {
  claim identical(@tiles, old @tiles)
  claim (result is none) == @tiles.is_empty()
  claim if result is some(tile) {
    @tiles.has(tile)
      and every other in @tiles { tile.distance_from(pointer) <= other.distance_from(pointer) }
  }

  if @sorted_for != pointer {
    @queue.sort_by_int(tile => -tile.distance_from(pointer))
    @sorted_for = pointer
  }

  @queue.last()
}

// This is quick for the tile that `nearest` has just returned.
pub fn Damage.clear(edit self, tile: Tile) {
  claim every other: Tile {
    @tiles.has(other) == (other != tile and (old @tiles).has(other))
  }

  claim if (old @tiles).has(tile) { @tiles.size == old @tiles.size - 1 }

  @tiles.swap_remove(tile)
  if @queue.find_last_where(queued => queued == tile) is some(at) { _ = @queue.remove(at) }
}
