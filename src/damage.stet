// Keeps track of the tiles that may be wrong on the viewer, and says which is nearest to the
// pointer.
import ./geometry { Point, Rect, max_side }
import ./tile { Tile, tile_side, tiles_in }

pub type Damage {
  pub readonly tiles: Set<Tile> = Set(),
  queue: List<Tile> = [],     // the same tiles
  sorted_for: Point? = none,  // If set, the queue goes from the farthest from here to the nearest.
}
  claim every tile in @tiles { @queue.has(tile) }
  claim every tile in @queue {
    @tiles.has(tile) and @queue.count(other => other == tile) == 1
  }
  claim if @sorted_for is some(point) {
    every i in 0..@queue.size {
      every j in i..@queue.size {
        @queue[i].distance_from(point) >= @queue[j].distance_from(point)
      }
    }
  }

pub spec fn Damage.covers(self, x: Int, y: Int) -> Bool {
  0 <= x < max_side
    and 0 <= y < max_side
    and @tiles.has(Tile { column: x / tile_side, row: y / tile_side })
}

pub fn Damage.new() -> Damage { Damage {} }

pub fn Damage.mark(edit self, area: Rect) {
  claim every tile in old @tiles { @tiles.has(tile) }
  claim every y in area.top..area.bottom {
    every x in area.left..area.right { @covers(x, y) }
  }

  for tile in tiles_in(area) { @mark_tile(tile) }
}

fn Damage.mark_tile(edit self, tile: Tile) {
  claim every other: Tile {
    @tiles.has(other) == (other == tile or (old @tiles).has(other))
  }

  if @tiles.add(tile) {
    @queue.push(tile)
    @sorted_for = none
  }
}

pub fn Damage.nearest(edit self, pointer: Point) -> Tile? {
  claim identical(@tiles, old @tiles)
  claim (result is none) == @tiles.is_empty()
  claim if result is some(tile) {
    @tiles.has(tile)
      and every other in @tiles { tile.distance_from(pointer) <= other.distance_from(pointer) }
  }

  if @sorted_for != pointer {
    @queue.sort_by_int(tile => -tile.distance_from(pointer))
    @sorted_for = pointer
  }

  @queue.last()
}

// This is quick for the tile that `nearest` has just returned.
pub fn Damage.clear(edit self, tile: Tile) {
  claim every other: Tile {
    @tiles.has(other) == (other != tile and (old @tiles).has(other))
  }

  claim if (old @tiles).has(tile) { @tiles.size == old @tiles.size - 1 }

  @tiles.swap_remove(tile)
  if @queue.find_last_where(queued => queued == tile) is some(at) { _ = @queue.remove(at) }
}
