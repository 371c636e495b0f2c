// Keeps track of the parts of a screen that may be wrong on the viewer, in square tiles, and says
// which is nearest to the pointer.
import ./geometry { Point, Rect, max_side }

pub const tile_side = 32

type TileIndex = Int where 0 <= it < max_side / tile_side
pub data Tile { column: TileIndex, row: TileIndex }

// A tile at the screen's right or bottom edge may reach past it.
pub fn Tile.area(self) -> Rect {
  Rect(@column * tile_side, @row * tile_side, tile_side, tile_side)
}

// The square of the distance to the tile's nearest pixel.
pub fn Tile.distance_from(self, point: Point) -> Int {
  area = @area()
  across = max(0, max(area.left - point.x, point.x - (area.right - 1)))
  down = max(0, max(area.top - point.y, point.y - (area.bottom - 1)))
  across * across + down * down
}

pub type Damage {
  pub readonly tiles: Set<Tile> = Set(),
  queue: List<Tile> = [],     // the same tiles
  sorted_for: Point? = none,  // If set, the queue goes from the farthest from here to the nearest.
}

pub fn Damage.new() -> Damage { Damage {} }

pub fn Damage.mark(edit self, area: Rect) {
  for row in area.top / tile_side..area.bottom.ceil_div(tile_side) {
    for column in area.left / tile_side..area.right.ceil_div(tile_side) {
      @mark_tile(Tile { column, row })
    }
  }
}

fn Damage.mark_tile(edit self, tile: Tile) {
  if @tiles.add(tile) {
    @queue.push(tile)
    @sorted_for = none
  }
}

pub fn Damage.nearest(edit self, pointer: Point) -> Tile? {
  if @sorted_for != pointer {
    @queue.sort_by_int(tile => -tile.distance_from(pointer))
    @sorted_for = pointer
  }

  @queue.last()
}

// This is quick for the tile that `nearest` has just returned.
pub fn Damage.clear(edit self, tile: Tile) {
  @tiles.swap_remove(tile)
  if @queue.find_last_where(queued => queued == tile) is some(at) { _ = @queue.remove(at) }
}
