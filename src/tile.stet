// The squares that a screen is divided into. The picture is put right one of them at a time.
import ./geometry { Point, Rect, max_side }

pub const tile_side = 32

type TileIndex = Int where 0 <= it < max_side / tile_side
pub data Tile { column: TileIndex, row: TileIndex }

// A tile at the screen's right or bottom edge may reach past it.
pub fn Tile.area(self) -> Rect {
  Rect(@column * tile_side, @row * tile_side, tile_side, tile_side)
}

// The square of the distance to the tile's nearest pixel.
pub fn Tile.distance_from(self, point: Point) -> Int {
  claim every pixel: Point {
    if @area().has(pixel.x, pixel.y) { result <= pixel.squared_distance_to(point) }
  }

  claim any pixel: Point {
    @area().has(pixel.x, pixel.y) and result == pixel.squared_distance_to(point)
  }

  area = @area()
  across = max(0, max(area.left - point.x, point.x - (area.right - 1)))
  down = max(0, max(area.top - point.y, point.y - (area.bottom - 1)))
  spec nearest = Point {
    x: point.x.clamp(area.left, area.right - 1),
    y: point.y.clamp(area.top, area.bottom - 1),
  }

  prove area.has(nearest.x, nearest.y)
    and nearest.squared_distance_to(point) == across * across + down * down
  across * across + down * down
}

pub fn tiles_in(area: Rect) -> List<Tile> {
  claim every tile: Tile {
    if tile.area().overlaps(area) { result.has(tile) }
  }

  var tiles = List<Tile>()
  first_row = area.top / tile_side
  first_column = area.left / tile_side
  end_column = area.right.ceil_div(tile_side)
  for row in first_row..area.bottom.ceil_div(tile_side) {
    for column in first_column..end_column {
      invariant every tile: Tile {
        is_done = tile.row < row or (tile.row == row and tile.column < column)
        if is_done and first_row <= tile.row and first_column <= tile.column < end_column {
          tiles.has(tile)
        }
      }

      tiles.push(Tile { column, row })
    }
  }

  tiles
}
