// Draws on a picture, and finds the tiles in which that changes a pixel. A scroll or a wipe leaves
// most of a blank screen as it was, and comparing all that with the viewer's picture would take
// longer than the drawing. Here each row is compared as it's drawn, which costs next to nothing.
//
// That's why this draws all four kinds again, where `Drawing.apply_to` draws each one whole. A row
// has to be compared before it's overwritten. The comparing would only slow down a narrow drawing,
// or one on the viewer's picture, so those go through `apply_to`.
import ./geometry { AreaCopy, Rect }
import ./picture { Color, Drawing, Picture, agree_in }
import ./tile { Tile, tile_side, tiles_in }

// A drawing that's no wider is quicker to draw whole.
const narrow_width = 2 * tile_side

// `sample` is a row of the tile that has changed, if that's known, and so is likeliest to be wrong.
pub data Change { tile: Tile, sample: Rect? }

type Changes {
  found: List<Change> = [],
  band: Rect = Rect(0, 0, 0, 0),  // the drawing's part of the row of tiles that it has reached
  unchanged: List<Tile> = [],     // the tiles there that aren't among those yet
}
  claim every tile: Tile {
    if tile.area().overlaps(@band) { @unchanged.has(tile) or names(@found, tile) }
  }

pub spec fn names(changes: [Change], tile: Tile) -> Bool {
  any change in changes { change.tile == tile }
}

spec fn tile_at(x: Int, y: Int) -> Tile { Tile { column: x / tile_side, row: y / tile_side } }

pub fn anywhere_in(area: Rect) -> List<Change> {
  claim every tile: Tile {
    if tile.area().overlaps(area) { names(result, tile) }
  }

  tiles_in(area).map(tile => Change { tile, sample: none })
}

// Returns the tiles that may have changed.
pub fn draw(drawing: Drawing, edit picture: Picture) -> List<Change> {
  require drawing.is_inside(picture.bounds())
  claim drawing.turns(old picture, picture)
  claim every tile: Tile {
    names(result, tile) or agree_in(old picture, picture, tile.area().clipped_to(picture.bounds()))
  }

  area = drawing.target()
  if area.width() <= narrow_width {
    drawing.apply_to(edit picture)
    return anywhere_in(area)
  }

  var changes = Changes {}
  match drawing {
    :fill(_, color) => {
      line = List.filled(area.width(), color)
      for y in area.top..area.bottom {
        invariant drawing.has_drawn_above(y, old picture, picture)

        if changes.note(picture, area.row(y), line) { picture.fill(area.row(y), color) }
      }
    }
    :block(block) => for y in area.top..area.bottom {
      invariant drawing.has_drawn_above(y, old picture, picture)

      start = (y - area.top) * area.width()
      line = block.colors[start..start + area.width()]
      if changes.note(picture, area.row(y), line) { picture.put(area.row(y), line) }
    }
    :runs(runs) => runs.each_row((y, line) => {
      invariant drawing.has_drawn_above(y, old picture, picture)

      if changes.note(picture, area.row(y), line) { picture.put(area.row(y), line) }
    })
    :area_copy(area_copy) => for step in 0..area.height() {
      invariant has_copied(area_copy, step, old picture, picture)

      row = area_copy.row_at(step)
      line = picture.rows[row.source.top][row.source.left..row.source.right]
      if changes.note(picture, row.target, line) { picture.copy_row(row) }
    }
  }

  changes.found
}

// Is true if the first `count` rows of the copy have been made, and nothing else has changed.
spec fn has_copied(area_copy: AreaCopy, count: Int, before: Picture, after: Picture) -> Bool {
  area_copy.is_inside(before.bounds())
    and after.bounds() == before.bounds()
    and every y in 0..before.height {
      every x in 0..before.width {
        is_done =
          area_copy.target.has(x, y) and area_copy.is_among_first(count, y - area_copy.target.top)
        after.rows[y][x]
          == if is_done {
            before.rows[area_copy.source_y(y)][area_copy.source_x(x)]
          } else {
            before.rows[y][x]
          }
      }
    }
}

// Takes in the colors that a row is about to be given. Returns false if it has them already.
fn Changes.note(edit self, picture: Picture, area: Rect, line: [Color]) -> Bool {
  require picture.bounds().contains(area), area.height() == 1, line.size == area.width()
  claim every tile: Tile {
    if names(old @found, tile) { names(@found, tile) }
  }

  claim every x in area.left..area.right {
    picture.rows[area.top][x] == line[x - area.left]
      or (result and names(@found, tile_at(x, area.top)))
  }

  if not @band.contains(area) {
    top = area.top / tile_side * tile_side
    @band = Rect { ..area, top, bottom: top + tile_side }
    @unchanged = tiles_in(area)
  }

  if @unchanged.is_empty() { return true }
  if picture.rows[area.top][area.left..area.right] == line { return false }

  tiles = replace(edit @unchanged, [])
  @unchanged.reserve(tiles.size)
  for done, tile in tiles {
    invariant every other in tiles[..done] {
      names(@found, other) or (@unchanged.has(other) and is_same_in(other, picture, area, line))
    }

    if is_same_in(tile, picture, area, line) {
      @unchanged.push(tile)
    } else {
      @found.push(Change { tile, sample: tile.area().clipped_to(area) })
    }
  }

  true
}

inline fn is_same_in(tile: Tile, picture: Picture, area: Rect, line: [Color]) -> Bool {
  require picture.bounds().contains(area), area.height() == 1, line.size == area.width()

  Rect { left, right, .. } = tile.area().clipped_to(area)
  picture.rows[area.top][left..right] == line[left - area.left..right - area.left]
}
