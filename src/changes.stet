// Draws on a picture, and finds the tiles in which that changes a pixel. A scroll or a wipe leaves
// most of a blank screen as it was, and comparing all that with the viewer's picture would take
// longer than the drawing. Here each row is compared as it's drawn, which costs next to nothing.
import ./damage { Tile, tile_side }
import ./geometry { Rect }
import ./picture { Color, Drawing, Picture }

// A drawing that's no wider is quicker to draw whole.
const narrow_width = 2 * tile_side

// `sample` is a row of the tile that has changed, if that's known, and so is likeliest to be wrong.
pub data Change { tile: Tile, sample: Rect? }

type Changes {
  found: List<Change> = [],
  band: Rect = Rect(0, 0, 0, 0),  // the drawing's part of the row of tiles that it has reached
  unchanged: List<Tile> = [],     // the tiles there that aren't among those yet
}

pub fn anywhere_in(area: Rect) -> List<Change> {
  damage.tiles_in(area).map(tile => Change { tile, sample: none })
}

// Returns the tiles that may have changed.
pub fn draw(drawing: Drawing, edit picture: Picture) -> List<Change> {
  require drawing.is_inside(picture.bounds())
  claim drawing.turns(old picture, picture)

  area = drawing.target()
  if area.width() <= narrow_width {
    drawing.apply_to(edit picture)
    return anywhere_in(area)
  }

  var changes = Changes {}
  match drawing {
    :fill(_, color) => {
      line = List.filled(area.width(), color)
      for y in area.top..area.bottom {
        if changes.note(picture, area.row(y), line) { picture.fill(area.row(y), color) }
      }
    }
    :block(block) => for y in area.top..area.bottom {
      start = (y - area.top) * area.width()
      line = block.colors[start..start + area.width()]
      if changes.note(picture, area.row(y), line) { picture.put(area.row(y), line) }
    }
    :runs(runs) => {
      var reader = runs.reader()
      for y in area.top..area.bottom {
        line = reader.next(area.width())
        if changes.note(picture, area.row(y), line) { picture.put(area.row(y), line) }
      }
    }
    :area_copy(area_copy) => for step in 0..area.height() {
      row = area_copy.row_at(step)
      line = picture.rows[row.source.top][row.source.left..row.source.right]
      if changes.note(picture, row.target, line) { picture.copy_row(row) }
    }
  }

  changes.found
}

// Takes in the colors that a row is about to be given. Returns false if it has them already.
fn Changes.note(edit self, picture: Picture, area: Rect, line: [Color]) -> Bool {
  require picture.bounds().contains(area), area.height() == 1, line.size == area.width()

  if not @band.contains(area) {
    top = area.top / tile_side * tile_side
    @band = Rect { ..area, top, bottom: top + tile_side }
    @unchanged = damage.tiles_in(area)
  }

  if @unchanged.is_empty() { return true }
  present = picture.rows[area.top][area.left..area.right]
  if present == line { return false }

  @unchanged.retain(tile => {
    part = tile.area().clipped_to(area)
    (start, end) = (part.left - area.left, part.right - area.left)
    is_same = present[start..end] == line[start..end]
    if not is_same { @found.push(Change { tile, sample: part }) }
    is_same
  })

  true
}
