// Remembers where the workstation's copies took each pixel from, and finds the copies that a viewer
// can repeat.
//
// A pixel's origin travels with it. So ten scrolls leave the same origins as one long one, and
// painting over a copy cuts a hole in it.
import ./geometry { AreaCopy, Coordinate, Rect }
import ./grid { Grid }
import ./picture { Drawing, Picture }
import ./tile { tile_side }

// A tile that has been shredded finer than this takes long to search, and is better painted.
const max_pieces_across_tile = 6

type Origin { x: u16, y: u16 }

pub type Origins { places: Grid<Origin> }
  claim every y in 0..@places.height {
    every x in 0..@places.width {
      @places.rows[y][x].x < @places.width and @places.rows[y][x].y < @places.height
    }
  }

pub fn Origins.new(width: Coordinate, height: Coordinate) -> Origins {
  var origins = Origins { places: grid.filled(width, height, Origin { x: 0, y: 0 }) }
  origins.reset(origins.bounds())
  origins
}

pub fn Origins.bounds(self) -> Rect { @places.bounds() }

// Makes each of the area's pixels its own origin.
pub fn Origins.reset(edit self, area: Rect) {
  require @bounds().contains(area)

  @places.fill_by(area, (x, y) => Origin { x: u16(x), y: u16(y) })
}

pub fn Origins.follow(edit self, area_copy: AreaCopy) {
  require area_copy.is_inside(@bounds())

  @places.copy_area(area_copy)
}

// Finds the parts of `area` that were copied from pixels which the viewer has. It leaves out those
// of under `min_pixels`. No two of the targets overlap.
pub fn Origins.find_copies(
  self,
  screen: Picture,
  shown: Picture,
  area: Rect,
  min_pixels: Size,
) -> List<AreaCopy> {
  proved require screen.bounds() == @bounds(), shown.bounds() == @bounds()
  proved require @bounds().contains(area)
  claim every area_copy in result { area_copy.is_inside(@bounds()) }

  var found = List<AreaCopy>()
  var open = Map<Coordinate, AreaCopy>()  // those that reach the row above, by their left edges
  for y in area.top..area.bottom {
    invariant every ended in found { ended.is_inside(@bounds()) }
    invariant every _, upper in open { upper.is_inside(@bounds()) }

    var above = replace(edit open, Map())
    for span in @find_spans(screen, shown, Rect { ..area, top: y, bottom: y + 1 }) {
      invariant every _, upper in above { upper.is_inside(@bounds()) }
      invariant every _, lower in open { lower.is_inside(@bounds()) }

      joined = if above.get(span.target.left) is some(upper) {
        upper.joined_with(span)
      } else {
        none
      }

      if joined is not none { _ = above.swap_remove(span.target.left) }
      open[span.target.left] = joined else span
    }

    found.append(above.values().filter(ended => ended.target.pixel_count() >= min_pixels))
  }

  found + open.values().filter(ended => ended.target.pixel_count() >= min_pixels)
}

// Does the same for one row.
fn Origins.find_spans(self, screen: Picture, shown: Picture, row: Rect) -> List<AreaCopy> {
  proved require screen.bounds() == @bounds(), shown.bounds() == @bounds()
  proved require @bounds().contains(row), row.height() == 1
  claim every area_copy in result { area_copy.is_inside(@bounds()) }

  var spans = List<AreaCopy>(), x = row.left
  while x < row.right {
    // A piece is up to a tile wide, and is judged whole. Pixel by pixel, an outdated source would
    // match here and there by chance, and give a spray of tiny copies.
    tile_end = min(row.right, (x / tile_side + 1) * tile_side)
    for _ in 0..max_pieces_across_tile {
      if x >= tile_end { break }
      piece = @first_piece(Rect { ..row, left: x, right: tile_end })
      x = piece.target.right
      if piece.source != piece.target and is_source_current(screen, shown, piece) {
        join_or_push(edit spans, piece)
      }
    }

    x = tile_end
  }

  spans
}

fn join_or_push(edit spans: List<AreaCopy>, piece: AreaCopy) {
  if spans.last()?.joined_with(piece) is some(longer) {
    spans[spans.size - 1] = longer
  } else {
    spans.push(piece)
  }
}

// Returns the pixels at the start of a row that moved together.
fn Origins.first_piece(self, row: Rect) -> AreaCopy {
  require @bounds().contains(row), row.height() == 1, row.width() > 0
  claim result.is_inside(@bounds())

  places = @places.rows[row.top][row.left..row.right]
  first = places[0]
  var width = 1
  while width < places.size
      and places[width].y == first.y
      and places[width].x == Int(first.x) + width {
    width += 1
  }

  AreaCopy {
    source: Rect(Int(first.x), Int(first.y), width, 1),
    target: Rect(row.left, row.top, width, 1),
  }
}

// Is true if the viewer has, at the source, just what the workstation has at the target.
pub fn is_source_current(screen: Picture, shown: Picture, area_copy: AreaCopy) -> Bool {
  require shown.bounds() == screen.bounds(), area_copy.is_inside(screen.bounds())
  claim result == Drawing.area_copy(area_copy).is_current(screen, shown)

  AreaCopy { source, target } = area_copy
  every offset in 0..target.height() {
    shown.rows[source.top + offset][source.left..source.right]
      == screen.rows[target.top + offset][target.left..target.right]
  }
}
