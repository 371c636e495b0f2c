// Pictures, and the four ways to draw on one.
part proofs/counting

import ./geometry { AreaCopy, Coordinate, Rect }
import ./grid { Grid }
import ./run_list { Runs }

pub type Color = u32 where it <= 0xff_ff_ff  // red, green and blue
pub type Picture = Grid<Color>

// `colors` goes row by row.
pub data Block { area: Rect, colors: List<Color> } where colors.size == area.pixel_count()

pub type Drawing = fill(area: Rect, color: Color) | block(Block) | runs(Runs) | area_copy(AreaCopy)

pub fn black(width: Coordinate, height: Coordinate) -> Picture {
  grid.filled(width, height, Color(0))
}

pub spec fn is_black(picture: Picture) -> Bool {
  every y in 0..picture.height {
    every x in 0..picture.width { picture.rows[y][x] == 0 }
  }
}

pub spec fn agree_in(first: Picture, second: Picture, area: Rect) -> Bool {
  first.bounds().contains(area)
    and second.bounds().contains(area)
    and every y in area.top..area.bottom {
      every x in area.left..area.right { first.rows[y][x] == second.rows[y][x] }
    }
}

// Is true if `part` holds every pixel of `area` at which the pictures differ.
pub spec fn differ_only_in(first: Picture, second: Picture, area: Rect, part: Rect) -> Bool {
  first.bounds().contains(area)
    and second.bounds().contains(area)
    and every y in area.top..area.bottom {
      every x in area.left..area.right { first.rows[y][x] == second.rows[y][x] or part.has(x, y) }
    }
}

pub fn differ_in(first: Picture, second: Picture, area: Rect) -> Bool {
  require first.bounds().contains(area), second.bounds().contains(area)
  claim result == not agree_in(first, second, area)

  any y in area.top..area.bottom {
    first.rows[y][area.left..area.right] != second.rows[y][area.left..area.right]
  }
}

pub spec fn differing_pixels(first: Picture, second: Picture) -> Int {
  require first.bounds() == second.bounds()
  claim result >= 0

  range_list(0, first.height).sum(y => differing_in_row(first, second, y))
}

spec fn differing_in_row(first: Picture, second: Picture, y: Int) -> Int {
  require first.bounds() == second.bounds(), 0 <= y < first.height
  claim result >= 0

  range_list(0, first.width).count(x => first.rows[y][x] != second.rows[y][x])
}

pub fn Drawing.target(self) -> Rect {
  match self {
    :fill(area, _) => area
    :block(block) => block.area
    :runs(runs) => runs.area
    :area_copy(area_copy) => area_copy.target
  }
}

pub fn Drawing.is_inside(self, bounds: Rect) -> Bool {
  if self is :area_copy(area_copy) {
    area_copy.is_inside(bounds)
  } else {
    bounds.contains(@target())
  }
}

// The color that the drawing gives a pixel of its target, when it's drawn on `before`.
pub spec fn Drawing.color_at(self, before: Picture, x: Int, y: Int) -> Color {
  match self {
    :fill(_, color) => color
    :block(block) => block.colors[block.area.position_of(x, y)]
    :runs(runs) => runs.colors()[runs.area.position_of(x, y)]
    :area_copy(area_copy) => before.rows[area_copy.source_y(y)][area_copy.source_x(x)]
  }
}

pub spec fn Drawing.turns(self, before: Picture, after: Picture) -> Bool {
  @is_inside(before.bounds())
    and after.bounds() == before.bounds()
    and every y in 0..before.height {
      every x in 0..before.width {
        after.rows[y][x]
          == if @target().has(x, y) { @color_at(before, x, y) } else { before.rows[y][x] }
      }
    }
}

// Is true if just its rows above `end` have been drawn.
pub spec fn Drawing.has_drawn_above(self, end: Int, before: Picture, after: Picture) -> Bool {
  @is_inside(before.bounds())
    and after.bounds() == before.bounds()
    and every y in 0..before.height {
      every x in 0..before.width {
        after.rows[y][x]
          == if y < end and @target().has(x, y) {
            @color_at(before, x, y)
          } else {
            before.rows[y][x]
          }
      }
    }
}

// Is true if drawing this on `shown` gives every pixel that it touches the color it has on
// `screen`. So a painting hasn't been covered since, and a copy's source isn't out of date.
pub spec fn Drawing.is_current(self, screen: Picture, shown: Picture) -> Bool {
  @is_inside(screen.bounds())
    and @is_inside(shown.bounds())
    and every y in @target().top..@target().bottom {
      every x in @target().left..@target().right { @color_at(shown, x, y) == screen.rows[y][x] }
    }
}

// Is true if it touches a pixel that's wrong on `shown`.
pub spec fn Drawing.is_needed(self, screen: Picture, shown: Picture) -> Bool {
  not agree_in(screen, shown, @target())
}

// Draws it whole, in the quickest way. `changes.draw` is for when the changed tiles are wanted.
pub fn Drawing.apply_to(self, edit picture: Picture) {
  require @is_inside(picture.bounds())
  claim @turns(old picture, picture)

  match self {
    :fill(area, color) => picture.fill(area, color)
    :block(block) => picture.put(block.area, block.colors)
    :runs(runs) => runs.each_row((y, line) => {
      invariant @has_drawn_above(y, old picture, picture)

      picture.put(runs.area.row(y), line)
    })
    :area_copy(area_copy) => picture.copy_area(area_copy)
  }
}
