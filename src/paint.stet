// Chooses the fill or the block that puts part of the viewer's picture right.
import ./geometry { Coordinate, Rect }
import ./picture { Block, Color, Drawing, Picture }
import ./tile { tile_side }

// Returns a painting that makes all of `wrong` right. A fill may spread beyond it, but not over
// anything for which `is_reserved` is true.
pub fn repair(
  screen: Picture,
  shown: Picture,
  wrong: Rect,
  is_reserved: fn(Rect) -> Bool,
) -> Drawing {
  proved require shown.bounds() == screen.bounds(), screen.bounds().contains(wrong)
  proved require wrong.width() > 0, wrong.height() > 0
  claim result.is_current(screen, shown) and result.target().contains(wrong)
  claim result is :fill(_, _) or (result is :block(block) and block.area == wrong)

  color = screen.rows[wrong.top][wrong.left]
  if is_solid(screen, wrong, color) {
    return :fill(spread(screen, shown, wrong, color, is_reserved), color)
  }

  :block(Block { area: wrong, colors: screen.values_in(wrong) })
}

// Returns the smallest rectangle that holds all of the area's wrong pixels.
pub fn wrong_part(screen: Picture, shown: Picture, area: Rect) -> Rect? {
  proved require shown.bounds() == screen.bounds(), screen.bounds().contains(area)
  claim if result is some(part) {
    area.contains(part)
      and part.width() > 0
      and part.height() > 0
      and not picture.agree_in(screen, shown, part)
      and picture.differ_only_in(screen, shown, area, part)
  } else {
    picture.agree_in(screen, shown, area)
  }

  if not picture.differ_in(screen, shown, area) { return none }  // This is the faster test.

  var wrong: Rect? = none
  for y in area.top..area.bottom {
    spec done = Rect { ..area, bottom: y }

    invariant if wrong is some(part) {
      area.contains(part) and part.width() > 0 and part.height() > 0
    } else {
      picture.agree_in(screen, shown, done)
    }

    invariant if wrong is some(part) { picture.differ_only_in(screen, shown, done, part) }

    var left = area.left, right = area.right
    while left < right and screen.rows[y][left] == shown.rows[y][left] { left += 1 }
    while left < right and screen.rows[y][right - 1] == shown.rows[y][right - 1] { right -= 1 }

    if left < right {
      wrong = Rect { left, top: y, right, bottom: y + 1 }.extended_over(wrong)
    }
  }

  wrong
}

fn is_solid(screen: Picture, area: Rect, color: Color) -> Bool {
  require screen.bounds().contains(area)

  every y in area.top..area.bottom {
    every x in area.left..area.right { screen.rows[y][x] == color }
  }
}

type Side = left | right | top | bottom

// Grows a solid area over the wrong pixels of its color, so that a large fill is one message.
fn spread(
  screen: Picture,
  shown: Picture,
  start: Rect,
  color: Color,
  is_reserved: fn(Rect) -> Bool,
) -> Rect {
  proved require shown.bounds() == screen.bounds()
  proved require screen.bounds().contains(start) and is_solid(screen, start, color)
  claim screen.bounds().contains(result) and is_solid(screen, result, color)
  claim result.contains(start)

  var area = start
  for side in Side.all {
    // Thick strips cross small gaps that are right already, as between lines of erased text.
    for thickness in [tile_side, 1] {
      while strip_beside(area, side, thickness) is some(strip)
          and screen.bounds().contains(strip)
          and is_solid(screen, strip, color)
          and picture.differ_in(screen, shown, strip)
          and not is_reserved(strip) {
        decreases screen.width - area.width() + screen.height - area.height()

        area = area.extended_over(strip)
      }
    }
  }

  area
}

fn strip_beside(area: Rect, side: Side, thickness: Coordinate) -> Rect? {
  match side {
    :left => Rect.of(try Size.of(area.left - thickness), area.top, thickness, area.height())
    :right => Rect.of(area.right, area.top, thickness, area.height())
    :top => Rect.of(area.left, try Size.of(area.top - thickness), area.width(), thickness)
    :bottom => Rect.of(area.left, area.bottom, area.width(), thickness)
  }
}
