// Chooses the fill or the block that puts part of the viewer's picture right.
import ./geometry { Rect }
import ./picture { Block, Color, Drawing, Picture }

// Returns a painting that makes all of `area` right, or none if it already is.
pub fn repair(screen: Picture, shown: Picture, area: Rect) -> Drawing? {
  wrong = try wrong_part(screen, shown, area)
  color = screen.rows[wrong.top][wrong.left]
  if is_solid(screen, wrong, color) { return :fill(wrong, color) }
  :block(Block { area: wrong, colors: screen.values_in(wrong) })
}

// Returns the smallest rectangle that holds all of the area's wrong pixels.
fn wrong_part(screen: Picture, shown: Picture, area: Rect) -> Rect? {
  var wrong: Rect? = none
  for y in area.top..area.bottom {
    var left = area.left, right = area.right
    while left < right and screen.rows[y][left] == shown.rows[y][left] { left += 1 }
    while left < right and screen.rows[y][right - 1] == shown.rows[y][right - 1] { right -= 1 }

    if left < right {
      wrong = Rect { left, top: y, right, bottom: y + 1 }.extended_over(wrong)
    }
  }

  wrong
}

fn is_solid(screen: Picture, area: Rect, color: Color) -> Bool {
  every y in area.top..area.bottom {
    every x in area.left..area.right { screen.rows[y][x] == color }
  }
}
