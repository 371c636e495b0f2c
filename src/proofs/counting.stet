// Proves that each drawing which the viewer is sent leaves fewer of its pixels wrong.
part of picture

pub proof fn needed_drawing_makes_progress(
  drawing: Drawing,
  screen: Picture,
  before: Picture,
  after: Picture,
) {
  require before.bounds() == screen.bounds()
  require drawing.is_current(screen, before), drawing.is_needed(screen, before)
  require drawing.turns(before, after)
  claim differing_pixels(screen, after) < differing_pixels(screen, before)

  prove every y in 0..screen.height {
    differing_in_row(screen, after, y) <= differing_in_row(screen, before, y)
  }

  prove every y in 0..screen.height {
    every x in 0..screen.width {
      if drawing.target().has(x, y) and before.rows[y][x] != screen.rows[y][x] {
        differing_in_row(screen, after, y) < differing_in_row(screen, before, y)
      }
    }
  }
}
