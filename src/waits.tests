import random
import ./canvas { Canvas }
import ./changes
import ./picture { Drawing }

type Step = draw | repaint_as_it_is | send

// The model looks at every pixel after every step.
test "a tile has waited since it last went wrong, and the nearest of the oldest is longest" (
  steps: List<Step>,
  seed: u32,
) {
  var screen = picture.black(75, 40), shown = picture.black(75, 40), waits = Waits()
  var office = Canvas(75, 40), home = Canvas(75, 40), rng = random.new(seed)
  var wrong_since = Map<Tile, Int>()
  for time, step in steps {
    drawing = office.random_drawing(edit rng)
    area = drawing.target()
    current = Drawing.block(picture.Block { area, colors: office.colors(area) })
    if step is :send {
      home.draw(current)
      current.apply_to(edit shown)
      _ = waits.note_frame(screen, shown, current)
    } else {
      drawn = if step is :draw { drawing } else { current }
      office.draw(drawn)
      changed = changes.draw(drawn, edit screen)
      waits.note_drawing(screen, shown, drawn, changed)
    }

    var wrong = Map<Tile, Int>()
    for at, color in office.pixels {
      tile = Tile { column: at % 75 / 32, row: at / 75 / 32 }
      if home.pixels[at] != color { wrong[tile] = wrong_since.get(tile) else time }
    }

    wrong_since = wrong
    pointer = office.random_point(edit rng)
    expect Set.of(waits.tiles.keys()) == Set.of(wrong.keys())
    expect waits.longest(pointer).map(tile => (wrong[tile], tile.distance_from(pointer)))
      == wrong.map((tile, since) => (since, tile.distance_from(pointer))).min()
  }
}
