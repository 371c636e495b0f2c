import random
import ./canvas { Canvas }

test "a drawing is drawn, and a wide one names just the tiles that it changes" (seed: u32) {
  var screen = picture.black(150, 70), model = Canvas(150, 70), rng = random.new(seed)
  for _ in 0..6 {
    drawing = if rng.below(2) == 0 {
      model.random_drawing(edit rng)
    } else {
      model.random_drafting(edit rng)
    }

    before = copy model.pixels
    model.draw(drawing)
    named = draw(drawing, edit screen).map(change => change.tile)
    expect screen.values_in(screen.bounds()) == model.pixels

    var changed = Set<Tile>()
    for at, color in model.pixels {
      if color != before[at] {
        changed.add(Tile { column: at % 150 / 32, row: at / 150 / 32 })
      }
    }

    expect Set.of(named).has_all(changed)
    if drawing.target().width() > 64 { expect named.size == changed.size }
  }
}
