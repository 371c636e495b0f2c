import random
import ./grid

test "no piece of a scroll spoils another, wherever the sending starts" (x: u8, y: u8, seed: u32) {
  var schedule = Schedule(), rng = random.new(seed)
  for row in 0..20 {
    for column in 0..6 {
      target = Rect(128 + column * 40, 128 + row * 9, 1 + rng.below(40), 1 + rng.below(9))
      (left, top) = (target.left - 128 + Int(x), target.top - 128 + Int(y))
      schedule.add(AreaCopy { source: Rect(left, top, target.width(), target.height()), target })
    }
  }

  // Every pixel is wrong.
  (screen, shown) = (grid.filled(400, 320, picture.Color(1)), picture.black(400, 320))
  while not schedule.copies.is_empty() {
    area = schedule.copies.value_at(rng.below(schedule.copies.size)).target
    for _ in 0..=rng.below(5) {
      first = schedule.first_for(screen, shown, area, _ => false) else break
      schedule.remove(first)
      expect not schedule.copies.any((_, waiting) => waiting.source.overlaps(first.target))
    }
  }

  expect not schedule.touches(Rect(0, 0, 1000, 1000))
}
