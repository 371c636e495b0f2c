import random { Rng }

fn random_area(edit rng: Rng) -> Rect {
  Rect(rng.below(200), rng.below(200), rng.below(100), rng.below(100))
}

test "an index agrees with a plain list" (removals: List<Bool>, seed: u32) {
  var index = RectIndex(), listed = Map<Id, Rect>(), rng = random.new(seed)
  for at, is_removal in removals {
    listed[Id(at)] = random_area(edit rng)
    index.add(Id(at), listed[Id(at)])
    chosen = Id(rng.below(at + 1))
    if is_removal and listed.swap_remove(chosen) is some(area) { index.remove(chosen, area) }

    sought = random_area(edit rng)
    matches = listed.filter((id, area) => id != chosen and area.overlaps(sought))
    if index.find(sought, id => id != chosen) is some(found) {
      expect matches.has(found)
      first_row = max(listed[found].top, sought.top) / cell_side
      expect matches.all((_, area) => max(area.top, sought.top) / cell_side >= first_row)
    } else {
      expect matches.is_empty()
    }
  }

  for id, area in listed { index.remove(id, area) }
  expect index.cells.is_empty()
}
