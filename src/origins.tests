import ./canvas { photo }
import ./picture { Drawing }
import /test/samples { copy_to }

// Returns the copies that are found after these drawings, for a viewer that has seen none of them.
fn copies_after(drawings: [Drawing]) -> List<Drawing> {
  var screen = picture.black(100, 100), origins = Origins(100, 100)
  photo(screen.bounds()).apply_to(edit screen)
  shown = screen
  for drawing in drawings {
    drawing.apply_to(edit screen)
    if drawing is :area_copy(moved) {
      origins.follow(moved)
    } else {
      origins.reset(drawing.target())
    }
  }

  origins.find_copies(screen, shown, screen.bounds(), 4).map(found => Drawing.area_copy(found))
}

test "a copy that's copied on is found as one from the first source" {
  first = copy_to(Rect(1, 1, 70, 10), 5, 30)
  found = copies_after([first, copy_to(Rect(5, 30, 70, 10), 9, 60)])
  expect found == [first, copy_to(Rect(1, 1, 70, 10), 9, 60)]
}

test "a copy is cut down to the part whose source the viewer has" {
  found = copies_after([photo(Rect(0, 0, 7, 20), 2), copy_to(Rect(0, 0, 20, 20), 50, 50)])
  expect found == [copy_to(Rect(14, 0, 6, 20), 64, 50)]  // It's cut at a tile's edge.
}

test "a copy of painting that the viewer lacks isn't found" {
  expect copies_after([photo(Rect(0, 0, 20, 20), 2), copy_to(Rect(0, 0, 20, 20), 50, 50)]) == []
}

test "a copy is still valid if its source is painted afterward" {
  moved = copy_to(Rect(0, 0, 20, 20), 50, 50)
  expect copies_after([moved, :fill(Rect(0, 0, 20, 20), 1)]) == [moved]
}

test "painting over a copy removes that part of it" {
  found = copies_after([copy_to(Rect(0, 0, 20, 20), 50, 50), :fill(Rect(0, 0, 55, 100), 1)])
  expect found == [copy_to(Rect(5, 0, 15, 20), 55, 50)]
}

test "a tiny copy, or one that goes nowhere, is left out" {
  expect copies_after([copy_to(Rect(0, 0, 3, 1), 50, 50), copy_to(Rect(9, 9, 9, 9), 9, 9)]) == []
}
