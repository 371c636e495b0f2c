import ./canvas { Canvas, photo }
import /test/samples { copy_to }

fn numbered() -> Picture {
  var picture = black(3, 3)
  block = Block { area: Rect(0, 0, 3, 3), colors: [1, 2, 3, 4, 5, 6, 7, 8, 9] }
  Drawing.block(block).apply_to(edit picture)
  picture
}

fn after(drawing: Drawing) -> Text {
  var picture = numbered()
  drawing.apply_to(edit picture)
  picture.rows.map(row => row.map(color => "{color}").join("")).join(" ")
}

expect after(:fill(Rect(1, 0, 2, 2), 0)) == "100 400 789"
expect after(:fill(Rect(3, 3, 0, 0), 0)) == "123 456 789"
expect after(:block(Block { area: Rect(1, 1, 2, 2), colors: [0, 1, 2, 3] })) == "123 401 723"

test "runs go on into the next row, and one may be empty" {
  list = [(1, 7), (0, 8), (4, 9), (1, 0), (0, 1)].map(((count, color)) => {
    run_list.Run { count: u8(count), color: Color(color) }
  })

  expect after(:runs(Runs.of(Rect(1, 0, 2, 3), list) else panic("they fit"))) == "179 499 790"
}

fn after_copy(source: Rect, target: Rect) -> Text { after(:area_copy(AreaCopy { source, target })) }

test "a copy that overlaps its source moves the pixels as they were" {
  expect after_copy(Rect(0, 0, 2, 2), Rect(1, 1, 2, 2)) == "123 412 745"
  expect after_copy(Rect(1, 1, 2, 2), Rect(0, 0, 2, 2)) == "563 896 789"
  expect after_copy(Rect(0, 0, 2, 3), Rect(1, 0, 2, 3)) == "112 445 778"
}

test "a scroll moves the pixels as they were, at any width, by any distance, up or down" {
  var picture = black(20, 7), model = Canvas(20, 7)
  source = Rect(each(0, 2), each(0..4), each(9, 16, 18), each(1, 4))
  for drawing in [photo(picture.bounds()), copy_to(source, source.left, each(0..4))] {
    drawing.apply_to(edit picture)
    model.draw(drawing)
  }

  expect picture.values_in(picture.bounds()) == model.pixels
}

test "both ends of a copy have to be on the screen" {
  inside = Rect(1, 1, 2, 2)
  outside = Rect(2, 1, 2, 2)
  (source, target) = each((inside, outside), (outside, inside))
  expect not Drawing.area_copy(AreaCopy { source, target }).is_inside(Rect(0, 0, 3, 3))
}
