import random
import ./canvas { Canvas, photo }
import ./geometry { Rect }

// A mirror, between models of its two ends.
type Bench { mirror: Mirror, office: Canvas, home: Canvas, pointer: Point = Point { x: 0, y: 0 } }

fn Bench.new(width: Int, height: Int) -> Bench {
  Bench {
    mirror: Mirror(width, height),
    office: Canvas(width, height),
    home: Canvas(width, height),
  }
}

fn Bench.draw(edit self, drawing: Drawing) {
  @office.draw(drawing)
  @mirror.draw(drawing)
}

// Whatever is sent has to be needed, and has to leave all that it touches right.
fn Bench.send_one(edit self) -> Drawing? {
  drawing = try @mirror.next_drawing(@pointer)
  wanted = @office.colors(drawing.target())
  expect @home.colors(drawing.target()) != wanted
  @mirror.record_sent(drawing)
  @home.draw(drawing)
  expect @home.colors(drawing.target()) == wanted
  drawing
}

fn Bench.settle(edit self) -> List<Drawing> {
  var sent = List<Drawing>()
  while @send_one() is some(drawing) { sent.push(drawing) }
  expect @home == @office
  expect @mirror.is_settled()
  sent
}

test "painting that's covered by later painting is never sent" {
  var bench = Bench(100, 100)
  bench.draw(photo(Rect(5, 5, 10, 10)))
  for color in 1..=50 { bench.draw(:fill(Rect(2, 2, 20, 20), picture.Color(color))) }
  expect bench.settle() == [:fill(Rect(2, 2, 20, 20), 50)]
}

test "painting that has been undone isn't sent either" {
  var bench = Bench(100, 100)
  bench.draw(photo(Rect(0, 0, 90, 90)))
  bench.draw(:fill(Rect(0, 0, 100, 100), 0))
  expect bench.settle() == []
}

test "painting goes outward from the pointer, and follows it" {
  var bench = Bench(160, 32)
  bench.draw(photo(Rect(0, 0, 160, 32)))
  bench.pointer = Point { x: 70, y: 10 }
  expect bench.send_one()?.target() == Rect(64, 0, 32, 32)
  expect bench.send_one()?.target() == Rect(32, 0, 32, 32)
  bench.pointer = Point { x: 8192, y: 8192 }
  expect bench.settle().map(drawing => drawing.target().left) == [128, 96, 0]
}

test "a screen with no pixels needs nothing" {
  var bench = Bench(0, each(0, 5))
  bench.mirror.reset_viewer()
  expect bench.settle() == []
}

type Step = draw | send | send_several | hold_back | move_pointer | settle | new_viewer

test "the pictures end up identical, however drawing and sending interleave" (
  steps: List<Step>,
  seed: u32,
) {
  var bench = Bench(75, 40), rng = random.new(seed)
  for step in steps {
    match step {
      :draw => for _ in 0..=rng.below(3) { bench.draw(bench.office.random_drawing(edit rng)) }
      :send => _ = bench.send_one()
      :send_several => for _ in 0..4 { _ = bench.send_one() }
      :hold_back => _ = bench.mirror.next_drawing(bench.pointer)
      :move_pointer => bench.pointer = bench.office.random_point(edit rng)
      :settle => _ = bench.settle()
      :new_viewer => {
        bench.mirror.reset_viewer()
        bench.home = Canvas(75, 40)
      }
    }
  }

  _ = bench.settle()
}
