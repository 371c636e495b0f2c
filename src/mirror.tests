import random
import ./canvas { Canvas, floor_plan, photo }
import ./geometry { Rect }
import ./tile { tiles_in }
import ./wire
import /test/samples { copy_to }

// A mirror, between models of its two ends.
type Bench { mirror: Mirror, office: Canvas, home: Canvas, pointer: Point = Point { x: 0, y: 0 } }

fn Bench.new(width: Int, height: Int) -> Bench {
  Bench {
    mirror: Mirror(width, height),
    office: Canvas(width, height),
    home: Canvas(width, height),
  }
}

fn Bench.draw(edit self, drawing: Drawing) {
  @office.draw(drawing)
  @mirror.draw(drawing)
}

fn Mirror.next_drawing(edit self, pointer: Point) -> Drawing? {
  while not @is_settled() {
    if @step(pointer) is some(drawing) { return drawing }
  }

  none
}

// Whatever is sent has to be needed, and has to leave all that it touches right.
fn Bench.send_one(edit self) -> Drawing? {
  drawing = try @mirror.next_drawing(@pointer)
  wanted = @office.colors(drawing.target())
  expect @home.colors(drawing.target()) != wanted
  if drawing is not :area_copy(_) {
    if @mirror.share.is_due() {
      expect @mirror.waits.longest(@pointer)?.area().overlaps(drawing.target()) == true
    } else {
      @expect_nothing_wrong_nearer_than(drawing.target())
    }
  }

  // A copy's source is never out of date.
  if drawing is :area_copy(area_copy) { expect @home.colors(area_copy.source) == wanted }

  // PROTOCOL.md promises that this much credit is always enough.
  size = wire.encode(:draw(drawing)).size
  expect size <= 3083

  @mirror.record_sent(drawing, size)
  @home.draw(drawing)
  expect @home.colors(drawing.target()) == wanted
  drawing
}

// Distances are to the 32-pixel square that a pixel is in.
fn Bench.expect_nothing_wrong_nearer_than(self, area: Rect) {
  var nearest = Int.max_value(), nearest_in_area = Int.max_value()
  for at, color in @office.pixels {
    if @home.pixels[at] == color { continue }
    (x, y) = (at % @office.width, at / @office.width)
    distance = gap_to_square(@pointer.x, x).pow(2) + gap_to_square(@pointer.y, y).pow(2)
    nearest = min(nearest, distance)
    if area.contains(Rect(x, y, 1, 1)) { nearest_in_area = min(nearest_in_area, distance) }
  }

  expect nearest_in_area == nearest
}

fn gap_to_square(from: Int, to: Int) -> Int { from.clamp(to / 32 * 32, to / 32 * 32 + 31) - from }

fn Bench.settle(edit self) -> List<Drawing> {
  var sent = List<Drawing>()
  while @send_one() is some(drawing) { sent.push(drawing) }
  expect @home == @office
  expect @mirror.is_settled()
  sent
}

test "painting that's covered by later painting is never sent" {
  var bench = Bench(100, 100)
  bench.draw(photo(Rect(5, 5, 10, 10)))
  for color in 1..=50 { bench.draw(:fill(Rect(2, 2, 20, 20), picture.Color(color))) }
  expect bench.settle() == [:fill(Rect(2, 2, 20, 20), 50)]
}

test "painting that has been undone is never sent" {
  var bench = Bench(100, 100)
  bench.draw(photo(Rect(0, 0, 90, 90)))
  bench.draw(:fill(Rect(0, 0, 100, 100), 0))
  expect bench.settle() == []
}

test "painting goes outward from the pointer, and follows it" {
  var bench = Bench(160, 32)
  bench.draw(photo(Rect(0, 0, 160, 32)))
  bench.pointer = Point { x: 70, y: 10 }
  expect bench.send_one()?.target() == Rect(64, 0, 32, 32)
  expect bench.send_one()?.target() == Rect(32, 0, 32, 32)
  bench.pointer = Point { x: 8192, y: 8192 }
  expect bench.settle().map(drawing => drawing.target().left) == [128, 96, 0]
}

test "a screen with no pixels needs nothing" {
  var bench = Bench(0, each(0, 5))
  bench.mirror.reset_viewer()
  expect bench.settle() == []
}

// Returns a bench whose viewer has a full screen of pixels that are all different.
fn settled_bench(width: Int, height: Int) -> Bench {
  var bench = Bench(width, height)
  bench.draw(photo(Rect(0, 0, width, height)))
  _ = bench.settle()
  bench
}

fn painted_pixels(sent: [Drawing]) -> Int {
  sent.sum(drawing => if drawing is :area_copy(_) { 0 } else { drawing.target().pixel_count() })
}

test "many scrolls are sent as one copy, and only the new lines are painted" {
  var bench = settled_bench(100, 100)
  for line in 0..10 {
    bench.draw(copy_to(Rect(0, 3, 100, 97), 0, 0))
    bench.draw(photo(Rect(0, 97, 100, 3), 2 + line))
  }

  bench.pointer = Point { x: 50, y: each(0, 99) }
  sent = bench.settle()
  expect sent[0] == copy_to(Rect(0, 30, 100, 70), 0, 0)
  expect painted_pixels(sent) == 100 * 30
}

test "a scroll only copies what the viewer had received" {
  var bench = Bench(32, 128)
  bench.draw(photo(Rect(0, 0, 32, 128)))
  for _ in 0..2 { _ = bench.send_one() }
  bench.draw(copy_to(Rect(0, 10, 32, 118), 0, 0))
  sent = bench.settle()
  expect sent[0] == copy_to(Rect(0, 10, 32, 54), 0, 0)
  expect painted_pixels(sent) == 32 * 74
}

test "the pieces of a scroll with a hole in it don't spoil each other" {
  var bench = settled_bench(100, 100)
  bench.draw(copy_to(Rect(5, 5, 90, 90), each(0, 5, 10), each(0, 10)))
  bench.draw(:fill(Rect(40, 40, 10, 10), 1))
  bench.pointer = each(Point { x: 0, y: 0 }, Point { x: 45, y: 45 }, Point { x: 99, y: 99 })
  expect painted_pixels(bench.settle()) == 100
}

test "a dragged window is copied before the place that it left is painted" {
  var bench = settled_bench(200, 32)
  for x in 0..150 by 30 {
    bench.draw(copy_to(Rect(x, 0, 30, 30), x + 30, 0))
    bench.draw(:fill(Rect(x, 0, 30, 30), 1))
  }

  expect bench.settle()[0] == copy_to(Rect(0, 0, 30, 30), 150, 0)
}

test "a distant copy waits for the painting under the pointer" {
  var bench = settled_bench(200, 32)
  distant = copy_to(Rect(100, 0, 30, 30), 150, 0)
  bench.draw(distant)
  bench.draw(:fill(Rect(0, 0, 5, 5), 1))
  expect bench.settle() == [:fill(Rect(0, 0, 5, 5), 1), distant]
}

test "a distant copy waits for painting that's beside its source, but doesn't overwrite it" {
  var bench = settled_bench(200, 32)
  distant = copy_to(Rect(10, 10, 20, 20), 150, 0)
  bench.draw(distant)
  bench.draw(:fill(Rect(0, 0, 5, 5), 1))
  expect bench.settle() == [:fill(Rect(0, 0, 5, 5), 1), distant]
}

test "a distant copy isn't hurried when its source is painted again just as it was" {
  var bench = settled_bench(200, 32)
  source = Rect(0, 0, 30, 30)
  bench.draw(copy_to(source, 150, 0))
  bench.draw(:block(picture.Block { area: source, colors: bench.office.colors(source) }))
  bench.draw(:fill(Rect(40, 0, 5, 5), 1))
  expect bench.settle() == [:fill(Rect(40, 0, 5, 5), 1), copy_to(source, 150, 0)]
}

test "when two areas swap places, one is copied and the other painted" {
  var bench = Bench(96, 32)
  bench.draw(photo(Rect(0, 0, 64, 32)))
  _ = bench.settle()
  for (from, to) in [(0, 64), (32, 0), (64, 32)] {
    bench.draw(copy_to(Rect(from, 0, 32, 32), to, 0))
  }

  bench.draw(:fill(Rect(64, 0, 32, 32), 0))
  sent = bench.settle()
  expect sent.size == 2 and painted_pixels(sent) == 32 * 32
}

test "a copy becomes valid once its source has been sent" {
  var bench = Bench(96, 32)
  drawings: List<Drawing> = [photo(Rect(0, 0, 32, 32)), copy_to(Rect(0, 0, 32, 32), 64, 0)]
  for drawing in drawings { bench.draw(drawing) }
  expect bench.settle() == drawings
}

test "hundreds of copies that cross each other end in the right picture" {
  var bench = settled_bench(160, 160), rng = random.new(1)
  for cell in 0..400 {
    bench.draw(copy_to(Rect(rng.below(152), rng.below(152), 8, 8), cell % 20 * 8, cell / 20 * 8))
  }

  _ = bench.settle()
}

test "a scroll with holes in it is still copied if another copy lands on it partway through" {
  var bench = settled_bench(200, 200)
  bench.pointer = Point { x: 100, y: 199 }
  bench.draw(copy_to(Rect(0, 4, 200, 196), 0, 0))
  for y in 0..180 by 12 { bench.draw(:fill(Rect(40 + y % 7 * 16, y, 1, 4), 1)) }
  for _ in 0..each(1, 10) { _ = bench.send_one() }
  bench.draw(copy_to(Rect(10, 186, 10, 10), each(10, 150), each(12, 100, 180)))
  expect painted_pixels(bench.settle()) < 500
}

test "a large fill is one message, wherever the pointer is" {
  var bench = settled_bench(200, 150)
  bench.draw(:fill(Rect(7, 9, 180, 130), 1))
  bench.pointer = Point { x: each(0, 100, 199), y: each(0, 70, 149) }
  expect bench.settle() == [:fill(Rect(7, 9, 180, 130), 1)]
}

test "erasing scattered marks is one message" {
  var bench = Bench(128, 128)
  for y in 0..128 by 12 { bench.draw(photo(Rect(0, y, 128, 8))) }
  _ = bench.settle()
  bench.draw(:fill(Rect(0, 0, 128, 128), 0))
  expect bench.settle() == [:fill(Rect(0, 0, 128, 128), 0)]
}

test "a fill doesn't spread over the source of a copy that's waiting" {
  var bench = settled_bench(200, 32)
  moved = copy_to(Rect(70, 0, 30, 32), 150, 0)
  bench.draw(moved)
  bench.draw(:fill(Rect(0, 0, 120, 32), 1))
  expect bench.settle() == [:fill(Rect(0, 0, 70, 32), 1), moved, :fill(Rect(70, 0, 50, 32), 1)]
}

fn bytes_of(sent: [Drawing]) -> Int { sent.sum(drawing => wire.encode(:draw(drawing)).size) }

// Returns what's sent when a plan moves up by 120 pixels in that many scrolls, or is just
// repainted.
fn sent_for_scrolled_plan(scrolls: Int, pointer: Point) -> List<Drawing> {
  var bench = Bench(160, 288)
  bench.draw(floor_plan(Rect(0, 0, 160, 288)))
  _ = bench.settle()
  if scrolls == 0 { bench.draw(floor_plan(Rect(0, 0, 160, 288), 120)) }
  for done in 1..=scrolls {
    step = 120 / scrolls
    bench.draw(copy_to(Rect(0, step, 160, 288 - step), 0, 0))
    bench.draw(floor_plan(Rect(0, 288 - step, 160, step), done * step))
  }

  bench.pointer = pointer
  bench.settle()
}

test "a plan's scrolls merge into one copy, and cost under half as much as painting it again" {
  pointer = Point { x: 80, y: each(0, 287) }
  sent = sent_for_scrolled_plan(10, pointer)
  kept = Rect(0, 0, 160, 168)
  expect sent.filter(drawing => drawing.target().overlaps(kept))
    == [copy_to(Rect(0, 120, 160, 168), 0, 0)]

  // Parts of the new lines happen to match what the viewer has where they came on screen. Those
  // small copies leave less to paint, though not always by enough to pay for themselves.
  expect sent.count(drawing => drawing is :area_copy(_)) > 1
  expect painted_pixels(sent) < painted_pixels(sent_for_scrolled_plan(1, pointer))
  expect bytes_of(sent) * 2 < bytes_of(sent_for_scrolled_plan(0, pointer))
}

test "a white area isn't copied if the viewer lacks a single dot of it" {
  var bench = Bench(96, 32)
  bench.draw(:fill(Rect(0, 0, 40, 32), 0xff_ff_ff))
  _ = bench.settle()
  (x, y) = (each(0, 20, 39), each(0, 15, 31))
  bench.draw(:fill(Rect(x, y, 1, 1), 1))
  bench.draw(copy_to(Rect(0, 0, 40, 32), 56, 0))
  bench.draw(:fill(Rect(x, y, 1, 1), 0xff_ff_ff))
  dot = Rect(56 + x, y, 1, 1)
  sent = bench.settle()
  expect sent[0] is :area_copy(_)
  expect not sent.any(drawing => drawing is :area_copy(_) and drawing.target().contains(dot))
}

test "scrolls still merge when tiles that they left right have had their turns in between" {
  var bench = Bench(200, 200)
  bench.draw(photo(Rect(130, 0, 70, 200)))
  _ = bench.settle()
  bench.pointer = Point { x: each(0, 50), y: each(0, 100, 199) }
  bench.draw(copy_to(Rect(0, 8, 200, 192), 0, 0))
  _ = bench.mirror.next_drawing(bench.pointer)
  bench.draw(copy_to(Rect(0, 8, 200, 192), 0, 0))
  expect bench.settle()[0] == copy_to(Rect(0, 16, 200, 184), 0, 0)
}

test "a copy that turned out not to be needed doesn't cut up a later fill" {
  var bench = settled_bench(200, 32)
  target = Rect(100, 0, 30, 30)
  as_it_was = Drawing.block(picture.Block { area: target, colors: bench.office.colors(target) })
  bench.draw(copy_to(Rect(50, 0, 30, 30), 100, 0))
  _ = bench.mirror.next_drawing(bench.pointer)
  bench.draw(as_it_was)
  expect bench.settle() == []
  bench.draw(:fill(Rect(0, 0, 200, 32), 1))
  expect bench.settle() == [:fill(Rect(0, 0, 200, 32), 1)]
}

// A frame, and the tile whose turn it was sent in. `wrong` holds all that was wrong there.
data Turn { drawing: Drawing, tile: Tile, wrong: Rect, mends_tile: Bool }

fn Bench.wrong_pixels(self, tile: Tile) -> List<Rect> {
  area = tile.area().clipped_to(Rect(0, 0, @office.width, @office.height))
  (wanted, shown) = (@office.colors(area), @home.colors(area))
  List
    .filled_by(wanted.size, at => at)
    .filter(at => wanted[at] != shown[at])
    .map(at => Rect(area.left + at % area.width(), area.top + at / area.width(), 1, 1))
}

// The screen has to be one tile wide, so that no two tiles are equally near.
fn Bench.take_turns(edit self) -> List<Turn> {
  var turns = List<Turn>()
  tiles = tiles_in(Rect(0, 0, @office.width, @office.height))
  for tile in tiles.sorted_by(tile => tile.distance_from(@pointer)) {
    loop {
      pixels = @wrong_pixels(tile)
      var wrong = pixels.first() else break
      for pixel in pixels { wrong = wrong.extended_over(pixel) }
      drawing = @send_one() else panic("a tile is still wrong")
      mends_tile = pixels.any(pixel => drawing.target().contains(pixel))
      turns.push(Turn { drawing, tile, wrong, mends_tile })
    }
  }

  turns
}

test "a copy only goes in a tile's turn if that needs it, or would otherwise spoil it" (seed: u32) {
  var bench = Bench(32, 200), rng = random.new(seed)
  for _ in 0..4 {
    bench.draw(photo(Rect(rng.below(28), rng.below(190), 4, 10), rng.below(99)))
  }

  _ = bench.settle()

  // The screen is mostly blank, so its scroll leaves many tiles as they were. The marks may come
  // once the copies have been scheduled.
  bench.draw(copy_to(Rect(0, 5, 32, 190), 0, rng.below(11)))
  if each(false, true) {
    _ = bench.mirror.next_drawing(Point { x: 0, y: rng.below(200) })
  }

  for _ in 0..3 {
    bench.draw(:fill(Rect(rng.below(30), rng.below(198), 2, 2), 1))
  }

  bench.pointer = Point { x: 0, y: rng.below(200) }

  turns = bench.take_turns()
  for at, turn in turns {
    :area_copy(area_copy) = turn.drawing else continue
    expect turn.mends_tile
      or area_copy.source.overlaps(turn.wrong)
      or turns[at + 1..].any(later => {
        later.tile == turn.tile and area_copy.source.overlaps(later.drawing.target())
      })
  }

  expect bench.settle() == []
}

type Step = draw | send | send_several | hold_back | move_pointer | settle | new_viewer
type Work = photos | plans

fn interleave(work: Work, steps: [Step], seed: u32) {
  var bench = Bench(75, 40), rng = random.new(seed)
  if work is :plans { bench.draw(floor_plan(Rect(0, 0, 75, 40))) }
  for step in steps {
    match step {
      :draw => for _ in 0..=rng.below(3) {
        bench.draw(match work {
          :photos => bench.office.random_drawing(edit rng)
          :plans => bench.office.random_drafting(edit rng)
        })
      }
      :send => _ = bench.send_one()
      :send_several => for _ in 0..4 { _ = bench.send_one() }
      :hold_back => _ = bench.mirror.next_drawing(bench.pointer)
      :move_pointer => bench.pointer = bench.office.random_point(edit rng)
      :settle => _ = bench.settle()
      :new_viewer => {
        bench.mirror.reset_viewer()
        bench.home = Canvas(75, 40)
      }
    }
  }

  _ = bench.settle()
}

test "the pictures end up identical, however drawing and sending interleave" (
  steps: List<Step>,
  seed: u32,
) {
  interleave(:photos, steps, seed)
}

test "floor plans end up identical, though their areas match by chance" (
  steps: List<Step>,
  seed: u32,
) {
  interleave(:plans, steps, seed)
}
