// Tests of what the picture costs in bytes: its copies, the share, and compression.
import random
import ./canvas { Canvas, Frame, floor_plan, frames_in, letters_of, photo }
import ./picture { Drawing, Picture }
import /test/samples { copy_to }

// A desk, with what its viewer has received and what it shows.
type Line {
  desk: Desk,
  home: Picture,
  received: List<u8> = [],
  has_asked_to_compress: Bool = false,
}

// Returns a line whose workstation has a black screen, and whose viewer has granted nothing yet.
fn Line.new(width: Int, height: Int) -> Line {
  var line = Line { desk: Desk(0), home: picture.black(width, height) }
  line.desk.hear_workstation(:screen(width, height))
  line
}

// Returns a line whose viewer has all of `background`, and no credit left.
fn Line.settled(width: Int, height: Int, pointer: Point, background: [Drawing] = []) -> Line {
  var line = Line(width, height)
  line.draw(background)
  line.point_at(pointer)
  _ = line.catch_up()
  line.desk.viewer.credit = 0
  line.received = []
  line
}

fn Line.draw(edit self, drawings: [Drawing]) {
  for drawing in drawings { @desk.hear_workstation(:draw(drawing)) }
}

fn Line.point_at(edit self, pointer: Point) { @desk.hear_viewer(:pointer(pointer)) }

fn Line.ask_to_compress(edit self) {
  @desk.hear_viewer(:compress)
  @has_asked_to_compress = true
}

fn Line.replace_viewer(edit self) {
  @desk.admit_viewer()
  @home = picture.black(@home.width, @home.height)
  @received = []
  @has_asked_to_compress = false
}

fn Line.receive_batch(edit self) -> List<Frame> {
  batch = @desk.take_viewer_output(:flowing)
  @received.extend(batch)
  frames = frames_in(batch)
  for frame in frames {
    expect frame.letter != 'Z' or @has_asked_to_compress
    :draw(drawing) = frame.message else continue
    drawing.apply_to(edit @home)
    expect @has_right(drawing.target())  // So no copy had an outdated source.
  }

  frames
}

// Grants credit, and returns all the frames that the viewer is then sent.
fn Line.frames_for(edit self, credit: u32) -> List<Frame> {
  var frames = List<Frame>()
  @desk.hear_viewer(:credit(credit))
  while @desk.has_viewer_output(:flowing) { frames.append(@receive_batch()) }
  frames
}

// Grants credit, and returns just the drawings that the viewer is then sent.
fn Line.grant(edit self, credit: u32) -> List<Drawing> {
  @frames_for(credit).filter_map(frame => if frame.message is :draw(sent) { sent } else { none })
}

fn Line.catch_up(edit self) -> List<Drawing> {
  var sent = @grant(8192)
  while @desk.viewer.needs_credit { sent.append(@grant(8192)) }
  expect @has_right(@home.bounds())
  sent
}

fn Line.has_right(self, area: Rect) -> Bool {
  not picture.differ_in(@home, @desk.mirror.screen, area)
}

test "a change is sent even while a large area that's nearer is painted over and over, unchanged" {
  var line = Line(1024, 544)
  _ = line.grant(1 << 30)
  expect line.received == wire.encode(:screen(1024, 544))
  change = Drawing.fill(Rect(1000, 520, 5, 5), 7)
  line.draw([change])
  for _ in 0..10 {
    line.draw([:fill(Rect(0, 0, 1024, 512), 0)])
    _ = line.receive_batch()
  }

  expect line.received == wire.encode(:screen(1024, 544)) + wire.encode(:draw(change))
}

const red = 0xff_00_00

fn dots(count: Int) -> List<Drawing> {
  List.filled_by(count, i => :fill(Rect(10 + 733 * i % 1900, 10 + 389 * i % 1020, 2, 2), red))
}

fn diagonal() -> List<Drawing> {
  List.filled_by(1000, i => :fill(Rect(200 + i, 20 + i, 2, 1), red))
}

test "marks on a scrolled photo don't cost the photo again" {
  set_time_limit(120s)
  settled = Line.settled(1920, 1080, Point { x: 960, y: 540 }, [photo(Rect(0, 0, 1920, 1080))])
  cases = [(dots(200), 100_000), (dots(500), 150_000), (dots(2000), 600_000), (diagonal(), 200_000)]
  for (marks, max_bytes) in cases {
    var line = copy settled
    line.draw([copy_to(Rect(0, 8, 1920, 1072), 0, 0), photo(Rect(0, 1072, 1920, 8), 2)])
    line.draw(marks)
    _ = line.catch_up()
    expect line.received.size < max_bytes
  }
}

type Background = photo | floor_plan
type MarkCount = Int where 0 <= it <= 600
type Shift = Int where 0 <= it <= 16

// Each mark cuts a scroll into more copies. It may leave a sliver too, which is painted, and which
// now and then takes most of a tile or two with it.
fn max_extra_bytes(mark_count: Int) -> Int { 200 * mark_count + 2 * 3083 }

test "marks on a scroll cost about what they and the scroll cost apart" (
  background: Background,
  count: MarkCount,
  x: Shift,
  y: Shift,
  seed: u32,
) {
  set_time_limit(120s)
  var rng = random.new(seed)
  whole = Rect(0, 0, 1024, 768)
  pointer = Point { x: rng.below(1024), y: rng.below(768) }
  settled = Line.settled(1024, 768, pointer, [
    if background is :photo { photo(whole) } else { floor_plan(whole) },
  ])
  scroll = [copy_to(Rect(8, 8, 1008, 752), x, y)]
  marks = List.filled_by(count, _ => {
    area = Rect(rng.below(1020), rng.below(764), 1 + rng.below(4), 1 + rng.below(4))
    Drawing.fill(area, red)
  })

  apart = settled.cost_of(scroll) + settled.cost_of(marks)
  expect settled.cost_of(scroll + marks) <= apart + max_extra_bytes(count)
}

fn Line.cost_of(self, drawings: [Drawing]) -> Int {
  var line = copy self
  line.draw(drawings)
  _ = line.catch_up()
  line.received.size - @received.size
}

test "only the smallest copies are painted when more than 32,768 are waiting" {
  set_time_limit(120s)
  var line = Line.settled(2048, 1152, Point { x: 0, y: 0 }, [photo(Rect(0, 0, 2048, 120))])
  for y in 120..1152 by 8 {
    for x in 0..2048 by 8 { line.draw([copy_to(Rect(0, 0, 8, 8), x, y)]) }
  }

  // With the schedule full, the workstation wipes the small copies' source, and makes a large one.
  large = copy_to(Rect(100, 1, 1900, 119), 100, 0)
  expect line.grant(0) == []
  line.draw([:fill(Rect(0, 0, 8, 8), red), large])
  sent = line.catch_up()
  expect sent.has(large)
  expect sent.count(drawing => drawing is :area_copy(_)) == 32_768
}

test "a fill beside the pointer goes ahead of a thousand copies that it doesn't need" {
  set_time_limit(120s)
  var line = Line.settled(1920, 1080, Point { x: 0, y: 0 }, [photo(Rect(320, 0, 1600, 1080))])
  for y in reverse 1..1080 {
    line.draw([copy_to(Rect(64 + y % 2, y - 1, 1855, 1), 65 - y % 2, y)])
  }

  fill = Drawing.fill(Rect(60, 5, 2, 2), red)
  line.draw([fill])
  line.point_at(Point { x: 70, y: 5 })
  sent = line.grant(1 << 20)
  expect sent[0] == fill
  expect sent.size == 1080 and sent[1..].all(drawing => drawing is :area_copy(_))
  expect line.has_right(line.home.bounds())
}

fn size_of(drawing: Drawing) -> Int { wire.encode(:draw(drawing)).size }

const preview: Rect = Rect(800, 450, 400, 300)
const status_bar: Rect = Rect(20, 1050, 100, 20)

test "a change far from the pointer arrives while a preview plays under it" {
  set_time_limit(120s)
  var line = Line.settled(1920, 1080, Point { x: 1000, y: 600 }), round = 0, near_bytes = 0
  while line.home.values_in(status_bar).any(color => color != red) {
    round += 1
    line.draw([photo(preview, round)])
    if round == 5 { line.draw([:fill(status_bar, red)]) }
    for drawing in line.grant(8192) {
      if drawing.target().overlaps(Rect(955, 555, 91, 91)) { near_bytes += size_of(drawing) }
    }

    expect line.received.size < 2_000_000
  }

  expect near_bytes * 3 >= line.received.size * 2
  _ = line.catch_up()
}

test "a far change arrives even if it's painted again and again, while the pointer moves" {
  set_time_limit(120s)
  var line = Line.settled(1920, 1080, Point { x: 1000, y: 600 }), round = 0
  while line.home.values_in(status_bar).has(0) {
    round += 1
    line.draw([photo(preview, round), :fill(status_bar, picture.Color(round))])
    line.point_at(Point { x: 1000 + round % 2 * 40, y: 600 })
    _ = line.grant(8192)
    expect line.received.size < 2_000_000
  }

  _ = line.catch_up()
}

test "drawing that was all done before any was sent goes nearest first, however it has waited" {
  var line = Line.settled(1920, 1080, Point { x: 0, y: 0 })
  near = Rect(0, 0, 320, 320)
  line.draw([photo(Rect(1600, 704, 320, 320)), photo(near)])
  expect line.catch_up().map(drawing => near.contains(drawing.target()))
    == List.filled(100, true) + List.filled(100, false)
}

// Ways to keep the area around the pointer busy for ever.
type Activity = plays | flashes | scrolls | scrolls_with_marks | drags | draws_ahead_of_pointer

fn Line.keep_busy(edit self, activity: Activity, round: Int) {
  scroll = copy_to(Rect(0, 1, 96, 95), 0, 0)
  match activity {
    :plays => @draw([photo(Rect(0, 0, 96, 96), round)])
    :flashes => @draw(List.filled_by(48, i => {
      Drawing.fill(Rect(0, i * 2, 96, 1), picture.Color(round * 48 + i))
    }))
    :scrolls => @draw([scroll, photo(Rect(0, 95, 96, 1), round)])
    :scrolls_with_marks => {
      @point_at(Point { x: 0, y: 95 })
      @draw([scroll, photo(Rect(0, 95, 96, 1), round), :fill(Rect(round * 7 % 30, 94, 1, 1), red)])
    }
    :drags => @draw(List.filled_by(48, i => copy_to(Rect(100 + round % 50, i, 96, 1), 0, i * 2)))
    :draws_ahead_of_pointer => {
      @point_at(Point { x: round % 2 * 127, y: 0 })
      @draw([photo(Rect(64 - round % 2 * 64, 0, 64, 96), round)])
    }
  }
}

type Grant = u32 where 200 <= it <= 10_000

test "however the workstation goes on drawing, every wrong tile gets its turn" (
  grant: Grant,
  rounds_before: u8,
) {
  set_time_limit(120s)
  activity = each(Activity.all)
  var line = Line.settled(256, 96, Point { x: 0, y: 0 }, [photo(Rect(0, 0, 256, 96))]), round = 2
  for _ in 0..=rounds_before % 8 {
    round += 1
    line.keep_busy(activity, round)
    _ = line.grant(grant)
  }

  line.draw([photo(Rect(200, 20, 56, 76), 2)])
  line.received = []
  tiles = List.filled_by(24, at => Rect(at % 8 * 32, at / 8 * 32, 32, 32))
  var waiting = tiles.filter(tile => not line.has_right(tile))

  // A fifth of the bytes are enough to paint each of them, and to spend as much again on copies.
  max_bytes = 5 * (waiting.size + 1) * 2 * 3083
  while not waiting.is_empty() {
    round += 1
    line.keep_busy(activity, round)
    _ = line.grant(grant)
    waiting.retain(tile => not line.has_right(tile))
    expect line.received.size < max_bytes
  }

  _ = line.catch_up()
}

const near_area: Rect = Rect(0, 0, 192, 192)
const far_area: Rect = Rect(400, 0, 320, 320)

type LargeGrant = u32 where 3083 <= it <= 65_536

test "the oldest tiles get a fifth to a third of the bytes, and 16 KB once the drawing stops" (
  grant: LargeGrant,
) {
  set_time_limit(120s)
  var line = Line.settled(720, 320, Point { x: 0, y: 0 }), round = 0, far_bytes = 0
  line.draw([photo(far_area)])
  while line.received.size < 600_000 {
    round += 1
    line.draw([photo(near_area, round)])
    far_bytes += line.grant(grant)
      .filter(drawing => far_area.overlaps(drawing.target()))
      .sum(size_of)
  }

  expect line.received.size / 5 <= far_bytes <= line.received.size / 3

  line.draw([photo(near_area, 0)])
  sent = line.catch_up()
  last_near =
    sent.find_last_where(drawing => near_area.overlaps(drawing.target())) else panic("none")
  expect sent[..last_near].filter(drawing => far_area.overlaps(drawing.target())).sum(size_of)
    <= 16_000
}

type Past = caught_up | new_viewer

test "no share is left over from an earlier busy time" (rounds: u8) {
  var line = Line.settled(720, 320, Point { x: 0, y: 0 })
  for round in 0..=rounds % 8 {
    line.draw([photo(near_area, 10 + round)])
    _ = line.grant(8192)
  }

  match each(Past.all) {
    :caught_up => {
      // The workstation undoes it all, so the viewer catches up in a frame or two.
      line.draw([:fill(line.home.bounds(), 0)])
      _ = line.catch_up()
    }
    :new_viewer => {
      line.replace_viewer()
      line.draw([:fill(near_area, 0)])
    }
  }

  line.draw([photo(far_area), photo(near_area)])
  expect line.catch_up()[..36].all(drawing => near_area.contains(drawing.target()))
}

test "drawing that spoils nothing nearer sends nothing out of turn" {
  var line = Line.settled(720, 320, Point { x: 0, y: 0 }), sent = List<Drawing>(), round = 1
  repaints_unchanged = each(false, true)
  line.draw([photo(far_area), photo(near_area)])
  while sent.size < 36 {
    round += 1
    sent.append(line.grant(8192))
    line.draw([
      if repaints_unchanged { photo(near_area) } else { photo(Rect(700, 300, 9, 9), round) },
    ])
  }

  expect sent[..36].all(drawing => near_area.contains(drawing.target()))
}

test "the share goes by age, and then by nearness to where the pointer is now" {
  var line = Line.settled(720, 320, Point { x: 0, y: 0 }), far_lefts = List<Int>(), round = 1
  line.draw([photo(Rect(640, 0, 32, 32)), photo(Rect(320, 0, 96, 32)), photo(Rect(256, 0, 32, 32))])
  while far_lefts.size < 5 {
    round += 1
    x = if far_lefts.size < 2 { 0 } else { 719 }
    line.point_at(Point { x, y: 319 })

    // It keeps its place.
    if far_lefts.is_empty() { line.draw([photo(Rect(320, 0, 32, 32), round)]) }
    line.draw([photo(Rect(min(x, 640), 256, 80, 64), round)])
    sent = line.grant(3083).map(drawing => drawing.target())
    far_lefts.append(sent.filter(target => target.top == 0).map(target => target.left))
  }

  expect far_lefts == [640, 320, 384, 352, 256]
}

test "a marked scroll is still copied when its turns come out of the share" {
  set_time_limit(120s)
  page = Rect(0, 128, 1024, 640)
  var line = Line.settled(1024, 768, Point { x: 0, y: 0 }, [photo(page)]), round = 0, page_bytes = 0
  line.draw([copy_to(Rect(0, 128, 1024, 632), 0, 136)])
  line.draw(List.filled_by(300, i => :fill(Rect(733 * i % 1000, 140 + 389 * i % 620, 2, 2), red)))
  while not line.has_right(page) {
    round += 1
    line.draw([photo(Rect(0, 0, 64, 64), round)])
    page_bytes += line.grant(8192).filter(drawing => page.overlaps(drawing.target())).sum(size_of)
    expect page_bytes < 300 * 200
  }
}

test "a compressed frame costs just its own size" {
  tile = floor_plan(Rect(0, 0, 32, 32))
  (screen, frame) = (wire.encode(:screen(32, 32)), wire.encode_compressed(:draw(tile)))
  var line = Line(32, 32)
  line.ask_to_compress()
  line.draw([tile])
  _ = line.grant(u32(7 + frame.size - 1))
  expect line.received == screen
  _ = line.grant(1)
  expect line.received == screen + frame
  expect line.desk.viewer.credit == 0
}

test "a viewer that has asked for compression still gets noise on the least credit" {
  var line = Line(80, 32), grant = 3083
  line.ask_to_compress()
  line.draw([photo(Rect(0, 0, 80, 32))])
  while grant > 0 { grant = line.frames_for(u32(grant)).sum(frame => frame.size) }
  expect letters_of(frames_in(line.received)) == "SBBZ"
  expect line.has_right(Rect(0, 0, 80, 32)) and line.desk.mirror.shown.rows == line.home.rows
}

test "whenever a viewer asks, it's sent no more than it granted, and ends up with the picture" (
  seed: u32,
  grant: Grant,
  asks_at: u8,
) {
  var line = Line(100, 70), office = Canvas(100, 70), home = Canvas(100, 70)
  var rng = random.new(seed), unspent = 0
  for round in 0..=20 {
    drawing = if rng.below(2) == 0 {
      office.random_drawing(edit rng)
    } else {
      office.random_drafting(edit rng)
    }

    office.draw(drawing)
    line.draw([drawing])
    if round == asks_at % 21 { line.ask_to_compress() }

    credit: u32 = if round < 20 { grant } else { 1 << 20 }
    unspent += credit
    for frame in line.frames_for(credit) {
      unspent -= frame.size
      expect unspent >= 0 and frame.size <= 3083
      :draw(sent) = frame.message else continue
      home.draw(sent)
      expect home.colors(sent.target()) == office.colors(sent.target())
      if line.has_asked_to_compress and frame.letter is 'B' | 'R' { expect frame.size + 12 > 3083 }
    }
  }

  expect home == office
}

test "the share goes by the bytes that are sent, however well either area compresses" {
  set_time_limit(120s)
  is_near_a_plan = each(false, true)
  busy = Rect(0, 0, 384, 384)  // Even compressed, this is more than a grant.
  far = if is_near_a_plan { photo(far_area) } else { floor_plan(Rect(400, 0, 1200, 1200)) }
  var line = Line(1600, 1200), round = 0, far_bytes = 0
  line.ask_to_compress()
  line.draw([far])
  while line.received.size < 300_000 {
    round += 1
    near = if is_near_a_plan { floor_plan(busy, round) } else { photo(busy, round) }
    line.draw([near])
    for frame in line.frames_for(2000) {
      if frame.message is :draw(sent) and far.target().overlaps(sent.target()) {
        far_bytes += frame.size
      }
    }
  }

  expect line.received.size / 5 <= far_bytes <= line.received.size / 3
}

test "a floor plan costs what README.md says, plain and compressed" {
  set_time_limit(120s)
  var line = Line(1920, 1080)
  line.ask_to_compress()
  line.draw([floor_plan(Rect(0, 0, 1920, 1080))])
  _ = line.grant(1 << 20)
  expect line.received.size < 90_000
  line.replace_viewer()
  _ = line.grant(1 << 20)
  expect line.received.size == 245_640
}
