// What tests use to play a workstation or a viewer. Canvas is written from PROTOCOL.md, a pixel at
// a time, and shares no drawing code with the relay.
import gzip
import random { Rng }
import ./geometry { Point, Rect }
import ./picture { Block, Color, Drawing }
import ./run_list { Run, Runs }
import ./wire { Message }
import /test/samples { copy_to }

// A frame as a viewer sees it. `size` is what it costs, and `message` is what it unpacks to.
pub data Frame { letter: Char, size: Int, message: Message }

pub fn frames_in(bytes: [u8]) -> List<Frame> {
  var frames = List<Frame>(), rest = bytes
  while not rest.is_empty() {
    body = wire.first_body(rest) else panic("the relay sent part of a frame")
    plain = if body.strip_prefix("Z") is some(stream) { unpack(stream) } else { copy body }
    message = wire.decode(plain) else panic("the relay sent a malformed message")
    frames.push(Frame {
      letter: Char(body[0]),
      size: wire.header_size + body.size,
      message: as_block(message),
    })

    rest = rest[wire.header_size + body.size..]
  }

  frames
}

// Turns runs into the block that they stand for, and leaves any other message as it is.
pub fn as_block(message: Message) -> Message {
  :draw(:runs(runs)) = message else return message
  :draw(:block(Block { area: runs.area, colors: colors_of(runs) }))
}

fn colors_of(runs: Runs) -> List<Color> {
  runs.list.flat_map(run => List.filled(run.count, run.color))
}

fn unpack(stream: [u8]) -> List<u8> {
  body = gzip.decompress(stream, 0xff_ff, :zlib) catch _ { panic("a frame doesn't unpack") }
  expect body[0] is 'B' | 'R'
  body
}

pub fn letters_of(frames: [Frame]) -> Text { frames.map(frame => "{frame.letter}").join("") }

pub fn messages_of(frames: [Frame]) -> List<Message> { frames.map(frame => frame.message) }

// Reads what's sent to an end that hasn't asked for compression.
pub fn plain_messages(frames: [Frame]) -> List<Message> {
  expect frames.all(frame => frame.letter != 'Z')
  messages_of(frames)
}

pub fn messages_in(bytes: [u8]) -> List<Message> { plain_messages(frames_in(bytes)) }

pub data Canvas { width: Int, height: Int, pixels: List<Color> }

pub fn Canvas.new(width: Int, height: Int) -> Canvas {
  Canvas { width, height, pixels: List.filled(width * height, Color(0)) }
}

fn Canvas.positions(self, area: Rect) -> List<Int> {
  expect area.right <= @width and area.bottom <= @height
  var positions = List<Int>()
  for y in area.top..area.bottom {
    for x in area.left..area.right { positions.push(y * @width + x) }
  }

  positions
}

pub fn Canvas.colors(self, area: Rect) -> List<Color> { @positions(area).map(at => @pixels[at]) }

pub fn Canvas.draw(edit self, drawing: Drawing) {
  (target, colors) = match drawing {
    :fill(area, color) => (area, @positions(area).map(_ => color))
    :block(block) => (block.area, block.colors)
    :runs(runs) => (runs.area, colors_of(runs))
    :area_copy(area_copy) => (area_copy.target, @colors(area_copy.source))
  }

  for i, at in @positions(target) { @pixels[at] = colors[i] }
}

// A block that no fill can stand in for.
pub fn photo(area: Rect, seed: Int = 1) -> Drawing {
  var rng = random.new(seed)
  colors = List.filled_by(area.pixel_count(), _ => Color(1 + rng.below(0xff_ff_ff)))
  :block(Block { area, colors })
}

// Part of an architect's plan that has been scrolled up by `scrolled` pixels. It's white with thin
// black lines, so unrelated areas often match.
pub fn floor_plan(area: Rect, scrolled: Int = 0) -> Drawing {
  colors = List.filled_by(area.pixel_count(), at => {
    (x, y) = (area.left + at % area.width(), area.top + at / area.width() + scrolled)
    is_upright = x % 47 == 5 and (y + x * 7) % 111 < 50
    is_level = y % 13 == 7 and (x + y * 31) % 301 < 120
    is_slanted = (x + y) % 389 == 0
    Color(if is_upright or is_level or is_slanted { 0 } else { 0xff_ff_ff })
  })

  :block(Block { area, colors })
}

pub fn hatching(area: Rect) -> Drawing {
  colors = List.filled_by(area.pixel_count(), at => {
    (x, y) = (area.left + at % area.width(), area.top + at / area.width())
    Color(if (x + y) % 8 == 0 { 0x80_80_80 } else { 0xff_ff_ff })
  })

  :block(Block { area, colors })
}

pub fn Canvas.random_point(self, edit rng: Rng) -> Point {
  Point { x: rng.below(@width + 1), y: rng.below(@height + 1) }
}

fn Canvas.random_area(self, edit rng: Rng) -> Rect {
  Point { x: width, y: height } = @random_point(edit rng)
  Rect(rng.below(@width - width + 1), rng.below(@height - height + 1), width, height)
}

fn random_runs(area: Rect, edit rng: Rng) -> Drawing {
  var list = List<Run>(), left = area.pixel_count()
  while left > 0 {
    count = min(left, rng.below(256))
    list.push(Run { count: u8(count), color: Color(rng.below(3)) })
    left -= count
  }

  :runs(Runs.of(area, list) else panic("the runs don't cover their area"))
}

// Fills and runs have only three colors, so that different areas often look alike.
pub fn Canvas.random_drawing(self, edit rng: Rng) -> Drawing {
  area = @random_area(edit rng)
  match rng.below(5) {
    0 => :fill(area, Color(rng.below(3)))
    1 => photo(area, rng.below(1 << 30))
    2 => random_runs(area, edit rng)
    else =>
      copy_to(area, rng.below(@width - area.width() + 1), rng.below(@height - area.height() + 1))
  }
}

// Draws or erases part of a plan, or pans the whole screen a little.
pub fn Canvas.random_drafting(self, edit rng: Rng) -> Drawing {
  match rng.below(5) {
    0 => :fill(@random_area(edit rng), 0xff_ff_ff)
    1 | 2 => floor_plan(@random_area(edit rng), rng.below(1000))
    else =>
      copy_to(Rect(rng.below(7), rng.below(7), @width - 6, @height - 6), rng.below(7), rng.below(7))
  }
}
