// The messages of PROTOCOL.md, and their bytes.
part layout, proofs/frames

import cursor { Cursor }
import gzip
import ./clicks { Click, Control }
import ./geometry { AreaCopy, Coordinate, Offset, Point, Rect }
import ./picture { Block, Color, Drawing }
import ./run_list { Run, Runs, run_colors }

pub const header_size = 2
const color_size = 3
const run_size = 1 + color_size

// Why the relay ends a connection. The client is sent the case's name.
pub type Refusal =
  | bad_token
  | bad_message
  | bad_click
  | off_screen
  | no_workstation
  | replaced
  | silent
  | try_later

pub type Message =
  | workstation(handled: Size, token: Text)
  | viewer(token: Text)
  | welcome(last_click: Size)
  | goodbye(Refusal)
  | screen(width: Coordinate, height: Coordinate)
  | draw(Drawing)
  | credit(bytes: u32)
  | compress
  | pointer(Point)
  | next_move
  | click(Click)
  | let_go(number: Size)
  | hold(key: u16)
  | handled(number: Size)

type Malformed {}

// Returns the body of the frame that `input` begins with, or none if it hasn't all arrived.
pub fn first_body(input: [u8]) -> [u8]? {
  claim every body: List<u8> {
    if body.size <= 0xff_ff and input.starts_with(big_endian_bytes(body.size, 2) + body) {
      result == body
    }
  }

  input.slice(header_size, header_size + Int(try input.be16(0)))
}

pub fn decode(body: [u8]) -> Message? {
  claim every message: Message {
    if spells(body, message) { result is some(found) and stands_for(found, message) }
  }

  // These go by the bytes alone, since a type that's too narrow would also narrow the claim above.
  claim if is_pointer_body(body) { result is some(:pointer(_)) }
  claim if is_click_body(body) or is_key_body(body) { result is some(:click(_)) }

  var fields = cursor.new(body)
  message = read_message(edit fields) catch _ { return none }
  if fields.is_at_end() { message } else { none }
}

fn read_message(edit fields: Cursor) -> Message {
  claim every message: Message {
    if spells(old fields.rest, message) {
      succeeds and stands_for(result, message) and fields.rest.is_empty()
    }
  }

  match fields.u8() {
    'W' => :workstation(read_click_number(edit fields), read_text(edit fields))
    'V' => :viewer(read_text(edit fields))
    'O' => :welcome(read_click_number(edit fields))
    'X' => :goodbye(Refusal.from_name(read_text(edit fields)) else fail Malformed {})
    'S' => :screen(read_coordinate(edit fields), read_coordinate(edit fields))
    'F' => :draw(:fill(read_rect(edit fields), read_color(edit fields)))
    'B' => :draw(:block(read_block(edit fields)))
    'R' => :draw(:runs(read_runs(edit fields)))
    'C' => :draw(:area_copy(read_copy(edit fields)))
    'M' => :credit(fields.be32())
    'Z' => :compress
    'P' => :pointer(read_point(edit fields))
    'Q' => :next_move
    'K' => :click(read_click(edit fields, is_key: false))
    'T' => :click(read_click(edit fields, is_key: true))
    'U' => :let_go(read_click_number(edit fields))
    'D' => :hold(fields.be16())
    'H' => :handled(read_click_number(edit fields))
    else => fail Malformed {}
  }
}

fn read_text(edit fields: Cursor) -> Text {
  claim every text: Text {
    if old fields.rest == text.bytes { succeeds and result == text and fields.rest.is_empty() }
  }

  fields.bytes(fields.remaining()).utf8() else fail Malformed {}
}

fn read_coordinate(edit fields: Cursor) -> Coordinate {
  claim every coordinate: Coordinate {
    if (old fields.rest).starts_with(big_endian_bytes(coordinate, 2)) {
      succeeds
        and result == coordinate
        and old fields.rest == big_endian_bytes(coordinate, 2) + fields.rest
    }
  }

  Coordinate.of(Int(fields.be16())) else fail Malformed {}
}

fn read_point(edit fields: Cursor) -> Point {
  claim every point: Point {
    if (old fields.rest).starts_with(pair_bytes(point.x, point.y)) {
      succeeds and result == point and old fields.rest == pair_bytes(point.x, point.y) + fields.rest
    }
  }

  Point { x: fields.be16(), y: fields.be16() }
}

fn read_rect(edit fields: Cursor) -> Rect {
  claim every area: Rect {
    if (old fields.rest).starts_with(rect_bytes(area)) {
      succeeds and result == area and old fields.rest == rect_bytes(area) + fields.rest
    }
  }

  Rect.of(fields.be16(), fields.be16(), fields.be16(), fields.be16()) else fail Malformed {}
}

fn read_color(edit fields: Cursor) -> Color {
  claim every color: Color {
    if (old fields.rest).starts_with(color_bytes(color)) {
      succeeds and result == color and old fields.rest == color_bytes(color) + fields.rest
    }
  }

  fields.be24()
}

fn read_block(edit fields: Cursor) -> Block {
  claim every block: Block {
    if old fields.rest == block_bytes(block) {
      succeeds and result == block and fields.rest.is_empty()
    }
  }

  area = read_rect(edit fields)
  pixels = fields.bytes(fields.remaining())
  if pixels.size != area.pixel_count() * color_size { fail Malformed {} }
  colors = List.filled_by(area.pixel_count(), at => nth_color(pixels, at))
  prove every block: Block {
    if old fields.rest == block_bytes(block) { colors == block.colors }
  } by {
    each_color_has_its_place(block.colors)
  }

  Block { area, colors }
}

fn nth_color(pixels: [u8], at: Size) -> Color {
  require (at + 1) * color_size <= pixels.size
  claim result == big_endian(pixels[at * 3..at * 3 + 3])

  start = at * color_size
  u32(pixels[start]) * 0x1_00_00 + u32(pixels[start + 1]) * 0x1_00 + u32(pixels[start + 2])
}

fn read_runs(edit fields: Cursor) -> Runs {
  claim every area: Rect {
    every runs: List<Run> {
      if old fields.rest == runs_bytes(area, runs)
          and runs.flat_map(run_colors).size == area.pixel_count() {
        succeeds and result.area == area and result.list == runs and fields.rest.is_empty()
      }
    }
  }

  area = read_rect(edit fields)
  var list = List<Run>()
  while not fields.is_at_end() {
    invariant every place: Rect {
      every runs: List<Run> {
        if old fields.rest == runs_bytes(place, runs) {
          list.is_prefix_of(runs) and fields.rest == runs[list.size..].flat_map(run_bytes)
        }
      }
    }

    list.push(read_run(edit fields))
  }

  Runs.of(area, list) else fail Malformed {}
}

fn read_run(edit fields: Cursor) -> Run {
  claim every run: Run {
    if (old fields.rest).starts_with(run_bytes(run)) {
      succeeds and result == run and old fields.rest == run_bytes(run) + fields.rest
    }
  }

  Run { count: fields.u8(), color: read_color(edit fields) }
}

fn read_copy(edit fields: Cursor) -> AreaCopy {
  claim every area_copy: AreaCopy {
    if (old fields.rest).starts_with(copy_bytes(area_copy)) {
      succeeds and result == area_copy and old fields.rest == copy_bytes(area_copy) + fields.rest
    }
  }

  target = read_rect(edit fields)
  Point { x, y } = read_point(edit fields)
  source = Rect.of(x, y, target.width(), target.height()) else fail Malformed {}
  AreaCopy { source, target }
}

fn read_click_number(edit fields: Cursor) -> Size {
  claim every number: Size {
    if (old fields.rest).starts_with(big_endian_bytes(number, 8)) {
      succeeds and result == number and old fields.rest == big_endian_bytes(number, 8) + fields.rest
    }
  }

  Size.of(Int.of(fields.be64()) else fail Malformed {}) else fail Malformed {}
}

fn read_click(edit fields: Cursor, is_key: Bool) -> Click {
  claim every click: Click {
    if is_key == (click.control is :key(_)) and (old fields.rest).starts_with(click_bytes(click)) {
      succeeds and result == click and old fields.rest == click_bytes(click) + fields.rest
    }
  }

  Click {
    number: read_click_number(edit fields),
    point: read_point(edit fields),
    control: if is_key { Control.key(fields.be16()) } else { Control.button(fields.u8()) },
    is_press: match fields.u8() {
      0 => false
      1 => true
      else => fail Malformed {}
    },
  }
}

// Returns a whole frame.
pub fn encode(message: Message) -> List<u8> {
  claim result == frame_of(message)

  var body = List<u8>()
  match message {
    :workstation(handled, token) => {
      body.push('W')
      body.put_be64(u64(handled))
      body.extend(token)
    }
    :viewer(token) => body.extend("V{token}")
    :welcome(last_click) => {
      body.push('O')
      body.put_be64(u64(last_click))
    }
    :goodbye(reason) => body.extend("X{reason.name}")
    :screen(width, height) => {
      body.push('S')
      put_pair(edit body, width, height)
    }
    :draw(drawing) => put_drawing(edit body, drawing)
    :credit(bytes) => {
      body.push('M')
      body.put_be32(bytes)
    }
    :compress => body.push('Z')
    :pointer(point) => {
      body.push('P')
      put_pair(edit body, point.x, point.y)
    }
    :next_move => body.push('Q')
    :click(click) => {
      body.push(if click.control is :key(_) { 'T' } else { 'K' })
      body.put_be64(u64(click.number))
      put_pair(edit body, click.point.x, click.point.y)
      match click.control {
        :button(button) => body.push(button)
        :key(key) => body.put_be16(key)
      }

      body.push(u8(click.is_press))
    }
    :let_go(number) => {
      body.push('U')
      body.put_be64(u64(number))
    }
    :hold(key) => {
      body.push('D')
      body.put_be16(key)
    }
    :handled(number) => {
      body.push('H')
      body.put_be64(u64(number))
    }
  }

  size = u16.of(body.size) else panic("a message is too large for a frame")
  concat([size.be_bytes(), body])
}

// Returns the frame for a viewer that has asked for compression. Noise grows when it's compressed,
// and a viewer might never grant enough for a whole tile of it, so that stays plain.
pub fn encode_compressed(message: Message) -> List<u8> {
  claim result == frame_for(message, has_asked: true)

  plain = encode(message)
  if message is not :draw(:block(_)) { return plain }

  body = concat(["Z", zlib_stream(plain[header_size..])])
  if header_size + body.size > enough_credit { return plain }
  concat([u16(body.size).be_bytes(), body])
}

fn zlib_stream(body: [u8]) -> List<u8> {
  proved require body.size <= 0xff_ff

  // This runs while a desk is being edited, where a panic would end every connection.
  claim never panics

  gzip.compress(body, :zlib)
}

fn put_drawing(edit body: List<u8>, drawing: Drawing) {
  claim body == old body + drawing_body(drawing)

  match drawing {
    :fill(area, color) => {
      body.push('F')
      put_rect(edit body, area)
      put_color(edit body, color)
    }
    :block(block) => put_block(edit body, block)
    :runs(runs) => put_runs(edit body, runs.area, runs.list)
    :area_copy(AreaCopy { source, target }) => {
      body.push('C')
      put_rect(edit body, target)
      put_pair(edit body, source.left, source.top)
    }
  }
}

// Writes whichever form is shorter.
fn put_block(edit body: List<u8>, block: Block) {
  claim body == old body + block_body(block)

  runs = runs_of(block.colors)
  if runs.size * run_size < block.colors.size * color_size {
    put_runs(edit body, block.area, runs)
  } else {
    body.push('B')
    put_rect(edit body, block.area)
    for done, color in block.colors {
      invariant body
        == old body + ['B'] + rect_bytes(block.area) + block.colors[..done].flat_map(color_bytes)

      put_color(edit body, color)
    }
  }
}

fn put_runs(edit body: List<u8>, area: Rect, runs: [Run]) {
  claim body == old body + ['R'] + runs_bytes(area, runs)

  body.push('R')
  put_rect(edit body, area)
  for done, run in runs {
    invariant body == old body + ['R'] + rect_bytes(area) + runs[..done].flat_map(run_bytes)

    body.push(run.count)
    put_color(edit body, run.color)
  }
}

fn runs_of(colors: [Color]) -> List<Run> {
  claim result == longest_runs(colors)

  var runs = List<Run>()
  for color in colors {
    if edit runs.last() is some(run) and run.color == color and run.count < u8.max_value() {
      run.count += 1
    } else {
      runs.push(Run { count: 1, color })
    }
  }

  runs
}

fn put_pair(edit body: List<u8>, across: Offset, down: Offset) {
  claim body == old body + pair_bytes(across, down)

  body.put_be16(u16(across))
  body.put_be16(u16(down))
}

fn put_rect(edit body: List<u8>, area: Rect) {
  claim body == old body + rect_bytes(area)

  put_pair(edit body, area.left, area.top)
  put_pair(edit body, area.width(), area.height())
}

fn put_color(edit body: List<u8>, color: Color) {
  claim body == old body + color_bytes(color)

  body.extend(color.be_bytes()[1..])
}
