import random
import ./canvas { as_block, frames_in, hatching, letters_of, photo }
import /test/samples { copy_to }

fn expect_bytes(message: Message, frame: [u8]) {
  expect encode(message) == frame
  expect decode(frame[2..]).map(found => as_block(found)) == message
}

test "the sign-in messages have the bytes that PROTOCOL.md gives" {
  expect_bytes(:workstation(5, "key"), "\0\x0cW\0\0\0\0\0\0\0\x05key")
  expect_bytes(:viewer("key"), "\0\x04Vkey")
  expect_bytes(:welcome(5), "\0\x09O\0\0\0\0\0\0\0\x05")
  expect_bytes(:goodbye(:replaced), "\0\x09Xreplaced")
}

test "the picture's messages have the bytes that PROTOCOL.md gives" {
  area = Rect(3, 256, 2, 1)
  place = "\0\x03\x01\0\0\x02\0\x01"
  expect_bytes(:screen(1024, 768), "\0\x05S\x04\0\x03\0")
  expect_bytes(:draw(:fill(area, 0x616263)), "\0\x0cF{place}abc")
  expect_bytes(:draw(:block(Block { area, colors: [0x616263, 0x646566] })), "\0\x0fB{place}abcdef")
  expect_bytes(
    :draw(:area_copy(AreaCopy { source: Rect(5, 6, 2, 1), target: area })),
    "\0\x0dC{place}\0\x05\0\x06",
  )
  expect_bytes(:credit(65_536), "\0\x05M\0\x01\0\0")
  expect_bytes(:pointer(Point { x: 1, y: 2 }), "\0\x05P\0\x01\0\x02")
}

test "a block is written as runs when that's shorter" {
  colors = List.filled(300, Color(0x616263)) + [Color(0x646566)]
  frame = concat(["\0\x15R\0\0\0\0\0\x07\0\x2b", [255], "abc\x2dabc\x01def"])
  expect_bytes(:draw(:block(Block { area: Rect(0, 0, 7, 43), colors })), frame)
}

test "the clicks' messages have the bytes that PROTOCOL.md gives" {
  click = Click { number: 258, point: Point { x: 3, y: 4 }, control: :button(5), is_press: true }
  expect_bytes(:click(click), "\0\x0fK\0\0\0\0\0\0\x01\x02\0\x03\0\x04\x05\x01")
  expect_bytes(:handled(258), "\0\x09H\0\0\0\0\0\0\x01\x02")
}

test "a key has the bytes that PROTOCOL.md gives" {
  key = Click { number: 258, point: Point { x: 3, y: 4 }, control: :key(0x05_06), is_press: true }
  expect_bytes(:click(key), "\0\x10T\0\0\0\0\0\0\x01\x02\0\x03\0\x04\x05\x06\x01")
}

test "a request for a move has the bytes that PROTOCOL.md gives" {
  expect_bytes(:next_move, "\0\x01Q")
}

test "a request for compression has the bytes that PROTOCOL.md gives" {
  expect_bytes(:compress, "\0\x01Z")
}

test "letting go of all keys has the bytes that PROTOCOL.md gives" {
  expect_bytes(:let_go(258), "\0\x09U\0\0\0\0\0\0\x01\x02")
}

test "holding a key again has the bytes that PROTOCOL.md gives" {
  expect_bytes(:hold(258), "\0\x03D\x01\x02")
}

test "a frame is found only once it's whole" {
  expect first_body(each("", "\0", "\0\x02a")) is none
  expect first_body("\0\x02abc") == "ab".bytes
}

test "whatever is accepted survives being written and read again" (body: List<u8>) {
  if decode(body) is some(message) {
    expect decode(encode(message)[2..]).map(found => as_block(found)) == as_block(message)
  }
}

test "a block survives being written and read" (first: Run, second: Run, third: Run) {
  colors = [first, second, third].flat_map(run => List.filled(run.count, run.color))
  message = Message.draw(:block(Block { area: Rect(0, 0, colors.size, 1), colors }))
  expect decode(encode(message)[2..]).map(found => as_block(found)) == message
}

test "an empty or unknown message is malformed" { expect decode(each("", "?", "Xbored")) is none }

test "a message of the wrong size is malformed" {
  expect decode(each("P\0\0\0", "P\0\0\0\0\0", "B\0\0\0\0\x20\0\x20\0abc")) is none
}

test "a place that no screen could have is malformed" {
  expect decode("S\x20\0\x20\0") == :screen(8192, 8192)
  expect decode("S\x20\x01\0\x01") is none
  expect decode("F\x20\0\0\0\0\x01\0\x01abc") is none
  expect decode("C\0\0\0\0\0\x01\0\x01\0\0\x20\0") is none
}

test "a click's number and its press are checked" {
  expect decode("H\x01\0\0\0\0\0\0\x01") is none
  expect decode("K\0\0\0\0\0\0\0\x01\0\0\0\0\x01\x02") is none
}

test "runs have to cover their area exactly" {
  expect decode("R\0\0\0\0\0\x02\0\x01" + each("", "\x01abc", "\x03abc", "\x02ab")) is none
}

// Judges a frame that may follow a sign-in from PROTOCOL.md alone, with none of the relay's types.
fn is_well_formed(body: [u8]) -> Bool {
  match body.first() else 0 {
    'S' => body.size == 5 and body.load_be16(1) <= 8192 and body.load_be16(3) <= 8192
    'M' | 'P' => body.size == 5
    'Q' | 'Z' => body.size == 1
    'D' => body.size == 3
    'H' | 'U' => body.size == 9 and body.load_be64(1) <= 1 << 56
    'K' => body.size == 15 and body.load_be64(1) <= 1 << 56 and body[14] <= 1
    'T' => body.size == 16 and body.load_be64(1) <= 1 << 56 and body[15] <= 1
    'F' => body.size == 12 and fits_from(body, 1)
    'C' => body.size == 13 and fits_from(body, 1) and fits_from(body, 9)
    'B' => body.size >= 9 and fits_from(body, 1) and body.size == 9 + 3 * pixels_in(body)
    'R' => body.size >= 9
      and body.size % 4 == 1
      and fits_from(body, 1)
      and body[9..].chunks(4).map(run => Int(run[0])).sum() == pixels_in(body)
    else => false
  }
}

// Is true if a drawing's width and height fit on the largest screen, from the x and y at `corner`.
fn fits_from(body: [u8], corner: Int) -> Bool {
  [0, 2].all(axis => Int(body.load_be16(corner + axis)) + body.load_be16(5 + axis) <= 8192)
}

fn pixels_in(body: [u8]) -> Int { Int(body.load_be16(5)) * body.load_be16(7) }

fn damaged_versions(body: [u8]) -> List<List<u8>> {
  var versions = List.filled_by(body.size + 5, size => copy concat([body, "\0\0\0\0"])[..size])
  for at in 1..body.size {
    for byte in 0..256 {
      versions.push(concat([body[..at], [u8(byte)], body[at + 1..]]))
    }
  }

  versions
}

test "a frame that's cut, padded or changed in any byte is refused just when it's malformed" {
  area = "\0\0\0\x01\0\x02\0\x01"
  number = "\0\0\0\0\0\0\0\0"
  body: Text = each(
    "S\0\0\0\x01",
    "M\0\0\0\x01",
    "P\0\0\0\x01",
    "Q",
    "Z",
    "H{number}",
    "U{number}",
    "D\0\x01",
    "K{number}\0\0\0\x01\x01\x01",
    "T{number}\0\0\0\x01\0\x01\x01",
    "F{area}abc",
    "C{area}\0\0\0\0",
    "B{area}abcdef",
    "R{area}\x02abc",
  )

  for damaged in damaged_versions(body) {
    expect (decode(damaged) is not none) == is_well_formed(damaged)
  }
}

test "a compressed frame is a size, a Z and a zlib stream of the message without its size" {
  tile = Rect(32, 64, 32, 32)
  for (drawing, letter) in [(hatching(tile), 'R'), (photo(Rect(0, 0, 2, 1)), 'B')] {
    frame = encode_compressed(:draw(drawing))
    expect frame.load_be16(0) == frame.size - 2 and frame[2] == 'Z'
    body = gzip.decompress(frame[3..], 0xff_ff, :zlib)
    expect Char(body[0]) == letter and body == encode(:draw(drawing))[2..]
  }

  expect encode_compressed(:draw(hatching(tile))).size < 100
}

test "only blocks and runs are compressed" {
  area = Rect(0, 0, 64, 64)
  message: Message =
    each(Message.screen(64, 64), Message.draw(:fill(area, 0)), Message.draw(copy_to(area, 1, 1)))

  expect encode_compressed(message) == encode(message)
}

test "even noise is compressed, unless that would take it over 3,083 bytes" {
  noise = photo(Rect(0, 0, 32, 32))
  expect letters_of(frames_in(encode_compressed(:draw(photo(Rect(0, 0, 32, 31)))))) == "Z"
  expect encode_compressed(:draw(noise)) == encode(:draw(noise))

  // Whitening it a pixel at a time crosses the limit.
  :block(block) = noise else panic("a photo is a block")
  var colors = copy block.colors, letters = ""
  for at in 0..64 {
    colors[at] = 0xff_ff_ff
    message = Message.draw(:block(Block { area: block.area, colors }))
    [frame] = frames_in(encode_compressed(message)) else panic("it isn't one frame")
    fits = 3 + gzip.compress(encode(message)[2..], :zlib).size <= 3083
    expect (frame.letter == 'Z') == fits and frame.size <= 3083 and frame.message == message
    letters.push_char(frame.letter)
  }

  expect letters.starts_with("B") and letters.ends_with("Z")
}

type Side = Int where 1 <= it <= 32
type ColorBits = Int where 0 <= it <= 24

test "any part of a tile unpacks to the same colors, and grows by 12 bytes at most" (
  width: Side,
  height: Side,
  bits: ColorBits,
  seed: u32,
) {
  var rng = random.new(seed)
  colors = List.filled_by(width * height, _ => Color(rng.below(1 << bits)))
  message = Message.draw(:block(Block { area: Rect(8160, 0, width, height), colors }))
  [frame] = frames_in(encode_compressed(message)) else panic("it isn't one frame")
  expect frame.message == message
  expect frame.size <= min(encode(message).size + 12, 3083)
  expect frame.letter == 'Z' or (width == 32 and height == 32)
}
