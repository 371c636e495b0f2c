fn expect_bytes(message: Message, frame: [u8]) {
  expect encode(message) == frame
  expect decode(frame[2..]) == message
}

test "the sign-in messages have the bytes that PROTOCOL.md gives" {
  expect_bytes(:workstation(5, "key"), "\0\x0cW\0\0\0\0\0\0\0\x05key")
  expect_bytes(:viewer("key"), "\0\x04Vkey")
  expect_bytes(:welcome(5), "\0\x09O\0\0\0\0\0\0\0\x05")
  expect_bytes(:goodbye(:replaced), "\0\x09Xreplaced")
}

test "a frame is found only once it's whole" {
  expect first_body(each("", "\0", "\0\x02a")) is none
  expect first_body("\0\x02abc") == "ab".bytes
}

test "an empty or unknown message is malformed" { expect decode(each("", "?", "Xbored")) is none }

test "whatever is accepted survives being written and read again" (body: List<u8>) {
  if decode(body) is some(message) { expect decode(encode(message)[2..]) == message }
}

test "the picture's messages have the bytes that PROTOCOL.md gives" {
  area = Rect(3, 256, 2, 1)
  place = "\0\x03\x01\0\0\x02\0\x01"
  expect_bytes(:screen(1024, 768), "\0\x05S\x04\0\x03\0")
  expect_bytes(:draw(:fill(area, 0x616263)), "\0\x0cF{place}abc")
  expect_bytes(:draw(:block(Block { area, colors: [0x616263, 0x646566] })), "\0\x0fB{place}abcdef")
  expect_bytes(
    :draw(:area_copy(AreaCopy { source: Rect(5, 6, 2, 1), target: area })),
    "\0\x0dC{place}\0\x05\0\x06",
  )
  expect_bytes(:credit(65_536), "\0\x05M\0\x01\0\0")
  expect_bytes(:pointer(Point { x: 1, y: 2 }), "\0\x05P\0\x01\0\x02")
}

test "a message of the wrong size is malformed" {
  expect decode(each("P\0\0\0", "P\0\0\0\0\0", "B\0\0\0\0\x20\0\x20\0abc")) is none
}

test "a place that no screen could have is malformed" {
  expect decode("S\x20\0\x20\0") == :screen(8192, 8192)
  expect decode("S\x20\x01\0\x01") is none
  expect decode("F\x20\0\0\0\0\x01\0\x01abc") is none
  expect decode("C\0\0\0\0\0\x01\0\x01\0\0\x20\0") is none
}

test "the clicks' messages have the bytes that PROTOCOL.md gives" {
  click = Click { number: 258, point: Point { x: 3, y: 4 }, button: 5, is_press: true }
  expect_bytes(:click(click), "\0\x0fK\0\0\0\0\0\0\x01\x02\0\x03\0\x04\x05\x01")
  expect_bytes(:handled(258), "\0\x09H\0\0\0\0\0\0\x01\x02")
}

test "a click's number and its press are checked" {
  expect decode("H\x01\0\0\0\0\0\0\x01") is none
  expect decode("K\0\0\0\0\0\0\0\x01\0\0\0\0\x01\x02") is none
}

test "a block is written as runs when that's shorter" {
  colors = List.filled(300, Color(0x616263)) + [Color(0x646566)]
  frame = concat(["\0\x15R\0\0\0\0\0\x07\0\x2b", [255], "abc\x2dabc\x01def"])
  expect_bytes(:draw(:block(Block { area: Rect(0, 0, 7, 43), colors })), frame)
}

test "runs have to cover their area exactly" {
  expect decode("R\0\0\0\0\0\x02\0\x01" + each("", "\x01abc", "\x03abc", "\x02ab")) is none
}

test "a block survives being written and read" (first: Run, second: Run, third: Run) {
  colors = [first, second, third].flat_map(run => List.filled(run.count, run.color))
  message = Message.draw(:block(Block { area: Rect(0, 0, colors.size, 1), colors }))
  expect decode(encode(message)[2..]) == message
}
