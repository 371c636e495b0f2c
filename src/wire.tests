fn expect_bytes(message: Message, frame: [u8]) {
  expect encode(message) == frame
  expect decode(frame[2..]) == message
}

test "the sign-in messages have the bytes that PROTOCOL.md gives" {
  expect_bytes(:workstation("key"), "\0\x04Wkey")
  expect_bytes(:viewer("key"), "\0\x04Vkey")
  expect_bytes(:welcome, "\0\x01O")
  expect_bytes(:goodbye(:replaced), "\0\x09Xreplaced")
}

test "a frame is found only once it's whole" {
  expect first_body(each("", "\0", "\0\x02a")) is none
  expect first_body("\0\x02abc") == "ab".bytes
}

test "an empty or unknown message is malformed" { expect decode(each("", "?", "Xbored")) is none }

test "whatever is accepted survives being written and read again" (body: List<u8>) {
  if decode(body) is some(message) { expect decode(encode(message)[2..]) == message }
}
