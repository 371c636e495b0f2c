// The messages of PROTOCOL.md, and their bytes.
import cursor { Cursor }

pub const header_size = 2

// Why the relay ends a connection. The client is sent the case's name.
pub type Refusal = bad_token | bad_message | no_workstation | replaced | try_later

pub type Message = workstation(token: Text) | viewer(token: Text) | welcome | goodbye(Refusal)

type Malformed {}

// Returns the body of the frame that `input` begins with, or none if it hasn't all arrived.
pub fn first_body(input: [u8]) -> [u8]? {
  input.slice(header_size, header_size + Int(try input.be16(0)))
}

pub fn decode(body: [u8]) -> Message? {
  var fields = cursor.new(body)
  message = read_message(edit fields) catch _ { return none }
  if fields.is_at_end() { message } else { none }
}

fn read_message(edit fields: Cursor) -> Message {
  match fields.u8() {
    'W' => :workstation(read_text(edit fields))
    'V' => :viewer(read_text(edit fields))
    'O' => :welcome
    'X' => :goodbye(Refusal.from_name(read_text(edit fields)) else fail Malformed {})
    else => fail Malformed {}
  }
}

fn read_text(edit fields: Cursor) -> Text {
  fields.bytes(fields.remaining()).utf8() else fail Malformed {}
}

// Returns a whole frame.
pub fn encode(message: Message) -> List<u8> {
  var body = List<u8>()
  match message {
    :workstation(token) => body.extend("W{token}")
    :viewer(token) => body.extend("V{token}")
    :welcome => body.push('O')
    :goodbye(reason) => body.extend("X{reason.name}")
  }

  size = u16.of(body.size) else panic("a message is too large for a frame")
  concat([size.be_bytes(), body])
}
