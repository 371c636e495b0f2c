// What the tests in scenes/ share. They run the real main on a simulated network and clock.
import server/scenarios { wait, write_bytes }
import ./canvas { Canvas, Frame, frames_in, messages_in, photo, plain_messages }
import ./geometry { Rect }
import ./wire { Message }
import /test/samples { key_release, numbered_clicks }

with scenarios

pub const office_token = "ann-office-0123456789"
pub const home_token = "ann-home-0123456789"
pub const other_office_token = "bob-office-0123456789"
pub const other_home_token = "bob-home-0123456789"

pub fn with_server(scenario: fn()) {
  scenarios.run(
    main,
    settings: [
      "--listen",
      "127.0.0.1:8090",
      "WORKSTATION_TOKENS=ann:{office_token},bob:{other_office_token}",
      "VIEWER_TOKENS=ann:{home_token},bob:{other_home_token}",
    ],
    scenario,
  )
}

// Sends messages on the named connection, which stays open, and returns the frames that arrive.
pub fn exchange(connection: Str, messages: [Message]) -> List<Frame> {
  frames_in(write_bytes(connection, messages.flat_map(wire.encode), 200ms).bytes())
}

// Returns the messages that arrive, at an end that hasn't asked for compression.
pub fn send(connection: Str, messages: [Message]) -> List<Message> {
  plain_messages(exchange(connection, messages))
}

pub fn receive(connection: Str) -> List<Message> { send(connection, []) }

pub fn sign_in_both(width: Int, height: Int) {
  _ = send("office", [:workstation(0, office_token), :screen(width, height)])
  _ = send("home", [:viewer(home_token)])
}

pub fn show(edit canvas: Canvas, messages: [Message]) {
  for message in messages {
    if message is :screen(width, height) { canvas = Canvas(width, height) }
    if message is :draw(drawing) { canvas.draw(drawing) }
  }
}

pub fn targets_of(messages: [Message]) -> List<Rect> {
  messages.filter_map(message => if message is :draw(drawing) { drawing.target() } else { none })
}

// Covers the workstation's screen with a photo, and returns what it then shows.
pub fn paint_office(width: Int, height: Int) -> Canvas {
  var office = Canvas(width, height)
  drawings = [Message.draw(photo(Rect(0, 0, width, height)))]
  show(edit office, drawings)
  _ = send("office", drawings)
  office
}

// Plays a viewer that grants the least it should, and then what it receives, until no more comes.
pub fn picture_on_least_credit() -> Canvas {
  var home = Canvas(0, 0), grant = 3083
  while grant > 0 {
    received = send("home", [:credit(u32(grant))])
    show(edit home, received)
    grant = received.flat_map(wire.encode).size
  }

  home
}

pub const full_queue = 65_536

// Signs both ends in, and leaves room for just one more click.
pub fn nearly_fill_queue() {
  sign_in_both(9, 9)
  expect send("home", numbered_clicks(1, full_queue - 1)) == []
  expect receive("office") == numbered_clicks(1, 1024)
}

// The ways in which a viewer's connection can end.
pub type Ending = closes | is_replaced | misnumbers | garbles | asks_for_move | lets_go

pub fn end_home(ending: Ending) {
  match ending {
    :closes => scenarios.close("home")
    :is_replaced => _ = send("laptop", [:viewer(home_token)])
    :misnumbers => expect send("home", [key_release(0, 76)]) == [:goodbye(:bad_click)]
    :garbles => {
      expect messages_in(write_bytes("home", "\0\x01T", 200ms).bytes()) == [:goodbye(:bad_message)]
    }
    :asks_for_move => expect send("home", [:next_move]) == [:goodbye(:bad_message)]
    :lets_go => expect send("home", [:let_go(1)]) == [:goodbye(:bad_message)]
  }

  wait(10ms)
}
