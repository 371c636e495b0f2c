// These tests run the real main on a simulated network and clock.
import random
import server/scenarios { checkpoint, send_sigterm, wait, write_bytes }
import ./canvas { Canvas, photo }
import ./geometry { Point, Rect }
import ./wire { Message }

with scenarios

const office_token = "ann-office-0123456789"
const home_token = "ann-home-0123456789"
const other_office_token = "bob-office-0123456789"
const other_home_token = "bob-home-0123456789"

fn with_server(scenario: fn()) {
  scenarios.run(
    main,
    settings: [
      "--listen",
      "127.0.0.1:8090",
      "WORKSTATION_TOKENS=ann:{office_token},bob:{other_office_token}",
      "VIEWER_TOKENS=ann:{home_token},bob:{other_home_token}",
    ],
    scenario,
  )
}

fn messages_in(bytes: [u8]) -> List<Message> {
  var messages = List<Message>(), rest = bytes
  while not rest.is_empty() {
    body = wire.first_body(rest) else panic("the relay sent part of a frame")
    messages.push(wire.decode(body) else panic("the relay sent a malformed message"))
    rest = rest[wire.header_size + body.size..]
  }

  messages
}

// Sends messages on the named connection, which stays open, and returns those that arrive.
fn send(connection: Str, messages: [Message]) -> List<Message> {
  messages_in(write_bytes(connection, messages.flat_map(wire.encode), 200ms).bytes())
}

fn receive(connection: Str) -> List<Message> { send(connection, []) }

test "a token only opens its own end of its own desk" {
  with_server(() => {
    expect send("office", [:workstation(office_token)]) == [:welcome]
    expect send("guess", [:viewer("a-guess-0123456789")]) == [:goodbye(:bad_token)]
    expect send("empty", [:viewer("")]) == [:goodbye(:bad_token)]
    expect send("spy", [:viewer(office_token)]) == [:goodbye(:bad_token)]
    expect send("forger", [:workstation(home_token)]) == [:goodbye(:bad_token)]
    expect send("bob", [:viewer(other_home_token)]) == [:goodbye(:no_workstation)]
    expect send("home", [:viewer(home_token)]) == [:welcome]
  })
}

test "a client that doesn't begin by signing in is disconnected" {
  with_server(() => {
    reply = write_bytes("stranger", "\0\x01?", 1s)
    expect messages_in(reply.bytes()) == [:goodbye(:bad_message)]
    expect reply.is_closed()
  })
}

test "a connection may be silent for long, but gives way to a newer one" {
  with_server(() => {
    _ = send("office", [:workstation(office_token)])
    wait(20m)
    expect send("office again", [:workstation(office_token)]) == [:welcome]
    expect receive("office") == [:goodbye(:replaced)]
  })
}

test "a shutdown says goodbye to an idle client, and doesn't wait for it" {
  with_server(() => {
    _ = send("office", [:workstation(office_token)])
    since = checkpoint()
    send_sigterm()
    expect since.exit_codes() == [0]
    elapsed_ms = checkpoint().at - since.at
    expect elapsed_ms < 1000
    expect receive("office") == [:goodbye(:try_later)]
  })
}

fn sign_in_both(width: Int, height: Int) {
  _ = send("office", [:workstation(office_token), :screen(width, height)])
  _ = send("home", [:viewer(home_token)])
}

fn show(edit canvas: Canvas, messages: [Message]) {
  for message in messages {
    if message is :screen(width, height) { canvas = Canvas(width, height) }
    if message is :draw(drawing) { canvas.draw(drawing) }
  }
}

fn targets_of(messages: [Message]) -> List<Rect> {
  messages.filter_map(message => if message is :draw(drawing) { drawing.target() } else { none })
}

test "the viewer gets just what its credit covers, starting at its pointer" {
  with_server(() => {
    sign_in_both(96, 32)
    _ = send("office", [:draw(photo(Rect(0, 0, 96, 32)))])
    expect send("home", [:pointer(Point { x: 90, y: 5 }), :credit(6)]) == []
    expect send("home", [:credit(1)]) == [:screen(96, 32)]
    expect send("home", [:credit(3082)]) == []
    expect targets_of(send("home", [:credit(1)])) == [Rect(64, 0, 32, 32)]
    expect targets_of(send("home", [:credit(9000)])) == [Rect(32, 0, 32, 32), Rect(0, 0, 32, 32)]
  })
}

test "a viewer with credit gets each change unasked, and only from its own desk" {
  with_server(() => {
    sign_in_both(50, 50)
    _ = send("home", [:credit(1000)])
    _ = send("bob", [
      :workstation(other_office_token),
      :screen(9, 9),
      :draw(:fill(Rect(0, 0, 9, 9), 1)),
    ])
    _ = send("office", [:draw(:fill(Rect(1, 1, 5, 5), 7))])
    expect receive("home") == [:draw(:fill(Rect(1, 1, 5, 5), 7))]
    _ = send("office", [:screen(20, 10)])
    expect receive("home") == [:screen(20, 10)]
  })
}

test "a new viewer gets the whole picture, even once the workstation has left" {
  with_server(() => {
    sign_in_both(50, 50)
    _ = send("office", [:draw(:fill(Rect(1, 1, 5, 5), 7))])
    first = send("home", [:credit(1000)])
    scenarios.close("office")
    _ = send("laptop", [:viewer(home_token)])
    expect send("laptop", [:credit(1000)]) == first
    expect receive("home") == [:goodbye(:replaced)]
  })
}

test "each end may only send its own messages" {
  with_server(() => {
    sign_in_both(50, 50)
    expect send("home", [:draw(:fill(Rect(0, 0, 1, 1), 7))]) == [:goodbye(:bad_message)]
    expect send("office", [:credit(1)]) == [:goodbye(:bad_message)]
  })
}

test "a drawing off the screen, or more credit than can be counted, ends the connection" {
  with_server(() => {
    sign_in_both(50, 50)
    expect send("office", [:draw(:fill(Rect(50, 0, 1, 1), 7))]) == [:goodbye(:off_screen)]
    _ = send("home", [:credit(u32.max_value())])
    expect send("home", [:credit(8)]) == [:goodbye(:bad_message)]
  })
}

test "a slow viewer of a busy workstation ends up with the same picture" {
  with_server(() => {
    var office = Canvas(100, 70), home = Canvas(0, 0), rng = random.new(each(1..=3))
    sign_in_both(100, 70)
    for _ in 0..25 {
      drawings = List.filled_by(2, _ => Message.draw(office.random_drawing(edit rng)))
      show(edit office, drawings)
      expect send("office", drawings) == []
      show(edit home, send("home", [:pointer(office.random_point(edit rng)), :credit(2000)]))
    }

    for _ in 0..12 { show(edit home, send("home", [:credit(2000)])) }
    expect home == office
  })
}
