// These tests run the real main on a simulated network and clock.
import server/scenarios { checkpoint, send_sigterm, wait, write_bytes }
import ./wire { Message }

with scenarios

const office_token = "ann-office-0123456789"
const home_token = "ann-home-0123456789"
const other_office_token = "bob-office-0123456789"
const other_home_token = "bob-home-0123456789"

fn with_server(scenario: fn()) {
  scenarios.run(
    main,
    settings: [
      "--listen",
      "127.0.0.1:8090",
      "WORKSTATION_TOKENS=ann:{office_token},bob:{other_office_token}",
      "VIEWER_TOKENS=ann:{home_token},bob:{other_home_token}",
    ],
    scenario,
  )
}

fn messages_in(bytes: [u8]) -> List<Message> {
  var messages = List<Message>(), rest = bytes
  while not rest.is_empty() {
    body = wire.first_body(rest) else panic("the relay sent part of a frame")
    messages.push(wire.decode(body) else panic("the relay sent a malformed message"))
    rest = rest[wire.header_size + body.size..]
  }

  messages
}

// Sends messages on the named connection, which stays open, and returns those that arrive.
fn send(connection: Str, messages: [Message]) -> List<Message> {
  messages_in(write_bytes(connection, messages.flat_map(wire.encode), 200ms).bytes())
}

fn receive(connection: Str) -> List<Message> { send(connection, []) }

test "a token only opens its own end of its own desk" {
  with_server(() => {
    expect send("office", [:workstation(office_token)]) == [:welcome]
    expect send("guess", [:viewer("a-guess-0123456789")]) == [:goodbye(:bad_token)]
    expect send("empty", [:viewer("")]) == [:goodbye(:bad_token)]
    expect send("spy", [:viewer(office_token)]) == [:goodbye(:bad_token)]
    expect send("forger", [:workstation(home_token)]) == [:goodbye(:bad_token)]
    expect send("bob", [:viewer(other_home_token)]) == [:goodbye(:no_workstation)]
    expect send("home", [:viewer(home_token)]) == [:welcome]
  })
}

test "a client that doesn't begin by signing in is disconnected" {
  with_server(() => {
    reply = write_bytes("stranger", "\0\x01?", 1s)
    expect messages_in(reply.bytes()) == [:goodbye(:bad_message)]
    expect reply.is_closed()
  })
}

test "a connection may be silent for long, but gives way to a newer one" {
  with_server(() => {
    _ = send("office", [:workstation(office_token)])
    wait(20m)
    expect send("office again", [:workstation(office_token)]) == [:welcome]
    expect receive("office") == [:goodbye(:replaced)]
  })
}

test "a shutdown says goodbye to an idle client, and doesn't wait for it" {
  with_server(() => {
    _ = send("office", [:workstation(office_token)])
    since = checkpoint()
    send_sigterm()
    expect since.exit_codes() == [0]
    elapsed_ms = checkpoint().at - since.at
    expect elapsed_ms < 1000
    expect receive("office") == [:goodbye(:try_later)]
  })
}
