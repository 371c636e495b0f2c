// What the tests in scenes/ share. They run the real main on a simulated network and clock.
import tasks
import server/scenarios { checkpoint, send_sigterm, wait, write_bytes }
import ./canvas { Canvas, Frame, frames_in, messages_in, photo, plain_messages }
import ./geometry { Rect }
import ./wire { Message }
import /test/samples { button_press, key_press, key_release, move_to, numbered_clicks }

with scenarios

pub const office_token = "ann-office-0123456789"
pub const home_token = "ann-home-0123456789"
pub const other_office_token = "bob-office-0123456789"
pub const other_home_token = "bob-home-0123456789"

pub fn with_server(scenario: fn()) {
  scenarios.run(
    main,
    settings: [
      "--listen",
      "127.0.0.1:8090",
      "WORKSTATION_TOKENS=ann:{office_token},bob:{other_office_token}",
      "VIEWER_TOKENS=ann:{home_token},bob:{other_home_token}",
    ],
    scenario,
  )
}

// Sends messages on the named connection, which stays open, and returns the frames that arrive.
pub fn exchange(connection: Str, messages: [Message]) -> List<Frame> {
  frames_in(write_bytes(connection, messages.flat_map(wire.encode), 200ms).bytes())
}

// Returns the messages that arrive, at an end that hasn't asked for compression.
pub fn send(connection: Str, messages: [Message]) -> List<Message> {
  plain_messages(exchange(connection, messages))
}

pub fn receive(connection: Str) -> List<Message> { send(connection, []) }

pub fn sign_in_both(width: Int, height: Int) {
  _ = send("office", [:workstation(0, office_token), :screen(width, height)])
  _ = send("home", [:viewer(home_token)])
}

pub fn show(edit canvas: Canvas, messages: [Message]) {
  for message in messages {
    if message is :screen(width, height) { canvas = Canvas(width, height) }
    if message is :draw(drawing) { canvas.draw(drawing) }
  }
}

pub fn targets_of(messages: [Message]) -> List<Rect> {
  messages.filter_map(message => if message is :draw(drawing) { drawing.target() } else { none })
}

// Covers the workstation's screen with a photo, and returns what it then shows.
pub fn paint_office(width: Int, height: Int) -> Canvas {
  var office = Canvas(width, height)
  drawings = [Message.draw(photo(Rect(0, 0, width, height)))]
  show(edit office, drawings)
  _ = send("office", drawings)
  office
}

// Plays a viewer that grants the least it should, and then what it receives, until no more comes.
pub fn picture_on_least_credit() -> Canvas {
  var home = Canvas(0, 0), grant = 3083
  while grant > 0 {
    received = send("home", [:credit(u32(grant))])
    show(edit home, received)
    grant = received.flat_map(wire.encode).size
  }

  home
}

pub const full_queue = 65_536

// Signs both ends in, and leaves room for just one more click.
pub fn nearly_fill_queue() {
  sign_in_both(9, 9)
  expect send("home", numbered_clicks(1, full_queue - 1)) == []
  expect receive("office") == numbered_clicks(1, 1024)
}

// The ways in which a viewer's connection can end.
pub type Ending = closes | is_replaced | misnumbers | garbles | asks_for_move | lets_go

pub fn end_home(ending: Ending) {
  match ending {
    :closes => scenarios.close("home")
    :is_replaced => _ = send("laptop", [:viewer(home_token)])
    :misnumbers => expect send("home", [key_release(0, 76)]) == [:goodbye(:bad_click)]
    :garbles => {
      expect messages_in(write_bytes("home", "\0\x01T", 200ms).bytes()) == [:goodbye(:bad_message)]
    }
    :asks_for_move => expect send("home", [:next_move]) == [:goodbye(:bad_message)]
    :lets_go => expect send("home", [:let_go(1)]) == [:goodbye(:bad_message)]
  }

  wait(10ms)
}

test "a key is let go once, however its connection ends" {
  with_server(() => {
    sign_in_both(9, 9)
    _ = send("home", [key_press(1, 76)])
    expect receive("office") == [key_press(1, 76)]
    end_home(each(Ending.all))
    expect receive("office") == [:let_go(1)]
    _ = send("tablet", [:viewer(home_token)])
    expect receive("office") == []
  })
}

test "a let-go is sent again in its place, until a later number is confirmed" {
  with_server(() => {
    sign_in_both(9, 9)
    _ = send("home", [key_press(1, 76), button_press(2)])
    expect receive("office") == [key_press(1, 76), button_press(2)]
    _ = send("laptop", [:viewer(home_token), key_press(3, 4)])
    expect receive("office") == [:let_go(2), key_press(3, 4)]
    _ = send("laptop", [:credit(0)])
    expect send("second office", [:workstation(2, office_token)])
      == [:welcome(3), :let_go(2), key_press(3, 4)]
    _ = send("laptop", [:credit(0)])
    expect send("third office", [:workstation(3, office_token)]) == [:welcome(3), :hold(4)]
  })
}

test "only a key that's down on the connection that ends causes a let-go, and a button never does" {
  with_server(() => {
    typed: List<Message> = [key_press(2, 4), key_press(3, 5), key_release(4, 4)]
    sign_in_both(9, 9)
    _ = send("home", [button_press(1)])
    scenarios.close("home")
    expect receive("office") == [button_press(1)]
    scenarios.close("office")
    _ = send("laptop", [Message.viewer(home_token)] + typed)
    scenarios.close("laptop")
    _ = send("tablet", [:viewer(home_token), key_release(5, 5)])
    scenarios.close("tablet")
    expect send("office", [:workstation(1, office_token)])
      == [Message.welcome(5)] + typed + [Message.let_go(4), key_release(5, 5)]
  })
}

test "let-gos don't count toward the 1,024, and wait behind a click that does" {
  with_server(() => {
    sign_in_both(9, 9)
    _ = send("home", [key_press(1, 4)])
    _ = send(
      "laptop",
      [Message.viewer(home_token)] + numbered_clicks(2, 1023) + [key_press(1024, 4)],
    )
    _ = send("tablet", [:viewer(home_token), key_press(1025, 4)])
    scenarios.close("tablet")
    expect receive("office")
      == [key_press(1, 4), Message.let_go(1)]
        + numbered_clicks(2, 1023)
        + [key_press(1024, 4), Message.let_go(1024)]
    expect send("office", [:handled(1)]) == [key_press(1025, 4), :let_go(1025)]
  })
}

test "a Shift-click stays one when the workstation has reconnected" {
  with_server(() => {
    sign_in_both(9, 9)
    _ = send("home", [key_press(1, 16), key_press(2, 9), key_press(3, 7), key_release(4, 7)])
    _ = send("office", [:handled(4)])
    scenarios.close("office")
    _ = send("home", [button_press(5)])
    expect send("office", [:workstation(4, office_token)])
      == [:welcome(5), :hold(9), :hold(16), button_press(5)]
  })
}

test "a key is held again if the sign-in confirms its press, and not its release" {
  with_server(() => {
    typed = [key_press(1, 16), button_press(2), key_release(3, 16)]
    sign_in_both(9, 9)
    _ = send("home", typed)
    expect receive("office") == typed
    expect send("second office", [:workstation(1, office_token)])
      == [Message.welcome(3), :hold(16)] + typed[1..]
    expect send("third office", [:workstation(3, office_token)]) == [:welcome(3)]
  })
}

test "a key isn't held again once the number of its let-go is confirmed" {
  with_server(() => {
    sign_in_both(9, 9)
    _ = send("home", [key_press(1, 16), button_press(2)])
    scenarios.close("home")
    expect receive("office") == [key_press(1, 16), button_press(2), :let_go(2)]
    expect send("second office", [:workstation(1, office_token)])
      == [:welcome(2), :hold(16), button_press(2), :let_go(2)]
    expect send("third office", [:workstation(2, office_token)]) == [:welcome(2), :let_go(2)]
  })
}

test "keys that are held again count toward no limit, and a restart forgets them" {
  with_server(() => {
    sign_in_both(9, 9)
    _ = send("home", [key_press(1, 16), button_press(2)] + numbered_clicks(3, 1100))
    expect send("second office", [:workstation(2, office_token)])
      == [Message.welcome(1100), :hold(16)] + numbered_clicks(3, 1026)
    scenarios.kill()
    scenarios.start([])
    expect send("third office", [:workstation(2, office_token)]) == [:welcome(2)]
  })
}

test "a workstation that reconnects during typing ends up holding what the viewer does" {
  with_server(() => {
    sign_in_both(9, 9)
    _ = send("home", [key_press(1, 16), key_press(2, 9)])
    typed: List<Message> = [key_release(3, 9), button_press(4)]
    (early, _) = simulate(
      only: [],
      () => tasks.all(
        () => send("office again", [:workstation(2, office_token)]),
        () => send("home", typed),
      ),
    )

    expect (early + receive("office again"))[1..] == [Message.hold(9), :hold(16)] + typed
  })
}

// Waits for the viewer to be closed as silent, and returns how many milliseconds that took.
fn ms_until_silent() -> Int {
  since = checkpoint()
  reply = scenarios.write_bytes_until("home", "", 10s, _ => false)
  expect messages_in(reply.bytes()).last() == Message.goodbye(:silent) and reply.is_closed()
  checkpoint().at - since.at
}

test "a viewer with a key down is closed after 3 seconds of silence, and no sooner" {
  with_server(() => {
    sign_in_both(9, 9)
    _ = send("home", [key_press(1, 76)])
    expect send("office", [:handled(1)]) == [key_press(1, 76)]
    expect receive("home") == [:handled(1)]
    for _ in 0..5 {
      expect write_bytes("home", wire.encode(:credit(0)), 1s).bytes().is_empty()
    }

    expect receive("office") == []
    _ = write_bytes("home", wire.encode(:credit(0)), 0s)
    expect ms_until_silent() is 3000..=3100
    expect receive("office") == [:let_go(1)]
  })
}

test "with only a button down, a viewer may be silent for hours" {
  with_server(() => {
    sign_in_both(9, 9)
    _ = send("home", [key_press(1, 76), button_press(2), key_release(3, 76)])
    wait(2h)
    expect send("home", [:credit(100)]) == [:screen(9, 9)]
  })
}

test "neither part of a message nor a busy picture breaks a viewer's silence" {
  with_server(() => {
    sign_in_both(9, 9)
    _ = send("home", [:credit(1 << 20)])
    pause = each(1ms, 400ms)
    _ = write_bytes("home", wire.encode(key_press(1, 76)), 0s)
    since = checkpoint()
    var color = 0
    while not write_bytes("home", "z", 0s).bytes().ends_with("Xsilent") {
      expect checkpoint().at - since.at < 3100
      color += 1
      _ = write_bytes("office", wire.encode(:draw(:fill(Rect(0, 0, 9, 9), u32(color)))), 0s)
      wait(pause)
    }

    expect checkpoint().at - since.at >= 3000
  })
}

// The viewer sends a key's press and some moves, and then a frame that never ends, all in pieces.
// Returns how long after the last whole message it's closed, and its key is let go.
fn time_until_let_go(move_count: Int, piece_size: Int, pause: Duration) -> Duration {
  messages = [key_press(1, 1)] + List.filled_by(move_count, x => move_to(x, 0))
  whole = messages.flat_map(wire.encode)
  bytes = whole + List.filled(piece_size * 5000 / pause.ms(), u8(0xff))
  var whole_at = Clock.monotonic(), now = whole_at
  for done, piece in bytes.chunks(piece_size).list() {
    now = Clock.monotonic()
    if done * piece_size < whole.size { whole_at = now }
    if write_bytes("home", piece, 0s).bytes().ends_with("Xsilent") { break }
    wait(pause)
  }

  expect receive("office") == [key_press(1, 1), :let_go(1)]
  now - whole_at
}

test "a frame that trickles in and never ends doesn't keep a key down" {
  with_server(() => {
    sign_in_both(9, 9)
    expect 3s <= time_until_let_go(0, 1, each(8ms, 2ms)) <= 3.1s
  })
}

type Millis = Int where 3 <= it <= 30
type Few = Int where 1 <= it <= 9

test "a key is let go 3 seconds after the last whole message, however the bytes arrive" (
  move_count: Few,
  piece_size: Few,
  pause_ms: Millis,
) {
  set_time_limit(120s)
  with_server(() => {
    sign_in_both(9, 9)
    expect 3s <= time_until_let_go(move_count, piece_size, Duration.from_ms(pause_ms)) <= 3.1s
  })
}

test "silence doesn't count while the queue is full, and keys fill it as clicks do" {
  with_server(() => {
    nearly_fill_queue()
    _ = send("home", [key_press(full_queue, 76)])
    if each(false, true) { expect send("home", [:credit(100)]) == [] }
    wait(10.5s)
    expect receive("home") == []
    _ = write_bytes("office", wire.encode(:handled(1)), 0s)
    expect ms_until_silent() is 3000..=3100
  })
}

// The viewer presses a key and stops reading, and the workstation paints more than the network
// holds. Returns what the workstation then shows.
fn hold_key_on_full_network(number: Size) -> Canvas {
  var office = Canvas(0, 0)
  drawings = [Message.screen(128, 384)]
    + List.filled_by(3, i => Message.draw(photo(Rect(0, 128 * i, 128, 128), i)))
  show(edit office, drawings)
  _ = write_bytes(
    "home",
    [Message.credit(1 << 20), key_press(number, 76)].flat_map(wire.encode),
    0s,
  )
  _ = write_bytes("office", drawings.flat_map(wire.encode), 0s)
  _ = receive("office")
  office
}

test "a key is let go on time while the picture has filled a dead line" {
  with_server(() => {
    sign_in_both(0, 0)
    since = checkpoint()
    _ = hold_key_on_full_network(1)
    wait(Duration.from_ms(since.at + 2990 - checkpoint().at))
    expect write_bytes("office", "", 0s).bytes().is_empty()
    wait(100ms)
    expect messages_in(write_bytes("office", "", 0s).bytes()) == [:let_go(1)]

    // If the line comes back, the goodbye follows whole frames.
    expect receive("home").last() == Message.goodbye(:silent)
  })
}

// A scene can't write without reading, so test/run.stet has the viewer that only talks.
test "a slow viewer that holds a key gets its whole picture" {
  with_server(() => {
    var home = Canvas(0, 0), received = List<u8>()
    sign_in_both(0, 0)
    office = hold_key_on_full_network(1)
    for _ in 0..5 {
      wait(2s)
      received.extend(write_bytes("home", wire.encode(:credit(0)), 0s).bytes())
    }

    show(edit home, messages_in(received))
    expect home == office
    expect receive("office") == []
  })
}

test "silence doesn't count while the queue and the network are both full" {
  with_server(() => {
    nearly_fill_queue()
    _ = hold_key_on_full_network(full_queue)
    wait(10s)
    _ = send("office", [:handled(1)])
    wait(2s)
    expect receive("home").all(message => message is not :goodbye(_))
  })
}

test "a shutdown ends a viewer that holds a key on a full network" {
  with_server(() => {
    number = each(1, full_queue)
    if number == 1 { sign_in_both(0, 0) } else { nearly_fill_queue() }
    _ = hold_key_on_full_network(number)
    since = checkpoint()
    send_sigterm()
    expect since.exit_codes() == [0]
  })
}

test "viewers that race to hold a key have it pressed once, and let go once" {
  with_server(() => {
    sign_in_both(9, 9)
    messages = [Message.viewer(home_token), key_press(1, 76)]
    _ = simulate(only: [], () => tasks.map_index(3, i => send("viewer {i}", messages)))
    wait(4s)
    expect receive("office") == [key_press(1, 76), :let_go(1)]
  })
}
