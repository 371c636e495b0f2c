// A viewer with a key down is closed after 3 seconds without a whole message, and no sooner.
import server/scenarios { checkpoint, send_sigterm, wait, write_bytes }
import /src/canvas { Canvas, messages_in, photo }
import /src/geometry { Rect }
import /src/main { full_queue, nearly_fill_queue, receive, send, show, sign_in_both, with_server }
import /src/wire { Message }
import /test/samples { button_press, key_press, key_release, move_to }

with scenarios

// Waits for the viewer to be closed as silent, and returns how many milliseconds that took.
fn ms_until_silent() -> Int {
  since = checkpoint()
  reply = scenarios.write_bytes_until("home", "", 10s, _ => false)
  expect messages_in(reply.bytes()).last() == Message.goodbye(:silent) and reply.is_closed()
  checkpoint().at - since.at
}

// The viewer sends a key's press and some moves, and then a frame that never ends, all in pieces.
// Returns how long after the last whole message it's closed, and its key is let go.
fn time_until_let_go(move_count: Int, piece_size: Int, pause: Duration) -> Duration {
  messages = [key_press(1, 1)] + List.filled_by(move_count, x => move_to(x, 0))
  whole = messages.flat_map(wire.encode)
  bytes = whole + List.filled(piece_size * 5000 / pause.ms(), u8(0xff))
  var whole_at = Clock.monotonic(), now = whole_at
  for done, piece in bytes.chunks(piece_size).list() {
    now = Clock.monotonic()
    if done * piece_size < whole.size { whole_at = now }
    if write_bytes("home", piece, 0s).bytes().ends_with("Xsilent") { break }
    wait(pause)
  }

  expect receive("office") == [key_press(1, 1), :let_go(1)]
  now - whole_at
}

// The viewer presses a key and stops reading, and the workstation paints more than the network
// holds. Returns what the workstation then shows.
fn hold_key_on_full_network(number: Size) -> Canvas {
  var office = Canvas(0, 0)
  drawings = [Message.screen(128, 384)]
    + List.filled_by(3, i => Message.draw(photo(Rect(0, 128 * i, 128, 128), i)))
  show(edit office, drawings)
  _ = write_bytes(
    "home",
    [Message.credit(1 << 20), key_press(number, 76)].flat_map(wire.encode),
    0s,
  )
  _ = write_bytes("office", drawings.flat_map(wire.encode), 0s)
  _ = receive("office")
  office
}

type Millis = Int where 3 <= it <= 30
type Few = Int where 1 <= it <= 9

test "a viewer with a key down is closed after 3 seconds of silence, and no sooner" {
  with_server(() => {
    sign_in_both(9, 9)
    _ = send("home", [key_press(1, 76)])
    expect send("office", [:handled(1)]) == [key_press(1, 76)]
    expect receive("home") == [:handled(1)]
    for _ in 0..5 {
      expect write_bytes("home", wire.encode(:credit(0)), 1s).bytes().is_empty()
    }

    expect receive("office") == []
    _ = write_bytes("home", wire.encode(:credit(0)), 0s)
    expect ms_until_silent() is 3000..=3100
    expect receive("office") == [:let_go(1)]
  })
}

test "with only a button down, a viewer may be silent for hours" {
  with_server(() => {
    sign_in_both(9, 9)
    _ = send("home", [key_press(1, 76), button_press(2), key_release(3, 76)])
    wait(2h)
    expect send("home", [:credit(100)]) == [:screen(9, 9)]
  })
}

test "neither part of a message nor a busy picture breaks a viewer's silence" {
  with_server(() => {
    sign_in_both(9, 9)
    _ = send("home", [:credit(1 << 20)])
    pause = each(1ms, 400ms)
    _ = write_bytes("home", wire.encode(key_press(1, 76)), 0s)
    since = checkpoint()
    var color = 0
    while not write_bytes("home", "z", 0s).bytes().ends_with("Xsilent") {
      expect checkpoint().at - since.at < 3100
      color += 1
      _ = write_bytes("office", wire.encode(:draw(:fill(Rect(0, 0, 9, 9), u32(color)))), 0s)
      wait(pause)
    }

    expect checkpoint().at - since.at >= 3000
  })
}

test "a frame that trickles in and never ends doesn't keep a key down" {
  with_server(() => {
    sign_in_both(9, 9)
    expect 3s <= time_until_let_go(0, 1, each(8ms, 2ms)) <= 3.1s
  })
}

test "a key is let go 3 seconds after the last whole message, however the bytes arrive" (
  move_count: Few,
  piece_size: Few,
  pause_ms: Millis,
) {
  set_time_limit(120s)
  with_server(() => {
    sign_in_both(9, 9)
    expect 3s <= time_until_let_go(move_count, piece_size, Duration.from_ms(pause_ms)) <= 3.1s
  })
}

test "silence doesn't count while the queue is full, and keys fill it as clicks do" {
  with_server(() => {
    nearly_fill_queue()
    _ = send("home", [key_press(full_queue, 76)])
    if each(false, true) { expect send("home", [:credit(100)]) == [] }
    wait(10.5s)
    expect receive("home") == []
    _ = write_bytes("office", wire.encode(:handled(1)), 0s)
    expect ms_until_silent() is 3000..=3100
  })
}

test "a key is let go on time while the picture has filled a dead line" {
  with_server(() => {
    sign_in_both(0, 0)
    since = checkpoint()
    _ = hold_key_on_full_network(1)
    wait(Duration.from_ms(since.at + 2990 - checkpoint().at))
    expect write_bytes("office", "", 0s).bytes().is_empty()
    wait(100ms)
    expect messages_in(write_bytes("office", "", 0s).bytes()) == [:let_go(1)]

    // If the line comes back, the goodbye follows whole frames.
    expect receive("home").last() == Message.goodbye(:silent)
  })
}

// A scene can't write without reading, so test/run.stet has the viewer that only talks.
test "a slow viewer that holds a key gets its whole picture" {
  with_server(() => {
    var home = Canvas(0, 0), received = List<u8>()
    sign_in_both(0, 0)
    office = hold_key_on_full_network(1)
    for _ in 0..5 {
      wait(2s)
      received.extend(write_bytes("home", wire.encode(:credit(0)), 0s).bytes())
    }

    show(edit home, messages_in(received))
    expect home == office
    expect receive("office") == []
  })
}

test "silence doesn't count while the queue and the network are both full" {
  with_server(() => {
    nearly_fill_queue()
    _ = hold_key_on_full_network(full_queue)
    wait(10s)
    _ = send("office", [:handled(1)])
    wait(2s)
    expect receive("home").all(message => message is not :goodbye(_))
  })
}

test "a shutdown ends a viewer that holds a key on a full network" {
  with_server(() => {
    number = each(1, full_queue)
    if number == 1 { sign_in_both(0, 0) } else { nearly_fill_queue() }
    _ = hold_key_on_full_network(number)
    since = checkpoint()
    send_sigterm()
    expect since.exit_codes() == [0]
  })
}
