// Clicks and keys reach the workstation once each and in order, even behind a full queue.
import tasks
import server/scenarios { checkpoint, send_sigterm, wait, write_bytes }
import /src/canvas { messages_in, photo }
import /src/geometry { Rect }
import /src/main {
  full_queue, home_token, nearly_fill_queue, office_token, receive, send, sign_in_both, targets_of,
  with_server,
}
import /src/wire { Message }
import /test/samples { button_press, key_press, key_release, numbered_clicks }

with scenarios

// Plays a workstation that has been sent the clicks up to `seen`, and returns all the rest.
fn confirm_and_receive(seen: Size) -> List<Message> {
  var rest = List<Message>()
  loop {
    received = send("office", [:handled(seen + rest.size)])
    if received.is_empty() { return rest }
    rest.append(received)
  }
}

test "clicks and their confirmations need no credit, and a click moves the pointer" {
  with_server(() => {
    sign_in_both(96, 32)
    _ = send("office", [:draw(photo(Rect(0, 0, 96, 32)))])
    expect send("home", numbered_clicks(1, 3)) == []
    expect receive("office") == numbered_clicks(1, 3)
    _ = send("office", [:handled(2)])
    expect receive("home") == [:handled(2)]
    expect targets_of(send("home", [:credit(4000)])) == [Rect(64, 0, 32, 32)]
  })
}

test "keys and clicks share one sequence, which is resumed and confirmed as one" {
  with_server(() => {
    sign_in_both(9, 9)
    typed = [
      key_press(1, 225),
      button_press(2),
      key_press(3, 4),
      key_press(4, 4),
      key_release(5, 4),
      key_release(6, 225),
    ]
    expect send("home", typed) == []
    expect receive("office") == typed
    expect send("office again", [:workstation(2, office_token)])
      == [Message.welcome(6), :hold(225)] + typed[2..]
    expect receive("home") == [:handled(2)]
    expect send("office again", [:handled(6)]) == []
    expect receive("home") == [:handled(6)]
    scenarios.close("home")
    expect receive("office again") == []
    expect send("laptop", [:viewer(home_token)]) == [:welcome(6), :handled(6)]
    expect send("laptop", [key_press(8, 4)]) == [:goodbye(:bad_click)]
    expect receive("office again") == []
  })
}

test "a drag that ends beyond the widest screen still delivers its release" {
  with_server(() => {
    sign_in_both(8192, 1)
    release = "\0\x0fK\0\0\0\0\0\0\0\x01\x20\x01\0\0\x01\0"  // at 8193, 0
    expect messages_in(write_bytes("home", release, 200ms).bytes()) == []
    expect receive("office").flat_map(wire.encode) == release.bytes
  })
}

test "a click that arrives in pieces is passed on once it's whole" {
  with_server(() => {
    sign_in_both(9, 9)
    frame = wire.encode(numbered_clicks(1, 1)[0])
    for piece in frame.chunks(each(1, 6)) {
      expect receive("office") == []
      _ = write_bytes("home", piece, 10ms)
    }

    expect receive("office") == numbered_clicks(1, 1)
  })
}

test "clicks outlast both connections, and none is repeated" {
  with_server(() => {
    sign_in_both(9, 9)
    _ = send("home", numbered_clicks(1, 3))
    scenarios.close("office")
    _ = send("home", numbered_clicks(4, 5))
    scenarios.close("home")
    expect send("office", [:workstation(1, office_token)])
      == [Message.welcome(5)] + numbered_clicks(2, 5)
    expect send("home", [:viewer(home_token)]) == [:welcome(5), :handled(1)]
  })
}

test "after the relay is killed, the viewer is told which clicks to send again" {
  with_server(() => {
    sign_in_both(9, 9)
    _ = send("home", numbered_clicks(1, 3))
    scenarios.kill()
    scenarios.start([])
    _ = send("office again", [:workstation(2, office_token)])
    expect send("home again", [:viewer(home_token)]) == [:welcome(2), :handled(2)]
    _ = send("home again", numbered_clicks(3, 3))
    expect receive("office again") == numbered_clicks(3, 3)
  })
}

test "if the relay and the workstation both start afresh, clicks are numbered from 1 again" {
  with_server(() => {
    sign_in_both(9, 9)
    _ = send("home", numbered_clicks(1, 3))
    _ = send("office", [:handled(2)])
    scenarios.kill()
    scenarios.start([])
    _ = send("office again", [:workstation(0, office_token)])
    expect send("stubborn", [Message.viewer(home_token)] + numbered_clicks(3, 3))
      == [:welcome(0), :goodbye(:bad_click)]
    expect send("home again", [Message.viewer(home_token)] + numbered_clicks(1, 1)) == [:welcome(0)]
    expect receive("office again") == numbered_clicks(1, 1)
  })
}

test "a wrong click number ends the connection, and the clicks before it are kept" {
  with_server(() => {
    sign_in_both(9, 9)
    expect send("home", numbered_clicks(1, 2) + numbered_clicks(4, 4)) == [:goodbye(:bad_click)]
    expect send("ahead", [:workstation(3, office_token)]) == [:goodbye(:bad_click)]
    expect receive("office") == numbered_clicks(1, 2)
    expect send("office", [:handled(3)]) == [:goodbye(:bad_click)]
  })
}

test "a new screen, a drawing, a refused message and a new viewer leave the clicks waiting" {
  with_server(() => {
    sign_in_both(9, 9)
    _ = send("home", numbered_clicks(1, 3))
    _ = send("office", [:screen(5, 5), :draw(:fill(Rect(0, 0, 5, 5), 7))])
    expect send("office", [:draw(:fill(Rect(0, 0, 9, 9), 7))]) == [:goodbye(:off_screen)]
    expect messages_in(write_bytes("home", "\0\x01K", 1s).bytes()) == [:goodbye(:bad_message)]
    expect send("laptop", [:viewer(home_token)]) == [:welcome(3)]
    expect send("office again", [:workstation(0, office_token)])
      == [Message.welcome(3)] + numbered_clicks(1, 3)
  })
}

test "viewers that race to send the same clicks have them delivered once" {
  with_server(() => {
    sign_in_both(9, 9)
    messages = [Message.viewer(home_token)] + numbered_clicks(1, 3)
    _ = simulate(only: [], () => tasks.map_index(3, i => send("viewer {i}", messages)))
    expect receive("office") == numbered_clicks(1, 3)
  })
}

test "more clicks than a workstation is sent at once are delayed, and not dropped" {
  with_server(() => {
    sign_in_both(9, 9)
    _ = send("home", numbered_clicks(1, 1500))
    expect receive("office") == numbered_clicks(1, 1024)
    wait(5m)
    expect send("office", [:handled(1024)]) == numbered_clicks(1025, 1500)
    expect receive("home") == [:handled(1024)]
  })
}

test "more clicks than the relay holds are delayed, and not dropped, even if the viewer leaves" {
  with_server(() => {
    nearly_fill_queue()
    _ = send("home", numbered_clicks(full_queue, full_queue + 100))
    if each(false, true) { scenarios.close("home") }
    wait(5m)
    expect confirm_and_receive(1024) == numbered_clicks(1025, full_queue + 100)
  })
}

test "a viewer whose clicks wait for room still gets confirmations, and what it had granted" {
  with_server(() => {
    fill = Message.draw(:fill(Rect(1, 1, 5, 5), 7))
    nearly_fill_queue()
    expect send("home", [Message.credit(100)] + numbered_clicks(full_queue, full_queue + 5))
      == [:screen(9, 9)]
    expect send("office", [:handled(1), fill]) == numbered_clicks(1025, 1025)
    expect receive("home") == [:handled(1), fill]
  })
}

test "a viewer that's replaced while its clicks wait for room doesn't get them in" {
  with_server(() => {
    nearly_fill_queue()
    _ = send("home", numbered_clicks(full_queue, full_queue + 6))
    expect send("laptop", [:viewer(home_token)]) == [:welcome(full_queue)]
    expect receive("home") == [:goodbye(:replaced)]
    expect confirm_and_receive(1024) == numbered_clicks(1025, full_queue)
  })
}

test "a shutdown says goodbye to a viewer whose clicks wait for room" {
  with_server(() => {
    nearly_fill_queue()
    _ = send("home", numbered_clicks(full_queue, full_queue + 1))
    since = checkpoint()
    send_sigterm()
    expect since.exit_codes() == [0]
    expect receive("home") == [:goodbye(:try_later)]
  })
}
