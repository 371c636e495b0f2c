// Keys are let go when the viewer leaves, and held again when the workstation reconnects.
import tasks
import server/scenarios { wait }
import /src/main {
  Ending, end_home, home_token, office_token, receive, send, sign_in_both, with_server,
}
import /src/wire { Message }
import /test/samples { button_press, key_press, key_release, move_to, numbered_clicks }

with scenarios

test "a key is let go once, however its connection ends" {
  with_server(() => {
    sign_in_both(9, 9)
    _ = send("home", [key_press(1, 76)])
    expect receive("office") == [key_press(1, 76)]
    end_home(each(Ending.all))
    expect receive("office") == [:let_go(1)]
    _ = send("tablet", [:viewer(home_token)])
    expect receive("office") == []
  })
}

test "a let-go is sent again in its place, until a later number is confirmed" {
  with_server(() => {
    sign_in_both(9, 9)
    _ = send("home", [key_press(1, 76), button_press(2)])
    expect receive("office") == [key_press(1, 76), button_press(2)]
    _ = send("laptop", [:viewer(home_token), key_press(3, 4)])
    expect receive("office") == [:let_go(2), key_press(3, 4)]
    _ = send("laptop", [:credit(0)])
    expect send("second office", [:workstation(2, office_token)])
      == [:welcome(3), :let_go(2), key_press(3, 4)]
    _ = send("laptop", [:credit(0)])
    expect send("third office", [:workstation(3, office_token)]) == [:welcome(3), :hold(4)]
  })
}

test "only a key that's down on the connection that ends causes a let-go, and a button never does" {
  with_server(() => {
    typed: List<Message> = [key_press(2, 4), key_press(3, 5), key_release(4, 4)]
    sign_in_both(9, 9)
    _ = send("home", [button_press(1)])
    scenarios.close("home")
    expect receive("office") == [button_press(1)]
    scenarios.close("office")
    _ = send("laptop", [Message.viewer(home_token)] + typed)
    scenarios.close("laptop")
    _ = send("tablet", [:viewer(home_token), key_release(5, 5)])
    scenarios.close("tablet")
    expect send("office", [:workstation(1, office_token)])
      == [Message.welcome(5)] + typed + [Message.let_go(4), key_release(5, 5)]
  })
}

test "let-gos don't count toward the 1,024, and wait behind a click that does" {
  with_server(() => {
    sign_in_both(9, 9)
    _ = send("home", [key_press(1, 4)])
    _ = send(
      "laptop",
      [Message.viewer(home_token)] + numbered_clicks(2, 1023) + [key_press(1024, 4)],
    )
    _ = send("tablet", [:viewer(home_token), key_press(1025, 4)])
    scenarios.close("tablet")
    expect receive("office")
      == [key_press(1, 4), Message.let_go(1)]
        + numbered_clicks(2, 1023)
        + [key_press(1024, 4), Message.let_go(1024)]
    expect send("office", [:handled(1)]) == [key_press(1025, 4), :let_go(1025)]
  })
}

test "viewers that race to hold a key have it pressed once, and let go once" {
  with_server(() => {
    sign_in_both(9, 9)
    messages = [Message.viewer(home_token), key_press(1, 76)]
    _ = simulate(only: [], () => tasks.map_index(3, i => send("viewer {i}", messages)))
    wait(4s)
    expect receive("office") == [key_press(1, 76), :let_go(1)]
  })
}

test "a Shift-click stays one when the workstation has reconnected" {
  with_server(() => {
    sign_in_both(9, 9)
    _ = send("home", [key_press(1, 16), key_press(2, 9), key_press(3, 7), key_release(4, 7)])
    _ = send("office", [:handled(4)])
    scenarios.close("office")
    _ = send("home", [button_press(5)])
    expect send("office", [:workstation(4, office_token)])
      == [:welcome(5), :hold(9), :hold(16), button_press(5)]
  })
}

test "a key is held again if the sign-in confirms its press, and not its release" {
  with_server(() => {
    typed = [key_press(1, 16), button_press(2), key_release(3, 16)]
    sign_in_both(9, 9)
    _ = send("home", typed)
    expect receive("office") == typed
    expect send("second office", [:workstation(1, office_token)])
      == [Message.welcome(3), :hold(16)] + typed[1..]
    expect send("third office", [:workstation(3, office_token)]) == [:welcome(3)]
  })
}

test "a workstation with no record is told to hold a confirmed key, and can still ask for a move" {
  with_server(() => {
    sign_in_both(9, 9)
    _ = send("home", [key_press(1, 16)])
    expect send("office", [:handled(1)]) == [key_press(1, 16)]
    expect send("office again", [:workstation(0, office_token)]) == [:welcome(1), :hold(16)]
    expect send("office again", [:next_move]) == [move_to(10, 10)]
  })
}

test "each key is held again once, from the lowest to the highest, however often it was pressed" {
  with_server(() => {
    keys: List<u16> = [65_535, 256, 256, 0, 7, 7]
    typed = List.filled_by(6, at => key_press(at + 1, keys[at])) + [key_release(7, 7)]
    sign_in_both(9, 9)
    _ = send("home", typed)
    expect receive("office") == typed
    expect send("office again", [:workstation(7, office_token)])
      == [:welcome(7), :hold(0), :hold(256), :hold(65_535)]
  })
}

test "a key isn't held again once the number of its let-go is confirmed" {
  with_server(() => {
    sign_in_both(9, 9)
    _ = send("home", [key_press(1, 16), button_press(2)])
    scenarios.close("home")
    expect receive("office") == [key_press(1, 16), button_press(2), :let_go(2)]
    expect send("second office", [:workstation(1, office_token)])
      == [:welcome(2), :hold(16), button_press(2), :let_go(2)]
    expect send("third office", [:workstation(2, office_token)]) == [:welcome(2), :let_go(2)]
  })
}

test "keys that are held again count toward no limit, and a restart forgets them" {
  with_server(() => {
    sign_in_both(9, 9)
    _ = send("home", [key_press(1, 16), button_press(2)] + numbered_clicks(3, 1100))
    expect send("second office", [:workstation(2, office_token)])
      == [Message.welcome(1100), :hold(16)] + numbered_clicks(3, 1026)
    scenarios.kill()
    scenarios.start([])
    expect send("third office", [:workstation(2, office_token)]) == [:welcome(2)]
  })
}

test "a workstation that reconnects during typing ends up holding what the viewer does" {
  with_server(() => {
    sign_in_both(9, 9)
    _ = send("home", [key_press(1, 16), key_press(2, 9)])
    typed: List<Message> = [key_release(3, 9), button_press(4)]
    (early, _) = simulate(
      only: [],
      () => tasks.all(
        () => send("office again", [:workstation(2, office_token)]),
        () => send("home", typed),
      ),
    )

    expect (early + receive("office again"))[1..] == [Message.hold(9), :hold(16)] + typed
  })
}
