// The workstation gets the pointer's latest position when it asks, in its place among the clicks.
import tasks
import server/scenarios
import /src/geometry { Point }
import /src/main {
  Ending, end_home, home_token, office_token, receive, send, sign_in_both, with_server,
}
import /test/samples { button_press, move_to, numbered_clicks }

with scenarios

test "the workstation gets just the latest position, and only when it has asked" {
  with_server(() => {
    sign_in_both(9, 9)
    _ = send("home", List.filled_by(1000, i => move_to(i + 1, 50)))
    expect receive("office") == []
    expect send("office", [:next_move]) == [move_to(1000, 50)]
    expect send("office", [:next_move, :next_move, :next_move]) == []
    _ = send("home", [move_to(1000, 50)])
    expect receive("office") == []
    _ = send("home", [move_to(65_535, 7)])
    expect receive("office") == [move_to(65_535, 7)]
    _ = send("home", [move_to(8, 8)])
    expect receive("office") == []
    expect send("office", [:next_move]) == [move_to(8, 8)]
  })
}

test "no move is sent before the viewer gives a position, or if a click has carried it" {
  with_server(() => {
    click = button_press(1, Point { x: 9, y: 9 })
    sign_in_both(9, 9)
    expect send("office", [:next_move]) == []
    _ = send("home", [move_to(5, 5)])
    expect receive("office") == [move_to(5, 5)]
    _ = send("home", [move_to(6, 6), click])
    expect receive("office") == [click]
    expect send("office", [:next_move]) == []
    _ = send("home", [move_to(5, 5)])
    expect receive("office") == [move_to(5, 5)]
  })
}

test "a move waits behind a click that can't be sent yet" {
  with_server(() => {
    sign_in_both(9, 9)
    _ = send("office", [:next_move])
    _ = send("home", numbered_clicks(1, 1025) + [move_to(300, 200)])
    expect receive("office") == numbered_clicks(1, 1024)
    expect send("office", [:handled(1)]) == numbered_clicks(1025, 1025) + [move_to(300, 200)]
  })
}

test "a new workstation connection hasn't asked for a move, and hasn't been sent one" {
  with_server(() => {
    sign_in_both(9, 9)
    _ = send("home", [move_to(0, 0)])
    expect send("office", [:next_move]) == [move_to(0, 0)]
    expect send("office", [:next_move]) == []
    expect send("office again", [:workstation(0, office_token)]) == [:welcome(0)]
    expect send("office again", [:next_move]) == [move_to(0, 0)]
  })
}

test "a viewer's position ends with its connection" {
  with_server(() => {
    sign_in_both(9, 9)
    _ = send("home", [move_to(5, 5)])
    end_home(each(Ending.all))
    expect send("office", [:next_move]) == []
    _ = send("tablet", [:viewer(home_token), move_to(5, 5)])
    expect receive("office") == [move_to(5, 5)]
  })
}

test "a workstation that keeps asking during a drag gets it in order, up to its last position" {
  with_server(() => {
    drag = List.filled_by(12, x => {
      if x % 3 == 0 { button_press(x / 3 + 1, Point { x, y: 0 }) } else { move_to(x, 0) }
    })

    sign_in_both(9, 9)
    (early, _) = simulate(
      only: [],
      () => tasks.all(
        () => drag[..6].flat_map(_ => send("office", [:next_move])),
        () => for pair in drag.chunks(2) { _ = send("home", pair) },
      ),
    )

    heard = early + send("office", [:next_move])
    expect heard == drag.filter(message => message is :click(_) or heard.has(message))
    expect heard.last() == drag.last()
  })
}
