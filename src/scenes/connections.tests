// Connections that are replaced, broken or shut down, and the messages that end one.
import random
import server/scenarios { checkpoint, send_sigterm, wait, write_bytes }
import /src/canvas { Canvas, photo }
import /src/geometry { Rect }
import /src/main { home_token, office_token, receive, send, show, sign_in_both, with_server }
import /src/wire { Message }
import /test/samples { key_press, move_to, numbered_clicks }

with scenarios

type Event = draw | new_screen | click | confirm | office_drops | home_drops | relay_restarts
type Events = List<Event> where it.size <= 12

// Both ends of a desk, as PROTOCOL.md says that they should behave.
type Pair {
  office: Canvas,
  home: Canvas,
  made: Size = 0,               // how many clicks the viewer has made
  confirmed: Size = 0,          // and how many of them it has been told are handled
  handled: List<Message> = [],  // by the workstation
}

fn Pair.office_says(edit self, messages: [Message]) {
  show(edit @office, messages)
  @handled.append(send("office", messages).filter(message => message is not :welcome(_)))
}

fn Pair.home_says(edit self, messages: [Message]) {
  received = send("home", messages)
  show(edit @home, received)
  for message in received {
    if message is :handled(number) { @confirmed = number }
    if message is :welcome(last_click) { @home_says(numbered_clicks(last_click + 1, @made)) }
  }
}

fn Pair.connect_office(edit self) {
  scenarios.close("office")
  @office_says([
    :workstation(@handled.size, office_token),
    :screen(40, 8),
    :draw(photo(Rect(0, 0, 40, 8), @made)),
  ])
}

fn Pair.connect_home(edit self) {
  scenarios.close("home")
  @home = Canvas(0, 0)
  @home_says([:viewer(home_token), :credit(1 << 20)])
}

test "a connection may be silent for long, but gives way to a newer one" {
  with_server(() => {
    _ = send("office", [:workstation(0, office_token)])
    wait(20m)
    expect send("office again", [:workstation(0, office_token)]) == [:welcome(0)]
    expect receive("office") == [:goodbye(:replaced)]
  })
}

test "a shutdown says goodbye to an idle client, and doesn't wait for it" {
  with_server(() => {
    _ = send("office", [:workstation(0, office_token)])
    since = checkpoint()
    send_sigterm()
    expect since.exit_codes() == [0]
    elapsed_ms = checkpoint().at - since.at
    expect elapsed_ms < 1000
    expect receive("office") == [:goodbye(:try_later)]
  })
}

test "what a client sends just before it leaves still counts" {
  with_server(() => {
    fill = Message.draw(:fill(Rect(1, 1, 5, 5), 7))
    sign_in_both(9, 9)
    _ = write_bytes("office", wire.encode(fill), 0s)
    scenarios.close("office")
    expect send("home", [:credit(100)]) == [:screen(9, 9), fill]

    _ = write_bytes("home", numbered_clicks(1, 1100).flat_map(wire.encode), 0s)
    scenarios.close("home")
    wait(10s)
    expect send("office", [:workstation(0, office_token)])[1..] == numbered_clicks(1, 1024)
    expect send("office", [:handled(1024)]) == numbered_clicks(1025, 1100)
  })
}

test "after any event, each end is brought up to date without having to ask" (
  events: Events,
  seed: u32,
) {
  with_server(() => {
    var pair = Pair { office: Canvas(0, 0), home: Canvas(0, 0) }, rng = random.new(seed)
    sign_in_both(0, 0)
    pair.connect_office()
    pair.connect_home()
    for event in events {
      // A click is on its way whenever a connection breaks.
      if event is :click | :office_drops | :home_drops | :relay_restarts {
        pair.made += 1
        pair.home_says(numbered_clicks(pair.made, pair.made))
      }

      match event {
        :draw => pair.office_says([:draw(pair.office.random_drawing(edit rng))])
        :new_screen => pair.office_says([:screen(rng.below(50), rng.below(10))])
        :click => {}
        :confirm => pair.office_says([:handled(pair.handled.size)])
        :office_drops => pair.connect_office()
        :home_drops => pair.connect_home()
        :relay_restarts => {
          scenarios.kill()
          scenarios.start([])
          pair.connect_office()
          pair.connect_home()
        }
      }

      pair.office_says([])
      pair.home_says([])
      expect pair.home == pair.office
      expect pair.handled == numbered_clicks(1, pair.made)
      if event is :confirm { expect pair.confirmed == pair.made }
    }
  })
}

test "each end may only send its own messages" {
  with_server(() => {
    sign_in_both(50, 50)
    expect send("home", [:draw(:fill(Rect(0, 0, 1, 1), 7))]) == [:goodbye(:bad_message)]
    expect send("office", [:credit(1)]) == [:goodbye(:bad_message)]
  })
}

test "a workstation may not send a key, a move or a let-go" {
  with_server(() => {
    sign_in_both(9, 9)
    message = each(key_press(1, 4), move_to(5, 5), Message.let_go(0))
    expect send("office", [message]) == [:goodbye(:bad_message)]
  })
}

test "neither end may ask for a key to be held again" {
  with_server(() => {
    sign_in_both(9, 9)
    expect send(each("office", "home"), [:hold(16)]) == [:goodbye(:bad_message)]
  })
}

test "a drawing off the screen, or more credit than can be counted, ends the connection" {
  with_server(() => {
    sign_in_both(50, 50)
    expect send("office", [:draw(:fill(Rect(50, 0, 1, 1), 7))]) == [:goodbye(:off_screen)]
    _ = send("home", [:credit(u32.max_value())])
    expect send("home", [:credit(8)]) == [:goodbye(:bad_message)]
  })
}
