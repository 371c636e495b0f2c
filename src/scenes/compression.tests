// Only a viewer that has asked is sent compressed frames, and they draw the same picture.
import tasks
import server/scenarios { write_bytes }
import /src/canvas { Canvas, Frame, hatching, letters_of, messages_in, messages_of }
import /src/geometry { Point, Rect }
import /src/main { exchange, home_token, office_token, receive, send, show, with_server }
import /src/wire { Message }
import /test/samples { copy_to, numbered_clicks }

with scenarios

fn picture_of(frames: [Frame]) -> Canvas {
  var canvas = Canvas(0, 0)
  show(edit canvas, messages_of(frames))
  canvas
}

// Hatches a 640 by 480 screen before the viewer signs in, and returns what it shows.
fn sign_in_to_hatching() -> Canvas {
  var office = Canvas(0, 0)
  strips = List.filled_by(15, row => Message.draw(hatching(Rect(0, row * 32, 640, 32))))
  messages = [Message.screen(640, 480)] + strips
  show(edit office, messages)
  expect send("office", [Message.workstation(0, office_token)] + messages) == [:welcome(0)]
  expect send("home", [:viewer(home_token)]) == [:welcome(0)]
  office
}

fn receive_compressed_hatching() {
  office = sign_in_to_hatching()
  expect send("home", [:compress]) == []
  frames = exchange("home", [:credit(40_000)])
  expect letters_of(frames) == "S" + "Z".repeat(300)
  expect picture_of(frames) == office
}

test "a viewer that asks for compression gets no answer, and then a screen and compressed frames" {
  with_server(receive_compressed_hatching)
}

test "a viewer that doesn't ask gets plain frames" {
  with_server(() => {
    office = sign_in_to_hatching()
    frames = exchange("home", [:credit(400_000)])
    expect letters_of(frames) == "S" + "R".repeat(300)
    expect frames.sum(frame => frame.size) == 310_507
    expect picture_of(frames) == office
  })
}

test "asking partway through, even twice, compresses the rest and repeats nothing" {
  with_server(() => {
    office = sign_in_to_hatching()
    first = exchange("home", [:credit(8192)])
    expect letters_of(first) == "SRRRRRRR"

    // The credit that's left would cover several compressed tiles, but asking isn't a grant.
    expect send("home", [:compress, :compress]) == []
    rest = exchange("home", [:credit(40_000)])
    expect letters_of(rest) == "Z".repeat(293)
    expect picture_of(first + rest) == office
  })
}

test "a compressed picture starts at the pointer" {
  with_server(() => {
    _ = sign_in_to_hatching()
    frames = exchange("home", [:pointer(Point { x: 630, y: 470 }), :compress, :credit(40_000)])
    expect letters_of(frames[..2]) == "SZ"
    expect frames[1].message == :draw(hatching(Rect(608, 448, 32, 32)))
  })
}

test "fills, copies, clicks, confirmations and goodbyes stay plain" {
  with_server(() => {
    fill = Message.draw(:fill(Rect(0, 0, 64, 64), 0xff_00_00))
    moved = Message.draw(copy_to(Rect(101, 0, 32, 32), 0, 0))
    receive_compressed_hatching()
    expect send("home", [:credit(8192)]) == []
    _ = send("office", [fill])
    expect receive("home") == [fill]
    expect send("home", numbered_clicks(1, 1)) == []
    expect receive("office") == numbered_clicks(1, 1)
    _ = send("office", [:handled(1)])
    expect receive("home") == [:handled(1)]
    _ = send("office", [moved])
    expect receive("home") == [moved]
    expect send("home", [fill]) == [:goodbye(:bad_message)]
  })
}

test "compression outlasts the workstation's connection and screen, but not the viewer's" {
  with_server(() => {
    picture = [Message.screen(32, 32), :draw(hatching(Rect(0, 0, 32, 32)))]
    receive_compressed_hatching()
    _ = send("office again", [Message.workstation(0, office_token)] + picture)
    frames = exchange("home", [:credit(8192)])
    expect letters_of(frames) == "SZ" and messages_of(frames) == picture

    if each(false, true) { scenarios.close("home") }
    _ = send("laptop", [:viewer(home_token)])
    plain = exchange("laptop", [:credit(8192)])
    expect letters_of(plain) == "SR" and messages_of(plain) == picture
  })
}

test "only a viewer that has signed in may ask for compression, and with the letter alone" {
  with_server(() => {
    _ = sign_in_to_hatching()
    expect send("stranger", [:compress]) == [:goodbye(:bad_message)]
    expect send("office", [:compress]) == [:goodbye(:bad_message)]
    expect messages_in(write_bytes("home", "\0\x02Z\0", 1s).bytes()) == [:goodbye(:bad_message)]
  })
}

test "of viewers that race while the workstation draws, only one that asked is sent Z" {
  with_server(() => {
    _ = send("office", [:workstation(0, office_token)])
    hello = Message.viewer(home_token)
    (_, asked, plain) = simulate(
      only: [],
      () => tasks.all(
        () => send("office", [:screen(40, 2), :draw(hatching(Rect(0, 0, 40, 2)))]),
        () => exchange("asker", [hello, :compress, :credit(4000)]),
        () => exchange("laptop", [hello, :credit(4000)]),
      ),
    )

    to_asker = letters_of(asked + exchange("asker", []))
    to_laptop = letters_of(plain + exchange("laptop", []))
    expect not to_asker.has('R') and not to_laptop.has('Z')
    expect to_asker.ends_with("X") != to_laptop.ends_with("X")
    expect to_asker.has('Z') or to_laptop.has('R')
  })
}
