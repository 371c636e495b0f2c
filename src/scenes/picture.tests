// The viewer's picture becomes identical, starts at the pointer, and keeps within the credit.
import random
import tasks
import server/scenarios { write_bytes }
import /src/canvas { Canvas, photo }
import /src/geometry { Point, Rect }
import /src/main {
  home_token, other_office_token, paint_office, picture_on_least_credit, receive, send, show,
  sign_in_both, targets_of, with_server,
}
import /src/run_list { Runs }
import /src/wire { Message }
import /test/samples { copy_to, key_press, key_release, numbered_clicks }

with scenarios

type Burst = Int where 0 <= it <= 1500
type Reaction = ignores | confirms_one | leaves
type Bursts = List<(Burst, Reaction)> where it.size <= 3

test "a viewer with credit gets each change unasked, and only from its own desk" {
  with_server(() => {
    sign_in_both(50, 50)
    _ = send("home", [:credit(1000)])
    _ = send("bob", [
      :workstation(0, other_office_token),
      :screen(9, 9),
      :draw(:fill(Rect(0, 0, 9, 9), 1)),
    ])
    _ = send("office", [:draw(:fill(Rect(1, 1, 5, 5), 7))])
    expect receive("home") == [:draw(:fill(Rect(1, 1, 5, 5), 7))]
    _ = send("office", [:screen(20, 10)])
    expect receive("home") == [:screen(20, 10)]
  })
}

test "a new viewer gets the whole picture, even once the workstation has left" {
  with_server(() => {
    sign_in_both(50, 50)
    _ = send("office", [:draw(:fill(Rect(1, 1, 5, 5), 7))])
    first = send("home", [:credit(1000)])
    scenarios.close("office")
    _ = send("laptop", [:viewer(home_token)])
    expect send("laptop", [:credit(1000)]) == first
    expect receive("home") == [:goodbye(:replaced)]
  })
}

test "the viewer gets the longest runs, however the workstation broke them up" {
  with_server(() => {
    whole_screen = "\0\0\0\0\0\x04\0\x02"
    red: [u8; 3] = [255, 0, 0]
    green: [u8; 3] = [0, 255, 0]
    blue: [u8; 3] = [0, 0, 255]
    drawn = concat(["\0\x19R", whole_screen, "\x02", red, "\0", green, "\x01", red, "\x05", blue])
    sign_in_both(4, 2)
    _ = write_bytes("office", drawn, 200ms)
    expect write_bytes("home", wire.encode(:credit(100)), 200ms).bytes()
      == concat([wire.encode(:screen(4, 2)), "\0\x11R", whole_screen, "\x03", red, "\x05", blue])
  })
}

// Gives the viewer all of a screen of noise, and credit to spare. Returns what it shows.
fn sign_in_to_noise() -> Canvas {
  var home = Canvas(0, 0)
  sign_in_both(130, 40)
  office = paint_office(130, 40)
  show(edit home, send("home", [:credit(1 << 20)]))
  expect home == office
  office
}

// The relay draws the first two on either side of `changes.narrow_width`, and the last two on
// either side of the width at which it scrolls by swapping rows.
test "a copy is passed on as it is, whether it's narrow or wide" {
  with_server(() => {
    var office = sign_in_to_noise(), laptop = Canvas(0, 0)
    for moved in [
      copy_to(Rect(0, 0, 64, 40), 1, 0),
      copy_to(Rect(0, 0, 65, 40), 1, 0),
      copy_to(Rect(10, 0, 97, 37), 10, 3),
      copy_to(Rect(10, 0, 98, 37), 10, 3),
    ] {
      office.draw(moved)
      expect send("office", [:draw(moved)]) == []
      expect receive("home") == [:draw(moved)]
    }

    show(edit laptop, send("laptop", [:viewer(home_token), :credit(1 << 20)]))
    expect laptop == office
  })
}

test "a drawing that changes nothing sends nothing, though even an empty one has to be on screen" {
  with_server(() => {
    _ = sign_in_to_noise()
    no_runs = Runs.of(Rect(130, 0, 0, 40), []) else panic("no runs cover an empty area")
    expect send("office", [
      :draw(:fill(Rect(0, 40, 130, 0), 7)),
      :draw(copy_to(Rect(0, 0, 130, 40), 0, 0)),
      :draw(:runs(no_runs)),
    ]) == []
    expect receive("home") == []
    expect send("office", [:draw(:fill(Rect(0, 41, 130, 0), 7))]) == [:goodbye(:off_screen)]
  })
}

test "a slow viewer of a busy workstation ends up with the same picture" {
  with_server(() => {
    var office = Canvas(100, 70), home = Canvas(0, 0), rng = random.new(each(1..=3))
    sign_in_both(100, 70)
    for _ in 0..25 {
      drawings = List.filled_by(2, _ => Message.draw(office.random_drawing(edit rng)))
      show(edit office, drawings)
      expect send("office", drawings) == []
      show(edit home, send("home", [:pointer(office.random_point(edit rng)), :credit(2000)]))
    }

    for _ in 0..12 { show(edit home, send("home", [:credit(2000)])) }
    expect home == office
  })
}

test "a viewer that grants the least it should, and then what it receives, gets the whole picture" {
  with_server(() => {
    sign_in_both(100, 70)
    office = paint_office(100, 70)
    expect picture_on_least_credit() == office
  })
}

test "a picture of several batches arrives on one grant" {
  with_server(() => {
    var home = Canvas(0, 0)
    sign_in_both(140, 140)
    office = paint_office(140, 140)
    show(edit home, send("home", [:credit(1 << 20)]))
    expect home == office
  })
}

test "a change beyond hundreds of unchanged tiles still arrives unasked" {
  with_server(() => {
    corner = Message.draw(:fill(Rect(8191, 64, 1, 1), 7))
    sign_in_both(8192, 65)
    _ = send("office", [corner])
    expect send("home", [:credit(100)]) == [:screen(8192, 65), corner]
  })
}

test "the picture still arrives while a hung workstation leaves over 1,024 clicks unconfirmed" {
  with_server(() => {
    fill = Message.draw(:fill(Rect(1, 1, 5, 5), 7))
    sign_in_both(9, 9)
    _ = send("office", [fill])
    var messages = numbered_clicks(1, 1025)
    messages.insert(each(1024, 1025), :credit(100))
    expect send("home", messages) == [:screen(9, 9), fill]
  })
}

test "the picture becomes identical, whatever becomes of the clicks" (bursts: Bursts) {
  with_server(() => {
    sign_in_both(70, 32)
    office = paint_office(70, 32)
    var made = 0, handled = 0
    for (count, reaction) in bursts {
      _ = send("home", numbered_clicks(made + 1, made + count))
      made += count
      if reaction is :confirms_one {
        handled = min(made, handled + 1)
        _ = send("office", [:handled(handled)])
      }

      if reaction is :leaves {
        scenarios.close("office")
        break
      }
    }

    expect picture_on_least_credit() == office
  })
}

test "drawing and clicking at the same time loses neither" {
  with_server(() => {
    var office = Canvas(70, 40), home = Canvas(0, 0), rng = random.new(4)
    sign_in_both(70, 40)
    drawings = List.filled_by(6, _ => Message.draw(office.random_drawing(edit rng)))
    (to_office, to_home) = simulate(
      only: [],
      () => tasks.all(
        () => drawings.flat_map(drawing => send("office", [drawing])),
        () => numbered_clicks(1, 6).flat_map(click => send("home", [click, :credit(1000)])),
      ),
    )

    show(edit office, drawings)
    show(edit home, to_home + send("home", [:credit(20_000)]))
    expect home == office
    expect to_office + receive("office") == numbered_clicks(1, 6)
  })
}

test "the viewer gets just what its credit covers, starting at its pointer" {
  with_server(() => {
    sign_in_both(96, 32)
    _ = send("office", [:draw(photo(Rect(0, 0, 96, 32)))])
    expect send("home", [:pointer(Point { x: 90, y: 5 }), :credit(6)]) == []
    expect send("home", [:credit(1)]) == [:screen(96, 32)]
    expect send("home", [:credit(3082)]) == []
    expect targets_of(send("home", [:credit(1)])) == [Rect(64, 0, 32, 32)]
    expect targets_of(send("home", [:credit(9000)])) == [Rect(32, 0, 32, 32), Rect(0, 0, 32, 32)]
  })
}

test "a key steers the picture as a click does" {
  with_server(() => {
    (corner, far) = (Rect(0, 0, 32, 32), Rect(1600, 800, 32, 32))
    point = Point { x: 1610, y: 810 }
    sign_in_both(1920, 1080)
    _ = send("office", [:draw(photo(corner)), :draw(photo(far))])
    expect send("home", [key_press(1, 4, point), key_release(2, 4, point), :credit(8192)])
      == [:screen(1920, 1080), :draw(photo(far)), :draw(photo(corner))]
  })
}

test "once a frame hasn't fitted, even a smaller one waits for the next grant" {
  with_server(() => {
    fill = Message.draw(:fill(Rect(0, 0, 32, 32), 7))
    sign_in_both(32, 32)
    _ = send("office", [:draw(photo(Rect(0, 0, 32, 32)))])
    expect send("home", [:credit(100)]) == [:screen(32, 32)]
    _ = send("office", [fill])
    expect receive("home") == []
    expect send("home", [:credit(0)]) == [fill]
  })
}
