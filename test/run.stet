// Runs the built relay over real sockets, with the largest screen and the largest frames. The
// workstation draws as fast as it can, while the viewer receives and clicks.
import net
import random { Rng }
import settings
import tasks
import server/listener { Connection }
import ./ends { patience, receive, roaming_click, send, sign_in, with_relay }
import ./samples { copy_to, key_press }
import /src/geometry { Rect, max_side }
import /src/picture { Block, Color, Drawing, Picture }
import /src/wire { Message }

const click_count = 3000
const never_woken = tasks.Notify.new()

fn main() {
  port = settings.port("PORT") else panic("PORT isn't set")
  with_relay(port, "1600M", () => {  // enough for one of the largest screens
    check_busy_session(port)
    check_memory_limit(port)
  })

  with_relay(port, "400M", () => check_key_on_full_network(port))
  with_relay(port, "150M", () => check_short_memory(port))
  with_relay(port, "60M", () => check_rival_screens(port))
  with_relay(port, "60M", () => check_strangers(port))  // room for 120 connections
}

fn check_busy_session(port: net.Port) {
  office = sign_in(port, :workstation(0, "office-0123456789"))
  home = sign_in(port, :viewer("home-0123456789ab"))

  drawings = busy_session()
  var wanted = picture.black(max_side, max_side)
  for drawing in drawings { drawing.apply_to(edit wanted) }

  began = Clock.monotonic()
  _ = tasks.all(() => play_workstation(office, drawings), () => play_viewer(home, wanted))
  Console.print("the pictures were identical after {Clock.monotonic() - began}")
}

// A second desk's screen doesn't fit, but the first desk can still replace its own.
fn check_memory_limit(port: net.Port) {
  annex = sign_in(port, :workstation(0, "annex-0123456789a"))
  if answer_to_new_screen(annex, max_side, max_side) != :goodbye(:try_later) {
    panic("a second screen was let in")
  }

  office = sign_in(port, :workstation(click_count, "office-0123456789"))
  if answer_to_new_screen(office, max_side, max_side) != :goodbye(:bad_message) {
    panic("a new screen was refused")
  }
}

fn check_short_memory(port: net.Port) {
  if not gets_screen(port, "office-0123456789", 64, 64) { panic("a small screen was refused") }
  _ = gets_screen(port, "annex-0123456789a", 4097, 2100)
  if not gets_screen(port, "office-0123456789", 64, 64) { panic("a desk lost its place") }

  if gets_screen(port, "office-0123456789", max_side, max_side) {
    panic("a huge screen was let in")
  }

  if screen_at_home(port) != :screen(64, 64) { panic("a refused screen wiped the picture") }
}

// Two desks ask for screens of any size. Each can always have again what it has, and a refusal
// changes nothing.
fn check_rival_screens(port: net.Port) {
  tokens = ["office-0123456789", "annex-0123456789a"]
  var rng = random.new(2), sizes = [(0, 0), (0, 0)], refusals = 0
  for turn in 0..20 {
    asker = turn % 2
    (width, height) = (rng.below(max_side + 1), rng.below(1200))
    if gets_screen(port, tokens[asker], width, height) {
      sizes[asker] = (width, height)
    } else {
      refusals += 1
    }

    if screen_at_home(port) != :screen(sizes[0].0, sizes[0].1) { panic("a picture was wiped") }
    for at, size in sizes {
      if not gets_screen(port, tokens[at], size.0, size.1) { panic("a desk lost its place") }
    }
  }

  if refusals is 0 | 20 { panic("the screens didn't reach both sides of the limit") }
}

// Strangers take every free place, and each stops somewhere in its first frame. They have to give
// way to a newcomer, and a workstation that has been silent for just as long mustn't.
fn check_strangers(port: net.Port) {
  office = sign_in(port, :workstation(0, "office-0123456789"))
  hello = wire.encode(:viewer("a-guess"))
  var strangers = List<net.Conn>()
  for count in 0..150 {
    socket = net.connect("127.0.0.1", port)
    _ = Net.write(socket, hello[..wire.header_size + count % (hello.size - wire.header_size)])
    strangers.push(socket)
    _ = tasks.sleep(2ms)
  }

  _ = tasks.sleep(6s)  // The listener allows 5 s for a first frame.
  home = sign_in(port, :viewer("home-0123456789ab"))
  _ = Net.write(home, wire.encode(roaming_click(1)))
  var connection = listener.wrap_outgoing(office.id(), patience)
  if receive(edit connection) != roaming_click(1) { panic("a silent workstation lost its place") }
}

// The viewer grants far more than the network holds, and doesn't read. Its key has to stay down for
// as long as it talks, and no longer.
fn check_key_on_full_network(port: net.Port) {
  office_socket = sign_in(port, :workstation(0, "office-0123456789"))
  home_socket = sign_in(port, :viewer("home-0123456789ab"))
  var office = listener.wrap_outgoing(office_socket.id(), patience)
  var home = listener.wrap_outgoing(home_socket.id(), patience), rng = random.new(3)
  send(edit office, :screen(2048, 2048))
  for top in 0..2048 by 8 {
    colors = List.filled_by(2048 * 8, _ => Color(rng.below(1 << 24)))
    send(edit office, :draw(:block(Block { area: Rect(0, top, 2048, 8), colors })))
  }

  var last_message_at = Clock.monotonic()
  for number in 1..=5 {
    last_message_at = Clock.monotonic()
    send(edit home, key_press(number, 76))
    send(edit home, :credit(64 << 20))
    if receive(edit office) != key_press(number, 76) { panic("key {number} is missing") }
    _ = tasks.sleep(1s)
  }

  if receive(edit office) != :let_go(5) { panic("a key wasn't let go") }
  silence = Clock.monotonic() - last_message_at
  if not 3s <= silence <= 4s { panic("a key was let go after {silence}") }

  var message = receive(edit home)
  while message is :screen(_, _) | :draw(_) { message = receive(edit home) }
  if message != :goodbye(:silent) { panic("a silent viewer wasn't told why it was closed") }
}

fn gets_screen(port: net.Port, token: Str, width: Int, height: Int) -> Bool {
  match answer_to_new_screen(sign_in(port, :workstation(0, token)), width, height) {
    :goodbye(:bad_message) => true
    :goodbye(:try_later) => false
    else => panic("a screen got an unexpected answer")
  }
}

fn screen_at_home(port: net.Port) -> Message {
  home = sign_in(port, :viewer("home-0123456789ab"))
  var connection = listener.wrap_outgoing(home.id(), patience)
  send(edit connection, :credit(100))
  receive(edit connection)
}

// A screen that's accepted gets no answer, so this follows it with a message that does.
fn answer_to_new_screen(socket: net.Conn, width: Int, height: Int) -> Message {
  var connection = listener.wrap_outgoing(socket.id(), patience)
  send(edit connection, :screen(width, height))
  send(edit connection, :credit(0))
  receive(edit connection)
}

fn busy_session() -> List<Drawing> {
  var rng = random.new(1)
  var drawings: List<Drawing> = [:fill(Rect(0, 0, max_side, max_side), 0xff_ff_ff)]
  for _ in 0..5 {
    for _ in 0..100 {
      area = random_area(edit rng, 163, 134)  // This fills a frame to its last byte.
      colors = List.filled_by(area.pixel_count(), _ => Color(rng.below(1 << 24)))
      drawings.push(:block(Block { area, colors }))
      drawings.push(:fill(random_area(edit rng, 2000, 1), 0))
      drawings.push(:fill(random_area(edit rng, 1, 2000), 0))
      source = random_area(edit rng, 300, 300)
      target = random_area(edit rng, 300, 300)
      drawings.push(copy_to(source, target.left, target.top))
    }

    drawings.push(copy_to(Rect(0, 40, max_side, max_side - 40), 0, 0))
  }

  drawings
}

fn random_area(edit rng: Rng, width: Int, height: Int) -> Rect {
  Rect(rng.below(max_side - width + 1), rng.below(max_side - height + 1), width, height)
}

fn play_workstation(socket: net.Conn, drawings: [Drawing]) {
  var connection = listener.wrap_outgoing(socket.id(), patience)
  send(edit connection, :screen(max_side, max_side))
  for drawing in drawings { send(edit connection, :draw(drawing)) }

  for number in 1..=click_count {
    if receive(edit connection) != roaming_click(number) {
      panic("click {number} is missing or out of order")
    }

    send(edit connection, :handled(number))
  }

  connection.flush()
}

// If the picture never comes right, the last read times out.
fn play_viewer(socket: net.Conn, wanted: Picture) {
  var connection = listener.wrap_outgoing(socket.id(), patience)
  var shown = picture.black(0, 0), clicked = 0, handled = 0
  send(edit connection, :credit(64 << 10))
  while not (handled == click_count and is_quiet(edit connection) and shown == wanted) {
    message = receive(edit connection)
    match message {
      :screen(width, height) => shown = picture.black(width, height)
      :draw(drawing) => drawing.apply_to(edit shown)
      :handled(number) => handled = number
      else => panic("the viewer got a message that isn't for it")
    }

    if message is :draw(_) {
      send(edit connection, :credit(u32(wire.encode(message).size)))
    }

    if clicked < click_count {
      clicked += 1
      send(edit connection, roaming_click(clicked))
    }
  }
}

fn is_quiet(edit connection: Connection) -> Bool {
  connection.wait_for_input_or(never_woken, 300ms, () => false) is :timed_out
}
