// Measures how long a click waits while the relay works out the copies for a hard pattern. It goes
// by the clock, so run it on an idle machine:
//
//     stet build && stet build slow/click_waits.stet -o tmp/click_waits
//     PROGRAM=tmp/main PORT=5900 tmp/click_waits
import net
import random { Rng }
import settings
import tasks
import server/listener { Connection }
import /src/geometry { Rect }
import /src/picture { Block, Color, Drawing }
import /test/ends { patience, receive, roaming_click, send, sign_in, with_relay }
import /test/samples { copy_to, move_to }

type Pattern =
  | dots      // on a scroll, 2,000 of them
  | dust      // on a scroll, eight to a tile
  | hatching  // on a scroll, which cuts each row into pieces of its own
  | stripes   // on a scroll, which leave tall, thin copies
  | rows      // that each move down by one, and aside, so that each waits for the next
  | slivers   // too small to copy, and as many as are searched
  | shuffle   // of small squares, so that copies wait for each other in long circles
  | shreds    // the same, with as many pieces across a tile as are searched
  | stamps    // that all have their sources in two tiles, under the pointer
  | gather    // small copies out of an area that one large copy then overwrites

// What the workstation does after the pattern. A flash under the pointer brings in the share.
type Sequel = rests | scrolls | erases | flashes

fn main() -> u8 {
  port = settings.port("PORT") else panic("PORT isn't set")
  var is_in_time = true
  with_relay(port, "1600M", () => {
    var clicks = 0
    for (screen, limit) in [(Rect(0, 0, 1920, 1080), 250ms), (Rect(0, 0, 4096, 4096), 1s)] {
      for pattern in Pattern.all {
        for sequel in Sequel.all {
          wait = longest_wait(port, screen, pattern, sequel, edit clicks)
          Console.print(
            "{screen.width()} by {screen.height()}, {pattern}, {sequel}: {wait.ms()} ms"
          )
          if wait >= limit { is_in_time = false }
        }
      }
    }
  })

  if is_in_time { 0 } else { 1 }
}

fn longest_wait(
  port: net.Port,
  screen: Rect,
  pattern: Pattern,
  sequel: Sequel,
  edit clicks: Int,
) -> Duration {
  office_socket = sign_in(port, :workstation(clicks, "office-0123456789"))
  home_socket = sign_in(port, :viewer("home-0123456789ab"))
  var office = listener.wrap_outgoing(office_socket.id(), patience)
  var home = listener.wrap_outgoing(home_socket.id(), patience)
  var rng = random.new(1)

  send(edit office, :screen(screen.width(), screen.height()))
  for y in 0..screen.height() by 4 {
    area = Rect(0, y, screen.width(), 4)
    colors = List.filled_by(area.pixel_count(), _ => Color(1 + rng.below(0xff_ff_ff)))
    send(edit office, :draw(:block(Block { area, colors })))
  }

  _ = time_click(edit office, edit home, edit clicks)
  receive_photo(edit home, screen)
  for drawing in pattern.drawings(screen, edit rng) { send(edit office, :draw(drawing)) }
  _ = time_click(edit office, edit home, edit clicks)

  var longest = 0s
  for round in 0..12 {
    // The second round finds copies waiting, and more to read than fits in a time slice.
    for _ in 0..3 {
      if sequel is :scrolls { send(edit office, :draw(scroll(screen))) }
      if sequel is :erases and round == 1 { send(edit office, :draw(:fill(screen, 0))) }
    }

    if sequel is :flashes {
      send(edit office, :draw(:fill(Rect(0, 0, 4, 4), Color(round))))
    }

    office.flush()
    if pattern is :stamps or sequel is :flashes { send(edit home, move_to(0, 0)) }
    send(edit home, :credit(if round == 0 { 15 } else { 32 << 10 }))
    home.flush()
    _ = tasks.sleep(1ms)
    longest = max(longest, time_click(edit office, edit home, edit clicks))
  }

  longest
}

// Grants just enough for a screen of random pixels, so that no credit is left.
fn receive_photo(edit home: Connection, screen: Rect) {
  tiles = screen.width().ceil_div(32) * screen.height().ceil_div(32)
  send(edit home, :credit(u32(7 + 11 * tiles + 3 * screen.pixel_count())))
  for _ in 0..=tiles { _ = receive(edit home) }
}

// Returns once the viewer has its confirmation, so the relay has read all that either end sent.
fn time_click(edit office: Connection, edit home: Connection, edit clicks: Int) -> Duration {
  clicks += 1
  began = Clock.monotonic()
  send(edit home, roaming_click(clicks))
  home.flush()
  if receive(edit office) != roaming_click(clicks) { panic("a click went missing") }
  wait = Clock.monotonic() - began

  send(edit office, :handled(clicks))
  office.flush()
  while receive(edit home) != :handled(clicks) {}
  wait
}

fn scroll(screen: Rect) -> Drawing { copy_to(Rect { ..screen, top: 1 }, 0, 0) }

fn random_area(screen: Rect, width: Int, height: Int, edit rng: Rng) -> Rect {
  Rect(rng.below(screen.width() - width), rng.below(screen.height() - height), width, height)
}

// Swaps pieces of that size at random, by way of the top left corner.
fn shuffled(screen: Rect, width: Int, height: Int, edit rng: Rng) -> List<Drawing> {
  (columns, rows) = (screen.width() / width, screen.height() / height)
  var drawings = List<Drawing>()
  for _ in 0..2 * columns * rows {
    first = Rect(rng.below(columns) * width, rng.below(rows) * height, width, height)
    second = Rect(rng.below(columns) * width, rng.below(rows) * height, width, height)
    drawings.push(copy_to(first, 0, 0))
    drawings.push(copy_to(second, first.left, first.top))
    drawings.push(copy_to(Rect(0, 0, width, height), second.left, second.top))
  }

  drawings
}

fn Pattern.drawings(self, screen: Rect, edit rng: Rng) -> List<Drawing> {
  (width, height) = (screen.width(), screen.height())
  var drawings = List<Drawing>()
  if self is :dots | :dust | :hatching | :stripes { drawings.push(scroll(screen)) }
  match self {
    :dots | :dust => for _ in 0..(if self is :dots { 2000 } else { width * height / 128 }) {
      drawings.push(:fill(random_area(screen, 2, 2, edit rng), 0))
    }
    :hatching => for y in 0..height {
      for x in y % 66..width by 66 { drawings.push(:fill(Rect(x, y, 1, 1), 0)) }
    }
    :stripes => for x in 0..width by 11 { drawings.push(:fill(Rect(x, 0, 1, height), 0)) }
    :rows => for y in reverse 1..height {
      drawings.push(copy_to(Rect(y % 2, y - 1, width - 1, 1), 1 - y % 2, y))
    }
    :slivers => {
      for x in 0..width - 7 by 5 {
        drawings.push(copy_to(Rect(x + 1, x % 2, 5, height - 1), x, 0))
      }

      for y in 0..height by 2 { drawings.push(copy_to(Rect(1, y, width - 1, 1), 0, y)) }
    }
    :shuffle => drawings.append(shuffled(screen, 8, 8, edit rng))
    :shreds => drawings.append(shuffled(screen, 5, 13, edit rng))
    :stamps => for y in 32..height by 8 {
      for x in 0..width by 8 { drawings.push(copy_to(Rect(y / 8 % 2 * 32, 0, 8, 8), x, y)) }
    }
    :gather => {
      half = height / 16 * 8
      for y in half..height by 8 {
        for x in 0..width by 8 {
          drawings.push(copy_to(random_area(Rect { ..screen, bottom: half }, 8, 8, edit rng), x, y))
        }
      }

      drawings.push(copy_to(Rect(1, 0, width - 1, half), 0, 0))
    }
  }

  drawings
}
