// The clicks on their way to a workstation. Each is kept until the workstation says that it has
// handled it, so a broken connection loses none. Keys follow all the same rules, so in this program
// a key's press or release is a click too.
import ./geometry { Point }

// The viewer's grants come behind its clicks, so a full queue holds up its picture. This is far
// more than a person makes at a workstation that doesn't respond.
const max_waiting = 65_536

// These fit in a socket's buffer, so a workstation can paint its whole screen before it reads any.
const max_in_flight = 1024

pub type Control = button(u8) | key(u16)

// A press or a release. A desk's clicks are numbered from 1, with no gaps.
pub data Click { number: Size, point: Point, control: Control, is_press: Bool }

pub data WrongNumber {}

// The numbers here are those of the last click to have got that far.
pub type Clicks {
  pub readonly waiting: List<Click>,
  pub readonly handled: Size,
  pub readonly sent: Size,       // on the workstation's current connection
  pub readonly ever_sent: Size,  // on any of its connections
  pub readonly accepted: Size,
}
  claim @handled <= @sent <= @ever_sent <= @accepted
  claim @ever_sent <= @handled + 1024

  // Every click that was accepted and hasn't been handled is here, in order.
  claim @waiting.size == @accepted - @handled
  claim every i, click in @waiting { click.number == @handled + 1 + i }

pub fn Clicks.new(handled: Size) -> Clicks {
  claim result.handled == handled and result.waiting.is_empty()

  Clicks { waiting: [], handled, sent: handled, ever_sent: handled, accepted: handled }
}

// Is true if each click that was waiting `earlier` still is, unchanged, or has been handled since.
pub spec fn Clicks.has_kept(self, earlier: Clicks) -> Bool {
  @handled >= earlier.handled and every click in earlier.waiting {
    click.number <= @handled or @waiting.get(click.number - @handled - 1) == click
  }
}

pub fn Clicks.has_room(self) -> Bool { @waiting.size < max_waiting }

pub fn Clicks.accept(edit self, click: Click) {
  claim succeeds == (click.number == old @accepted + 1)
  claim @waiting == if succeeds { old @waiting + [click] } else { old @waiting }
  claim @sent == old @sent and @handled == old @handled
  claim if fails { identical(self, old self) }

  if click.number != @accepted + 1 { fail WrongNumber {} }
  @waiting.push(click)
  @accepted = click.number
}

// The number of the last click that can be sent before the workstation confirms any more.
pub fn Clicks.last_due(self) -> Size {
  claim result == min(@accepted, @handled + 1024)

  @handled + min(@waiting.size, max_in_flight)
}

pub fn Clicks.has_due(self) -> Bool { @sent < @last_due() }

pub fn Clicks.has_sent_all(self) -> Bool { @sent == @accepted }

pub fn Clicks.take_due(edit self) -> List<Click> {
  // It carries on from the last click that was sent, and leaves none behind that's due.
  claim result == @waiting[old @sent - @handled..@sent - @handled]
  claim @sent == @last_due() and @ever_sent == @sent
  claim every i, click in result { click.number == old @sent + 1 + i }
  claim @waiting == old @waiting and @handled == old @handled

  last = @last_due()
  due = copy @waiting[@sent - @handled..last - @handled]
  @sent = last
  @ever_sent = last
  due
}

// Forgets the clicks up to `number`, which the workstation has handled.
pub fn Clicks.confirm(edit self, number: Size) {
  claim succeeds == (number <= old @ever_sent)
  claim @handled == if succeeds { max(number, old @handled) } else { old @handled }
  claim @waiting == (old @waiting)[@handled - old @handled..]
  claim @sent == max(old @sent, @handled)
  claim if fails { identical(self, old self) }

  if number > @ever_sent { fail WrongNumber {} }
  if number <= @handled { return }
  @waiting.remove_range(0, number - @handled)
  @handled = number
  @sent = max(@sent, number)
}

// Starts again for a new connection, whose workstation has handled the clicks up to `number`.
pub fn Clicks.resume(edit self, number: Size) {
  claim succeeds == (number <= old @ever_sent)
  claim if succeeds { @sent == max(number, old @handled) and @handled == @sent }
  claim if fails { identical(self, old self) }
  claim @waiting == (old @waiting)[@handled - old @handled..]

  @confirm(number)
  @sent = @handled
}
