// The clicks on their way to a workstation. Each is kept until the workstation says that it has
// handled it, so a broken connection loses none. Keys follow all the same rules, so in this program
// a key's press or release is a click too.
import ./geometry { Point }
import ./wire { Message }

// The viewer's grants come behind its clicks, so a full queue holds up its picture. This is far
// more than a person makes at a workstation that doesn't respond.
const max_waiting = 65_536

// These fit in a socket's buffer, so a workstation can paint its whole screen before it reads any.
const max_in_flight = 1024

pub type Control = button(u8) | key(u16)

// A press or a release. A desk's clicks are numbered from 1, with no gaps.
pub data Click { number: Size, point: Point, control: Control, is_press: Bool }

fn Click.apply_to(self, edit keys_down: Set<u16>) {
  if @control is :key(key) {
    if @is_press { keys_down.add(key) } else { keys_down.swap_remove(key) }
  }
}

pub data WrongNumber {}

// The numbers here are those of the last click to have got that far.
pub type Clicks {
  pub readonly waiting: List<Click>,
  pub readonly handled: Size,
  pub readonly sent: Size,       // on the workstation's current connection
  pub readonly ever_sent: Size,  // on any of its connections
  pub readonly accepted: Size,
  pub readonly keys_down: Set<u16> = Set(),  // on the viewer's current connection

  // These were down after click `handled`, so a workstation that reconnects has to hold them again.
  pub readonly keys_to_hold: Set<u16> = Set(),

  // After each of these clicks, the workstation is told to let go of all keys.
  pub readonly let_gos: Set<Size> = Set(),
  pub readonly owes_let_go: Bool = false,  // One follows click `sent`, and hasn't been sent itself.

  // These go back to the relay's start, and forget nothing.
  all_clicks: ProofOnly<List<Click>> = proof_only([]),
  all_let_gos: ProofOnly<List<Size>> = proof_only([]),
}
  claim @handled <= @sent <= @ever_sent <= @accepted
  claim @ever_sent <= @handled + 1024

  // Every click that was accepted and hasn't been handled is here, in order.
  claim @waiting.size == @accepted - @handled
  claim every i, click in @waiting { click.number == @handled + 1 + i }

  claim every number in @let_gos { @handled <= number <= @accepted }
  claim if @owes_let_go { @let_gos.has(@sent) }

  // The queue is the end of the history.
  claim @waiting.size <= @all_clicks.size
    and @waiting == @all_clicks[@all_clicks.size - @waiting.size..]

  // No key is left stuck, and none is let go too soon. Once the workstation has caught up, it holds
  // just the keys that are down on the viewer's connection.
  claim every key: u16 {
    is_held_after(@all_clicks, @all_let_gos, key) == @keys_down.has(key)
  }

  // So does one that reconnects. It's given the keys that it would have held at that point in the
  // history, and the queue is the rest.
  claim every key: u16 {
    is_held_after(@all_clicks[..@all_clicks.size - @waiting.size], @all_let_gos, key)
      == @keys_to_hold.has(key)
  }

  claim every i, click in @all_clicks { click.number == @accepted - @all_clicks.size + 1 + i }
  claim every number: Size {
    @let_gos.has(number) == (@all_let_gos.has(number) and number >= @handled)
  }

// Is true if a workstation holds the key after these clicks, and the let-gos that follow them.
spec fn is_held_after(clicks: [Click], let_gos: [Size], key: u16) -> Bool {
  click = clicks.last() else return false
  if let_gos.has(click.number) { return false }
  if click.control == :key(key) { return click.is_press }
  is_held_after(clicks[..clicks.size - 1], let_gos, key)
}

pub fn Clicks.new(handled: Size) -> Clicks {
  claim result.handled == handled and result.waiting.is_empty()

  Clicks { waiting: [], handled, sent: handled, ever_sent: handled, accepted: handled }
}

// Is true if each click that was waiting `earlier` still is, unchanged, or has been handled since.
// Each let-go is still there too, unless a later click has been handled.
pub spec fn Clicks.has_kept(self, earlier: Clicks) -> Bool {
  @handled >= earlier.handled
    and (every number in earlier.let_gos { number < @handled or @let_gos.has(number) })
    and every click in earlier.waiting {
      click.number <= @handled or @waiting.get(click.number - @handled - 1) == click
    }
}

// Is true if any keys that were down `earlier` have been let go, at the end of the queue.
pub spec fn Clicks.has_let_go(self, earlier: Clicks) -> Bool {
  if earlier.keys_down.is_empty() { return identical(self, earlier) }
  @keys_down.is_empty()
    and @waiting == earlier.waiting
    and (@handled, @sent, @ever_sent) == (earlier.handled, earlier.sent, earlier.ever_sent)
    and @owes_let_go == (earlier.owes_let_go or @sent == @accepted)
    and every number: Size {
      @let_gos.has(number) == (earlier.let_gos.has(number) or number == @accepted)
    }
}

pub fn Clicks.has_room(self) -> Bool { @waiting.size < max_waiting }

pub fn Clicks.accept(edit self, click: Click) {
  claim succeeds == (click.number == old @accepted + 1)
  claim @waiting == if succeeds { old @waiting + [click] } else { old @waiting }
  claim @sent == old @sent and @handled == old @handled
  claim if fails { identical(self, old self) }
  claim identical(@let_gos, old @let_gos) and @owes_let_go == old @owes_let_go

  if click.number != @accepted + 1 { fail WrongNumber {} }
  @waiting.push(click)
  @all_clicks = proof_only(@all_clicks + [click])
  @accepted = click.number
  click.apply_to(edit @keys_down)
}

// The viewer's connection has ended, so any keys that it left down have to be let go.
pub fn Clicks.let_go(edit self) {
  claim @has_let_go(old self)

  if @keys_down.is_empty() { return }
  @keys_down = Set()
  if @waiting.is_empty() { @keys_to_hold = Set() }
  @let_gos.add(@accepted)
  @all_let_gos = proof_only(@all_let_gos + [@accepted])
  if @sent == @accepted { @owes_let_go = true }
}

// The number of the last click that can be sent before the workstation confirms any more.
pub fn Clicks.last_due(self) -> Size {
  claim result == min(@accepted, @handled + 1024)

  @handled + min(@waiting.size, max_in_flight)
}

pub fn Clicks.has_due(self) -> Bool { @sent < @last_due() or @owes_let_go }

pub fn Clicks.has_sent_all(self) -> Bool { @sent == @accepted and not @owes_let_go }

pub spec fn Clicks.due_clicks(self) -> [Click] {
  claim every i, click in result { click.number == @sent + 1 + i }

  @waiting[@sent - @handled..@last_due() - @handled]
}

// The clicks that are due, with each let-go in its place among them.
pub spec fn Clicks.due(self) -> List<Message> {
  let_go_if(@owes_let_go, @sent) + @due_clicks().flat_map(click => {
    [Message.click(click)] + let_go_if(@let_gos.has(click.number), click.number)
  })
}

spec fn let_go_if(is_due: Bool, number: Size) -> List<Message> {
  if is_due { [:let_go(number)] } else { [] }
}

// Returns the clicks and let-gos that can be sent now, and counts them as sent.
pub fn Clicks.take_due(edit self) -> List<Message> {
  // It carries on from the last click that was sent, and leaves none behind that's due.
  claim result == (old self).due()
  claim @sent == @last_due() and @ever_sent == @sent and not @owes_let_go
  claim @waiting == old @waiting and @handled == old @handled

  last = @last_due()
  var due = List<Message>()
  due.reserve(last - @sent)
  if @owes_let_go { due.push(:let_go(@sent)) }
  for click in @waiting[@sent - @handled..last - @handled] {
    due.push(:click(click))
    if @let_gos.has(click.number) { due.push(:let_go(click.number)) }
  }

  @sent = last
  @ever_sent = last
  @owes_let_go = false
  due
}

// Forgets the clicks up to `number`, which the workstation has handled. It may have missed a let-go
// that follows the last of them, so that one is kept.
pub fn Clicks.confirm(edit self, number: Size) {
  claim succeeds == (number <= old @ever_sent)
  claim @handled == if succeeds { max(number, old @handled) } else { old @handled }
  claim @waiting == (old @waiting)[@handled - old @handled..]
  claim @sent == max(old @sent, @handled)
  claim @owes_let_go == if @sent == old @sent { old @owes_let_go } else { @let_gos.has(@sent) }
  claim if fails { identical(self, old self) }

  if number > @ever_sent { fail WrongNumber {} }
  if number <= @handled { return }
  for done, click in @waiting[..number - @handled] {
    invariant every key: u16 {
      is_held_after(@all_clicks[..@all_clicks.size - @waiting.size + done], @all_let_gos, key)
        == @keys_to_hold.has(key)
    }

    click.apply_to(edit @keys_to_hold)
    if @let_gos.has(click.number) { @keys_to_hold = Set() }
  }

  @waiting.remove_range(0, number - @handled)
  for earlier in @handled..number { @let_gos.swap_remove(earlier) }
  @handled = number
  if number > @sent {
    @sent = number
    @owes_let_go = @let_gos.has(number)
  }
}

// Starts again for a new connection, whose workstation has handled the clicks up to `number`.
pub fn Clicks.resume(edit self, number: Size) {
  claim succeeds == (number <= old @ever_sent)
  claim if succeeds { @sent == max(number, old @handled) and @handled == @sent }
  claim if succeeds { @owes_let_go == @let_gos.has(@sent) }
  claim if fails { identical(self, old self) }
  claim @waiting == (old @waiting)[@handled - old @handled..]

  @confirm(number)
  @sent = @handled
  @owes_let_go = @let_gos.has(@sent)
}
