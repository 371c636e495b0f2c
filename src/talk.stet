// Handles one connection: it signs the client in, and then carries messages to and from its desk.
import net
import tasks
import server/auth_throttle
import server/config
import server/listener { Connection }
import ./mirror
import ./relay { Admission, Desks, Session }
import ./rest { Rest }
import ./wire { Message, Refusal }

pub const options: listener.Options = listener.Options {
  shutdown_timeout: 4s,
  files_per_connection: 0,
  memory_per_connection: 256 << 10,
}

// A few bytes can repaint a whole screen, so a busy connection has to make way for the others.
const time_slice = 10ms

// The viewer's input is read after this much at most, so that its pointer is followed closely.
const max_output_size = 64 << 10

// A line often dies without closing, so a viewer that has a key down has to keep talking.
const max_silence = 3s

// A stranger mustn't be able to take up memory with a large frame.
const max_hello_size = 1024

pub data Tokens { workstations: config.Tokens, viewers: config.Tokens }

pub fn handle_connection(edit connection: Connection, tokens: Tokens) {
  // It only joins the end and the desk that a token was verified for.
  claim before Desks.join_workstation(desk_name, _) {
    last auth_throttle.verify_token_text(_, _, list) returned :valid(owner)
      and owner == desk_name
      and identical(list, tokens.workstations)
  }

  claim before Desks.join_viewer(desk_name) {
    last auth_throttle.verify_token_text(_, _, list) returned :valid(owner)
      and owner == desk_name
      and identical(list, tokens.viewers)
  }

  // The welcome has the desk's last click, which is where the viewer goes on from.
  claim before Connection.send(_, bytes) {
    Connection.send called
      or every sign_in returned admission { bytes == wire.frame_of(:welcome(admission.last_click)) }
  }

  // It only speaks and listens with the session that it was given.
  claim before Desks.hear(session, _) {
    last sign_in returned admission and admission.session == session
  }

  claim before Desks.take_output(session, _) {
    last sign_in returned admission and admission.session == session
  }

  {
    Admission { session, last_click } = sign_in(edit connection, tokens)
    connection.send(wire.encode(:welcome(last_click)))
    exchange_messages(edit connection, session)
  } catch Refusal(reason) {
    connection.send(wire.encode(:goodbye(reason)))
  }
}

fn sign_in(edit connection: Connection, tokens: Tokens) -> Admission {
  // The token that's verified is the client's, and its session is the one that the desk gave.
  claim before auth_throttle.verify_token_text(_, verified, _) {
    last wire.decode returned some(first) and match first {
      :workstation(_, token) | :viewer(token) => token == verified
      else => false
    }
  }

  // A wrong number here would repeat clicks, or drop them.
  claim before Desks.join_workstation(_, passed) {
    last wire.decode returned some(:workstation(handled, _)) and handled == passed
  }

  claim if succeeds {
    (any Desks.join_workstation(_, _) returned given { given == result })
      or any Desks.join_viewer(_) returned given { given == result }
  }

  connection.mark_idle()

  // Nothing is consumed until the frame is whole, so that a full listener can evict a stranger.
  size = connection.peek(wire.header_size).load_be16(0)
  if size > max_hello_size { fail Refusal.bad_message }
  frame = connection.read_exact(wire.header_size + size)
  hello = wire.decode(frame[wire.header_size..]) else fail Refusal.bad_message
  match hello {
    :workstation(handled, token) => {
      Desks.join_workstation(desk_for_token(connection, token, tokens.workstations), handled)
    }
    :viewer(token) => Desks.join_viewer(desk_for_token(connection, token, tokens.viewers))
    else => fail Refusal.bad_message
  }
}

fn desk_for_token(connection: Connection, token: Str, tokens: config.Tokens) -> Text {
  match auth_throttle.verify_token_text(connection.socket, token, tokens) {
    :valid(desk_name) => desk_name
    :invalid => fail Refusal.bad_token
    :try_later => fail Refusal.try_later
  }
}

// The end at the far side of a connection, once it has signed in.
type Peer {
  session: Session,
  silent_since: MonotonicTime,  // when its last whole message was heard
}

// Tells the desk when a connection ends, even by a panic, and before any goodbye can hold that up.
unique type Presence { session: Session } cleanup Desks.leave(session)

fn exchange_messages(edit connection: Connection, session: Session) {
  // What's taken from the desk is sent, before any more is taken, and nothing else is.
  claim before Peer.send(_, _, bytes) {
    last take_batches returned taken
      and taken == bytes
      and take_batches.calls.size == Peer.send.calls.size + 1
  }

  claim before take_batches(_, _, _) { take_batches.calls.size == Peer.send.calls.size }
  claim never uses Desks.take_output except [take_batches]
  claim never uses Connection.send except [Peer.send]
  claim never uses Net.write_some except [Peer.send]

  // The desk is told that the connection has ended, and never while it goes on.
  claim if fails {
    Desks.leave called and every Desks.leave(leaver) returned _ { leaver == session }
  }

  claim before Desks.hear(_, _) { not Desks.leave called }
  claim before Desks.take_output(_, _) { not Desks.leave called }

  _presence = Presence { session }
  var peer = Peer { session, silent_since: Clock.monotonic() }
  var rest = Rest { ends_at: peer.silent_since }
  loop {
    began = Clock.monotonic()
    output = take_batches(session, rest, began)
    elapsed = Clock.monotonic() - began
    rest.note_work(began, elapsed)
    peer.send(edit connection, output)
    if listener.is_draining() { fail listener.EndReason.draining }

    // A yield isn't enough to get a click through, so it would wait for several slow batches.
    if elapsed > time_slice { peer.only_listen(edit connection, elapsed / 4) }

    now = Clock.monotonic()
    peer.listen(
      edit connection,
      rest.time_left(now) else forever,
      () => has_output(session, rest, now),
    )
  }
}

// The first batch may have had to search for copies, and the workstation's next scroll will undo
// that work. So more batches follow for a time slice, to make the most of it.
fn take_batches(session: Session, rest: Rest, now: MonotonicTime) -> List<u8> {
  claim if succeeds {
    result == Desks.take_output.calls.flat_map(call => call.result else [])
  }

  // The picture is held back just while there's a backlog and it hasn't rested.
  claim before Desks.take_output(_, flow) {
    last Desks.has_backlog(session) returned has_backlog
      and flow == rest.picture_flow(has_backlog, now)
  }

  has_backlog = Desks.has_backlog(session)
  var output = Desks.take_output(session, rest.picture_flow(has_backlog, now))
  if has_backlog { return output }  // Even after a rest, one batch is all that goes ahead of it.

  end = Clock.monotonic() + time_slice
  while output.size < max_output_size
      and Clock.monotonic() < end
      and Desks.has_output(session, :flowing) {
    output.append(Desks.take_output(session, :flowing))
  }

  output
}

fn has_output(session: Session, rest: Rest, now: MonotonicTime) -> Bool {
  claim before Desks.has_output(_, flow) {
    last Desks.has_backlog(session) returned has_backlog
      and flow == rest.picture_flow(has_backlog, now)
  }

  Desks.has_output(session, rest.picture_flow(Desks.has_backlog(session), now))
}

// If memory runs out between two parts of a frame, no goodbye may follow. The network sees to that
// by itself for a write that's interrupted.
unique type UnfinishedOutput { socket: net.ConnId } cleanup Net.shutdown(socket)

// A write to a dead line can wait for a minute, which a key that's down can't. So while one is,
// this only writes what the network has room for, and listens between tries.
fn Peer.send(edit self, edit connection: Connection, output: [u8]) {
  // Each write carries on where the last one stopped, and the final one takes all that's left.
  claim before write_what_fits(_, bytes) {
    bytes == output[write_what_fits.calls.sum(call => call.result else 0)..]
      and not write_all called
  }

  claim before write_all(_, bytes) {
    bytes == output[write_what_fits.calls.sum(call => call.result else 0)..]
      and not write_all called
  }

  claim if succeeds { write_all returned _ and Desks.leave never called }
  claim never uses Connection.send except [write_all]
  claim never uses Net.write_some except [write_what_fits]

  unfinished = UnfinishedOutput { socket: connection.socket }
  var written = 0
  {
    while written < output.size and Desks.has_key_down(@session) {
      written += write_what_fits(connection, output[written..])
      if written == output.size { break }
      @listen(edit connection, time_slice, () => false)
    }
  } catch reason {
    // The keys are let go at once, but a goodbye has to follow a whole frame.
    Desks.leave(@session)
    unfinished.cancel_cleanup()
    write_all(edit connection, output[written..])
    fail reason
  }

  unfinished.cancel_cleanup()
  write_all(edit connection, output[written..])
}

fn write_what_fits(connection: Connection, bytes: [u8]) -> Size {
  claim before Net.write_some(_, offered) { offered == bytes and not Net.write_some called }
  claim if succeeds {
    last Net.write_some returned :sent(taken) and taken == result
  }

  :sent(count) = Net.write_some(connection.socket, bytes) else fail listener.EndReason.aborted
  count
}

fn write_all(edit connection: Connection, bytes: [u8]) {
  claim before Connection.send(_, sent) { sent == bytes and not Connection.send called }
  claim if succeeds { Connection.send returned _ }

  connection.send(bytes)
  connection.flush()
  connection.mark_idle()
}

// Handles input for a while, and sends nothing. That leaves the core to the other connections.
fn Peer.only_listen(edit self, edit connection: Connection, length: Duration) {
  end = Clock.monotonic() + length
  while Clock.monotonic() < end and Desks.has_room_for_click(@session) {
    waited =
      connection.wait_for_more_input_or(@session.changes(), end - Clock.monotonic(), () => false)
    if waited is not :input { return }
    @handle_input(edit connection)
    _ = tasks.yield_now()
  }
}

// Waits for input and handles it. It stops waiting after `patience`, or if there's other work.
fn Peer.listen(
  edit self,
  edit connection: Connection,
  patience: Duration,
  has_other_work: concurrent nonblocking fn() -> Bool,
) {
  if @wait(edit connection, patience, has_other_work) { @handle_input(edit connection) }
  _ = tasks.yield_now()
}

// Returns whether there may be input.
fn Peer.wait(
  edit self,
  edit connection: Connection,
  patience: Duration,
  has_other_work: concurrent nonblocking fn() -> Bool,
) -> Bool {
  // It only gives up after 3 seconds, on a viewer that has a key down and could have been heard.
  claim if fails Refusal {
    Desks.has_key_down(old @session) returned true
      and Desks.has_room_for_click(old @session) returned true
      and any Clock.monotonic() returned now { now >= old @silent_since + 3s }
  }

  // Once they're over, nothing but a whole frame lets the connection go on.
  claim if succeeds
      and Desks.has_key_down(old @session) returned true
      and every Clock.monotonic() returned now { now >= old @silent_since + 3s } {
    wire.first_body(connection.buffered()) is not none
  }

  if not Desks.has_room_for_click(@session) {
    @wait_for_room(edit connection, patience, has_other_work)
    return true
  }

  silence_left = @silence_left()
  if silence_left <= 0s {
    if not @finds_late_frame(edit connection) { fail Refusal.silent }
    return true
  }

  connection.wait_for_more_input_or(@session.changes(), min(patience, silence_left), has_other_work)
    is :input
}

// Nothing is read from a viewer whose next click would have to be dropped. Only a confirmation
// makes room, and that's output too. A shutdown doesn't end this wait, so it's short.
fn Peer.wait_for_room(
  edit self,
  edit connection: Connection,
  patience: Duration,
  has_other_work: concurrent nonblocking fn() -> Bool,
) {
  _ = connection.wait_for(@session.changes(), min(patience, 1s), has_other_work)
  @silent_since = Clock.monotonic()  // Its last message filled the queue, so no time has counted.
}

// With no key down, either end may be silent for hours. TCP keepalive drops one that's dead.
fn Peer.silence_left(self) -> Duration {
  if not Desks.has_key_down(@session) { return forever }
  @silent_since + max_silence - Clock.monotonic()
}

// The relay may have been too busy to read, so it reads what has arrived before it blames the
// viewer. That can take two looks, since the first may only offer the rest of the buffer.
fn Peer.finds_late_frame(self, edit connection: Connection) -> Bool {
  for _ in 0..2 {
    _ = connection.wait_for_more_input_or(@session.changes(), time_slice, () => false)
    if wire.first_body(connection.buffered()) is not none { return true }
  }

  false
}

// Handles the whole frames that have arrived, or as many as fit in a time slice.
fn Peer.handle_input(edit self, edit connection: Connection) {
  // The desk hears each message that's read, and no other.
  claim before Desks.hear(_, heard) { last wire.decode returned some(message) and message == heard }
  claim if succeeds {
    after wire.decode(_) returned some(message) { Desks.hear(old @session, message) returned _ }
  }

  claim before Desks.hear(_, _) { last Desks.has_room_for_click(old @session) returned true }

  deadline = Clock.monotonic() + time_slice
  while Desks.has_room_for_click(@session)
      and wire.first_body(connection.buffered()) is some(body) {
    message = wire.decode(body) else fail Refusal.bad_message
    connection.skip(wire.header_size + body.size)
    if message is :screen(width, height) { check_room_for_screen(@session, width * height) }
    Desks.hear(@session, message)
    @silent_since = Clock.monotonic()
    if @silent_since >= deadline { break }
  }

  has_frame = wire.first_body(connection.buffered()) is not none
  Desks.note_backlog(@session, has_frame or Net.peek(connection.socket) is :has_input)
}

// A screen that's no larger than the desk has now always fits, so a workstation can reconnect.
fn check_room_for_screen(session: Session, pixel_count: Size) {
  added = Desks.added_pixels(session, pixel_count)
  if added > 0 and not config.has_memory_for_growth(added * mirror.max_bytes_per_pixel) {
    fail Refusal.try_later
  }
}

// The listener calls this whenever a connection ends, unless handle_connection returned normally.
pub fn send_goodbye(socket: net.Conn, reason: listener.EndReason) {
  match reason {
    :full | :draining | :stopped(:memory) =>
      _ = Net.write(socket, wire.encode(:goodbye(:try_later)))
    :idle | :too_long | :stopped(_) | :closed | :aborted => {}
  }
}
