// One workstation and its viewer: what their messages do, and what each is sent.
part workstation, proofs/catching_up

import ./clicks { Clicks }
import ./geometry { Point, Rect }
import ./mirror { Mirror }
import ./picture
import ./replay
import ./wire { Message, Refusal }

// What the relay knows of the viewer's current connection.
type Viewer {
  position: Point? = none,    // the latest that it gave, for as long as it's connected
  credit: u32 = 0,            // how many more bytes of picture it may be sent
  needs_credit: Bool = true,  // Nothing is prepared for it until more credit arrives.
  knows_size: Bool = false,
  wants_compression: Bool = false,
  known_handled: Size = 0,  // the last click that it has been told is handled
  sent: ProofOnly<List<Message>> = proof_only([]),  // all that it has been sent since its welcome
}

// Where the picture is sent first.
fn Viewer.pointer(self) -> Point {
  claim if @position is some(given) { result == given } else { result.x == 0 and result.y == 0 }

  @position else Point { x: 0, y: 0 }
}

spec fn Viewer.frame_of(self, message: Message) -> List<u8> {
  wire.frame_for(message, @wants_compression)
}

// Is true if `bytes` are the frames of the messages that have been recorded since `earlier`.
spec fn Viewer.was_sent(self, bytes: [u8], earlier: Viewer) -> Bool {
  earlier.sent.is_prefix_of(@sent)
    and bytes == @sent[earlier.sent.size..].flat_map(message => earlier.frame_of(message))
}

// Adds a message's frame to the batch, if the credit covers it.
fn Viewer.spend(edit self, message: Message, edit batch: List<u8>) -> Bool {
  frame = if @wants_compression { wire.encode_compressed(message) } else { wire.encode(message) }
  if frame.size > @credit {
    @needs_credit = true
    return false
  }

  @credit -= u32(frame.size)
  @sent = proof_only(@sent + [message])
  batch.extend(frame)
  true
}

pub type Desk {
  mirror: Mirror,
  pub readonly clicks: Clicks,
  viewer: Viewer = Viewer {},
  workstation: Workstation = Workstation {},
}
  // The viewer forgets a click once it's confirmed, so none is confirmed before it's handled.
  claim every message in @viewer.sent {
    if message is :handled(number) { number <= @clicks.handled }
  }

  // `shown` is what the messages that went out would draw, or is black until a screen has gone out.
  claim replay.can_draw(@viewer.sent)
  claim if @viewer.knows_size {
    replay.draws(@viewer.sent, @mirror.shown)
  } else {
    picture.is_black(@mirror.shown)
  }

  // The relay never waits for credit while it has what PROTOCOL.md says is enough.
  claim not @viewer.needs_credit or @viewer.credit < wire.enough_credit

  // After the first grant, it only begins to wait at a frame that doesn't fit.
  claim every method except [admit_viewer] {
    if @viewer.needs_credit and not old @viewer.needs_credit { @is_short_of_credit() }
  }

  // Only the viewer moves its pointer, or adds to its credit.
  claim every method except [admit_viewer, dismiss_viewer, hear_viewer] {
    @viewer.position == old @viewer.position
  }
  claim every method except [hear_viewer] { @viewer.credit <= old @viewer.credit }

  // Nothing but the viewer turns compression on, and nothing but a new viewer turns it off.
  claim every method except [admit_viewer, hear_viewer] {
    @viewer.wants_compression == old @viewer.wants_compression
  }

  // A request for a move stands until it's answered. A position is only known, and a key is only
  // held again, once it's sent.
  claim every method except [admit_workstation, hear_workstation, take_workstation_output] {
    @workstation.wants_move == old @workstation.wants_move
  }

  claim every method except [admit_workstation, take_workstation_output] {
    @workstation.known_position == old @workstation.known_position
      and @workstation.keys_to_hold == old @workstation.keys_to_hold
  }

  // Only a drawing, a new screen or a new viewer lets another 16 KB go out of turn.
  claim every method except [admit_viewer, hear_workstation] {
    @mirror.share.has_counted_since(old @mirror.share)
  }

  // Only the workstation changes its screen.
  claim every method except [hear_workstation] { identical(@mirror.screen, old @mirror.screen) }

  // A message is only recorded as sent, and credit only spent, when a frame is handed out.
  claim every method except [admit_viewer, take_viewer_output, take_picture_output, take_step] {
    @viewer.sent == old @viewer.sent and @viewer.credit >= old @viewer.credit
  }

  // Nothing drops or changes a click until it's handled, and only the workstation says that it is.
  claim every method { @clicks.has_kept(old @clicks) }
  claim every method except [admit_workstation, hear_workstation] {
    @clicks.handled == old @clicks.handled
  }

  // Keys are only let go when a viewer's connection ends.
  claim every method except [admit_viewer, dismiss_viewer] {
    every number in @clicks.let_gos { (old @clicks).let_gos.has(number) }
  }

// Each step that isn't short of credit makes this smaller, and only the workstation or a new viewer
// makes it larger.
spec fn Desk.work_left(self) -> Int {
  @mirror.work_left() + Int(not @viewer.knows_size) + Int(@viewer.known_handled != @clicks.handled)
}

// Clicks are numbered on from what the workstation has handled, so that the two ends still agree
// after the relay restarts.
pub fn Desk.new(handled: Size) -> Desk {
  claim result.clicks.handled == handled and result.clicks.waiting.is_empty()

  Desk { mirror: Mirror(0, 0), clicks: Clicks(handled) }
}

pub fn Desk.pixel_count(self) -> Size { @mirror.screen.bounds().pixel_count() }

pub fn Desk.admit_workstation(edit self, handled: Size) {
  // It's sent the clicks again from the first that it hasn't handled.
  claim succeeds == (handled <= old @clicks.ever_sent)
  claim if succeeds {
    @clicks.handled == max(handled, old @clicks.handled) and @clicks.sent == @clicks.handled
  }

  claim if succeeds { @clicks.owes_let_go == @clicks.let_gos.has(@clicks.handled) }
  claim @clicks.accepted == old @clicks.accepted
  claim if fails { identical(self, old self) }

  // It hasn't asked for a move, and knows no position.
  claim if succeeds {
    not @workstation.wants_move and @workstation.known_position is none
  }

  // It's to hold each key that the confirmed clicks have left down, once, and lowest first.
  claim if succeeds {
    keys = @workstation.keys_to_hold
    (every key: u16 { keys.has(key) == @clicks.keys_to_hold.has(key) })
      and every i in 1..keys.size { keys[i - 1] < keys[i] }
  }

  @clicks.resume(handled) catch _ { fail Refusal.bad_click }
  @workstation = Workstation { keys_to_hold: @clicks.keys_to_hold.keys().sorted() }
}

pub fn Desk.admit_viewer(edit self) {
  claim @viewer.sent.is_empty() and @viewer.credit == 0 and @viewer.position is none
  claim not @viewer.wants_compression
  claim @clicks.has_let_go(old @clicks)

  @clicks.let_go()
  @viewer = Viewer {}
  @mirror.reset_viewer()
}

// The viewer's connection has ended.
pub fn Desk.dismiss_viewer(edit self) {
  claim @viewer.position is none
  claim @clicks.has_let_go(old @clicks)

  @clicks.let_go()
  @viewer.position = none
}

pub fn Desk.hear_workstation(edit self, message: Message) {
  claim if fails { identical(self, old self) }
  claim match message {
    :screen(width, height) => succeeds
      and @mirror.screen.bounds() == Rect(0, 0, width, height)
      and picture.is_black(@mirror.screen)
    :draw(drawing) => if drawing.is_inside((old @mirror.screen).bounds()) {
      succeeds and drawing.turns(old @mirror.screen, @mirror.screen)
    } else {
      fails
    }
    else => identical(@mirror.screen, old @mirror.screen)
  }

  claim message is :screen(_, _) | :draw(_) or identical(@mirror, old @mirror)

  // Only a confirmation touches the clicks.
  claim if message is :handled(number) {
    succeeds == (number <= old @clicks.ever_sent)
      and (fails or @clicks.handled == max(number, old @clicks.handled))
      and @clicks.sent == max(old @clicks.sent, @clicks.handled)
      and @clicks.accepted == old @clicks.accepted
      and (@clicks.sent > old @clicks.sent or @clicks.owes_let_go == old @clicks.owes_let_go)
  } else {
    identical(@clicks, old @clicks)
  }

  claim @workstation.wants_move == (old @workstation.wants_move or message is :next_move)
  claim if message is :next_move { succeeds }
  claim if message is :compress { fails :bad_message }

  match message {
    :screen(width, height) => {
      @mirror = Mirror(0, 0)  // The old screen goes first, so that there needn't be room for two.
      @mirror = Mirror(width, height)
      @viewer.knows_size = false
    }
    :draw(drawing) => {
      if not drawing.is_inside(@mirror.screen.bounds()) { fail Refusal.off_screen }
      @mirror.draw(drawing)
    }
    :handled(number) => @clicks.confirm(number) catch _ { fail Refusal.bad_click }
    :next_move => @workstation.wants_move = true
    else => fail Refusal.bad_message
  }
}

pub fn Desk.hear_viewer(edit self, message: Message) {
  claim if fails { identical(self, old self) }

  // The next click is always accepted, and joins the end of the queue.
  claim if message is :click(click) and click.number == old @clicks.accepted + 1 {
    succeeds
      and @clicks.waiting == old @clicks.waiting + [click]
      and @clicks.sent == old @clicks.sent
      and @clicks.owes_let_go == old @clicks.owes_let_go
  } else {
    identical(@clicks, old @clicks)
  }

  claim match message {
    :pointer(point) => succeeds and @viewer.position == point
    :click(click) => fails or @viewer.position == click.point
    else => @viewer.position == old @viewer.position
  }

  claim if message is :credit(bytes) and old @viewer.credit + bytes <= 0xff_ff_ff_ff {
    succeeds and @viewer.credit == old @viewer.credit + bytes and not @viewer.needs_credit
  } else {
    @viewer.credit == old @viewer.credit
  }

  // Asking for compression always works, and changes nothing else.
  claim @viewer.wants_compression == (old @viewer.wants_compression or message is :compress)
  claim if message is :compress {
    succeeds and identical(self, Desk {
      ..old self,
      viewer: Viewer { ..old @viewer, wants_compression: true },
    })
  }

  claim @work_left() == (old self).work_left()

  match message {
    :pointer(point) => @viewer.position = point
    :click(click) => {
      @clicks.accept(click) catch _ { fail Refusal.bad_click }
      @viewer.position = click.point
    }
    :credit(bytes) => {
      @viewer.credit = @viewer.credit.checked_add(bytes) else fail Refusal.bad_message
      @viewer.needs_credit = false
    }
    :compress => @viewer.wants_compression = true
    else => fail Refusal.bad_message
  }
}

// `batch_size` is about how much of the picture to take at once. With 0, only a confirmation goes.
pub fn Desk.has_viewer_output(self, batch_size: Size) -> Bool {
  @viewer.known_handled != @clicks.handled or (batch_size > 0 and @has_picture_output())
}

pub fn Desk.take_viewer_output(edit self, batch_size: Size) -> List<u8> {
  claim @viewer.was_sent(result, old @viewer)
  claim identical(@clicks, old @clicks)

  // All of it is paid for, apart from a confirmation, which comes first if one is due.
  claim if old @viewer.known_handled == @clicks.handled {
    result.size == old @viewer.credit - @viewer.credit
  } else {
    frame = wire.frame_of(:handled(@clicks.handled))
    frame.is_prefix_of(result) and result.size == frame.size + old @viewer.credit - @viewer.credit
  }

  // However busy the workstation is, each batch has some of the picture if any is wrong and fits.
  claim batch_size == 0
    or @viewer.credit < old @viewer.credit
    or @viewer.needs_credit
    or picture.agree_in(@mirror.screen, @mirror.shown, @mirror.screen.bounds())

  claim terminates
  claim @work_left() <= (old self).work_left()
  claim if (old self).has_viewer_output(batch_size) and old @viewer.credit >= wire.enough_credit {
    @work_left() < (old self).work_left()
  }

  if @viewer.known_handled == @clicks.handled { return @take_picture_output(batch_size) }
  @viewer.known_handled = @clicks.handled
  confirmation = Message.handled(@clicks.handled)
  @viewer.sent = proof_only(@viewer.sent + [confirmation])
  wire.encode(confirmation) + @take_picture_output(batch_size)
}

fn Desk.has_picture_output(self) -> Bool {
  // The relay only stops sending for lack of credit, or because the pictures are identical.
  claim result
    or @viewer.needs_credit
    or picture.agree_in(@mirror.screen, @mirror.shown, @mirror.screen.bounds())

  not @viewer.needs_credit and not (@viewer.knows_size and @mirror.is_settled())
}

fn Desk.take_picture_output(edit self, batch_size: Size) -> List<u8> {
  claim @viewer.was_sent(result, old @viewer)
  claim identical(@clicks, old @clicks)

  // Every byte is paid for, out of a credit that can't go below zero.
  claim result.size + @viewer.credit == old @viewer.credit

  claim result.size >= batch_size or not @has_picture_output()

  claim terminates
  claim @work_left() <= (old self).work_left()
  claim if batch_size > 0
      and (old self).has_picture_output()
      and old @viewer.credit >= wire.enough_credit {
    @work_left() < (old self).work_left()
  }

  // Steps that find nothing to send don't count, or a workstation that keeps repainting the same
  // pixels could use up every turn.
  var batch = List<u8>()
  while batch.size < batch_size and @has_picture_output() {
    invariant @viewer.was_sent(batch, old @viewer)
    invariant @work_left() <= (old self).work_left()
    invariant if (old self).has_picture_output() and old @viewer.credit >= wire.enough_credit {
      @work_left() < (old self).work_left() or (batch.is_empty() and identical(self, old self))
    }

    decreases @work_left() + Int(not @viewer.needs_credit)

    @take_step(edit batch)
  }

  batch
}

// The screen comes first. After that, each drawing is up to date and puts some pixel right, and
// painting goes to the tile whose turn it is.
spec fn Desk.may_send(self, message: Message) -> Bool {
  (screen, shown) = (@mirror.screen, @mirror.shown)
  if not @viewer.knows_size { return message == :screen(screen.width, screen.height) }

  :draw(drawing) = message else return false
  drawing.is_current(screen, shown)
    and drawing.is_needed(screen, shown)
    and @mirror.has_its_turn(drawing, @viewer.pointer())
}

spec fn Desk.is_short_of_credit(self) -> Bool {
  any message: Message {
    @may_send(message) and @viewer.frame_of(message).size > @viewer.credit
  }
}

// Adds the picture's next frame to the batch, if this step finds one and the credit covers it.
fn Desk.take_step(edit self, edit batch: List<u8>) {
  proved require @has_picture_output()
  claim (old batch).is_prefix_of(batch) and @viewer.was_sent(batch[old batch.size..], old @viewer)
  claim batch.size + @viewer.credit == old batch.size + old @viewer.credit
  claim identical(@clicks, old @clicks)

  // The share is told of every byte of drawing.
  claim @mirror.share.has_counted_frame(
    old @mirror.share,
    if old @viewer.knows_size { batch.size - old batch.size } else { 0 },
  )

  // It makes progress, unless the frame that it found really is more than the credit.
  claim @work_left() <= (old self).work_left()
  claim if @viewer.needs_credit {
    batch == old batch and @is_short_of_credit()
  } else {
    @work_left() < (old self).work_left()
  }

  claim @viewer.sent == old @viewer.sent
    or (@viewer.sent.last() is some(message)
      and @viewer.sent == old @viewer.sent + [message]
      and (old self).may_send(message))

  if not @viewer.knows_size {
    @viewer.knows_size =
      @viewer.spend(:screen(@mirror.screen.width, @mirror.screen.height), edit batch)
  } else if @mirror.step(@viewer.pointer()) is some(drawing) {
    proof wire.credit_covers_a_tile(drawing, @viewer.wants_compression)
    start = batch.size
    if @viewer.spend(:draw(drawing), edit batch) {
      @mirror.record_sent(drawing, batch.size - start)
      proof replay.one_more_drawing(old @viewer.sent, drawing, old @mirror.shown, @mirror.shown)
    }
  }
}
