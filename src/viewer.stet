// What a desk's viewer is sent: a confirmation if one is due, and then as much of the picture as
// its credit covers.
part of desk

// No click gets through while a batch of the picture is being worked out.
const batch_size = 4 << 10

// While the picture is held back, only confirmations go. rest.stet says when that is.
pub type PictureFlow = flowing | held_back

// What the relay knows of the viewer's current connection.
type Viewer {
  position: Point? = none,    // the latest that it gave, for as long as it's connected
  credit: u32 = 0,            // how many more bytes of picture it may be sent
  needs_credit: Bool = true,  // Nothing is prepared for it until more credit arrives.
  knows_size: Bool = false,
  wants_compression: Bool = false,
  known_handled: Size = 0,  // the last click that it has been told is handled
  sent: ProofOnly<List<Message>> = proof_only([]),  // all that it has been sent since its welcome
}

// Where the picture is sent first.
fn Viewer.pointer(self) -> Point {
  claim if @position is some(given) { result == given } else { result.x == 0 and result.y == 0 }

  @position else Point { x: 0, y: 0 }
}

spec fn Viewer.frame_of(self, message: Message) -> List<u8> {
  wire.frame_for(message, @wants_compression)
}

// Is true if `bytes` are the frames of the messages that have been recorded since `earlier`.
spec fn Viewer.was_sent(self, bytes: [u8], earlier: Viewer) -> Bool {
  earlier.sent.is_prefix_of(@sent)
    and bytes == @sent[earlier.sent.size..].flat_map(message => earlier.frame_of(message))
}

// Adds a message's frame to the batch, if the credit covers it.
fn Viewer.spend(edit self, message: Message, edit batch: List<u8>) -> Bool {
  frame = if @wants_compression { wire.encode_compressed(message) } else { wire.encode(message) }
  if frame.size > @credit {
    @needs_credit = true
    return false
  }

  @credit -= u32(frame.size)
  @sent = proof_only(@sent + [message])
  batch.extend(frame)
  true
}

pub fn Desk.has_viewer_output(self, flow: PictureFlow) -> Bool {
  @viewer.known_handled != @clicks.handled or (flow is :flowing and @has_picture_output())
}

pub fn Desk.take_viewer_output(edit self, flow: PictureFlow) -> List<u8> {
  claim @viewer.was_sent(result, old @viewer)
  claim identical(@clicks, old @clicks)

  // All of it is paid for, apart from a confirmation, which comes first if one is due.
  claim if old @viewer.known_handled == @clicks.handled {
    result.size == old @viewer.credit - @viewer.credit
  } else {
    frame = wire.frame_of(:handled(@clicks.handled))
    frame.is_prefix_of(result) and result.size == frame.size + old @viewer.credit - @viewer.credit
  }

  // A picture that's held back costs nothing, so none of it goes.
  claim if flow is :held_back { @viewer.credit == old @viewer.credit }

  // However busy the workstation is, each batch has some of the picture if any is wrong and fits.
  claim flow is :held_back
    or @viewer.credit < old @viewer.credit
    or @viewer.needs_credit
    or picture.agree_in(@mirror.screen, @mirror.shown, @mirror.screen.bounds())

  claim terminates
  claim @work_left() <= (old self).work_left()
  claim if (old self).has_viewer_output(flow) and old @viewer.credit >= wire.enough_credit {
    @work_left() < (old self).work_left()
  }

  if @viewer.known_handled == @clicks.handled { return @take_picture_output(flow) }
  @viewer.known_handled = @clicks.handled
  confirmation = Message.handled(@clicks.handled)
  @viewer.sent = proof_only(@viewer.sent + [confirmation])
  wire.encode(confirmation) + @take_picture_output(flow)
}

fn Desk.has_picture_output(self) -> Bool {
  // The relay only stops sending for lack of credit, or because the pictures are identical.
  claim result
    or @viewer.needs_credit
    or picture.agree_in(@mirror.screen, @mirror.shown, @mirror.screen.bounds())

  not @viewer.needs_credit and not (@viewer.knows_size and @mirror.is_settled())
}

fn Desk.take_picture_output(edit self, flow: PictureFlow) -> List<u8> {
  claim @viewer.was_sent(result, old @viewer)
  claim identical(@clicks, old @clicks)

  // Every byte is paid for, out of a credit that can't go below zero.
  claim result.size + @viewer.credit == old @viewer.credit

  claim if flow is :held_back {
    result.is_empty()
  } else {
    result.size >= batch_size or not @has_picture_output()
  }

  claim terminates
  claim @work_left() <= (old self).work_left()
  claim if flow is :flowing
      and (old self).has_picture_output()
      and old @viewer.credit >= wire.enough_credit {
    @work_left() < (old self).work_left()
  }

  if flow is :held_back { return [] }

  // Steps that find nothing to send don't count, or a workstation that keeps repainting the same
  // pixels could use up every batch.
  var batch = List<u8>()
  while batch.size < batch_size and @has_picture_output() {
    invariant @viewer.was_sent(batch, old @viewer)
    invariant @work_left() <= (old self).work_left()
    invariant if (old self).has_picture_output() and old @viewer.credit >= wire.enough_credit {
      @work_left() < (old self).work_left() or (batch.is_empty() and identical(self, old self))
    }

    decreases @work_left() + Int(not @viewer.needs_credit)

    @take_step(edit batch)
  }

  batch
}

// The screen comes first. After that, each drawing is up to date and puts some pixel right, and
// painting goes to the tile whose turn it is.
spec fn Desk.may_send(self, message: Message) -> Bool {
  (screen, shown) = (@mirror.screen, @mirror.shown)
  if not @viewer.knows_size { return message == :screen(screen.width, screen.height) }

  :draw(drawing) = message else return false
  drawing.is_current(screen, shown)
    and drawing.is_needed(screen, shown)
    and @mirror.has_its_turn(drawing, @viewer.pointer())
}

spec fn Desk.is_short_of_credit(self) -> Bool {
  any message: Message {
    @may_send(message) and @viewer.frame_of(message).size > @viewer.credit
  }
}

// Adds the picture's next frame to the batch, if this step finds one and the credit covers it.
fn Desk.take_step(edit self, edit batch: List<u8>) {
  proved require @has_picture_output()
  claim (old batch).is_prefix_of(batch) and @viewer.was_sent(batch[old batch.size..], old @viewer)
  claim batch.size + @viewer.credit == old batch.size + old @viewer.credit
  claim identical(@clicks, old @clicks)

  // The share is told of every byte of drawing.
  claim @mirror.share.has_counted_frame(
    old @mirror.share,
    if old @viewer.knows_size { batch.size - old batch.size } else { 0 },
  )

  // It makes progress, unless the frame that it found really is more than the credit.
  claim @work_left() <= (old self).work_left()
  claim if @viewer.needs_credit {
    batch == old batch and @is_short_of_credit()
  } else {
    @work_left() < (old self).work_left()
  }

  claim @viewer.sent == old @viewer.sent
    or (@viewer.sent.last() is some(message)
      and @viewer.sent == old @viewer.sent + [message]
      and (old self).may_send(message))

  if not @viewer.knows_size {
    @viewer.knows_size =
      @viewer.spend(:screen(@mirror.screen.width, @mirror.screen.height), edit batch)
  } else if @mirror.step(@viewer.pointer()) is some(drawing) {
    proof wire.credit_covers_a_tile(drawing, @viewer.wants_compression)
    start = batch.size
    if @viewer.spend(:draw(drawing), edit batch) {
      @mirror.record_sent(drawing, batch.size - start)
      proof replay.one_more_drawing(old @viewer.sent, drawing, old @mirror.shown, @mirror.shown)
    }
  }
}
