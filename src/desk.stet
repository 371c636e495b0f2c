// One workstation and its viewer: what their messages do. The parts say what each is sent.
part viewer, workstation, proofs/catching_up

import ./clicks { Clicks }
import ./geometry { Point, Rect }
import ./mirror { Mirror }
import ./picture
import ./replay
import ./wire { Message, Refusal }

pub type Desk {
  mirror: Mirror,
  pub readonly clicks: Clicks,
  viewer: Viewer = Viewer {},
  workstation: Workstation = Workstation {},
}
  // The viewer forgets a click once it's confirmed, so none is confirmed before it's handled.
  claim every message in @viewer.sent {
    if message is :handled(number) { number <= @clicks.handled }
  }

  // `shown` is what the messages that went out would draw, or is black until a screen has gone out.
  claim replay.can_draw(@viewer.sent)
  claim if @viewer.knows_size {
    replay.draws(@viewer.sent, @mirror.shown)
  } else {
    picture.is_black(@mirror.shown)
  }

  // The relay never waits for credit while it has what PROTOCOL.md says is enough.
  claim not @viewer.needs_credit or @viewer.credit < wire.enough_credit

  // After the first grant, it only begins to wait at a frame that doesn't fit.
  claim every method except [admit_viewer] {
    if @viewer.needs_credit and not old @viewer.needs_credit { @is_short_of_credit() }
  }

  // Only the viewer moves its pointer, or adds to its credit.
  claim every method except [admit_viewer, dismiss_viewer, hear_viewer] {
    @viewer.position == old @viewer.position
  }
  claim every method except [hear_viewer] { @viewer.credit <= old @viewer.credit }

  // Nothing but the viewer turns compression on, and nothing but a new viewer turns it off.
  claim every method except [admit_viewer, hear_viewer] {
    @viewer.wants_compression == old @viewer.wants_compression
  }

  // A request for a move stands until it's answered. A position is only known, and a key is only
  // held again, once it's sent.
  claim every method except [admit_workstation, hear_workstation, take_workstation_output] {
    @workstation.wants_move == old @workstation.wants_move
  }

  claim every method except [admit_workstation, take_workstation_output] {
    @workstation.known_position == old @workstation.known_position
      and @workstation.keys_to_hold == old @workstation.keys_to_hold
  }

  // Only a drawing, a new screen or a new viewer lets another 16 KB go out of turn.
  claim every method except [admit_viewer, hear_workstation] {
    @mirror.share.has_counted_since(old @mirror.share)
  }

  // Only the workstation changes its screen.
  claim every method except [hear_workstation] { identical(@mirror.screen, old @mirror.screen) }

  // A message is only recorded as sent, and credit only spent, when a frame is handed out.
  claim every method except [admit_viewer, take_viewer_output, take_picture_output, take_step] {
    @viewer.sent == old @viewer.sent and @viewer.credit >= old @viewer.credit
  }

  // Nothing drops or changes a click until it's handled, and only the workstation says that it is.
  claim every method { @clicks.has_kept(old @clicks) }
  claim every method except [admit_workstation, hear_workstation] {
    @clicks.handled == old @clicks.handled
  }

  // Keys are only let go when a viewer's connection ends.
  claim every method except [admit_viewer, dismiss_viewer] {
    every number in @clicks.let_gos { (old @clicks).let_gos.has(number) }
  }

// Each step that isn't short of credit makes this smaller, and only the workstation or a new viewer
// makes it larger.
spec fn Desk.work_left(self) -> Int {
  @mirror.work_left() + Int(not @viewer.knows_size) + Int(@viewer.known_handled != @clicks.handled)
}

// Clicks are numbered on from what the workstation has handled, so that the two ends still agree
// after the relay restarts.
pub fn Desk.new(handled: Size) -> Desk {
  claim result.clicks.handled == handled and result.clicks.waiting.is_empty()

  Desk { mirror: Mirror(0, 0), clicks: Clicks(handled) }
}

pub fn Desk.pixel_count(self) -> Size { @mirror.screen.bounds().pixel_count() }

pub fn Desk.admit_workstation(edit self, handled: Size) {
  // It's sent the clicks again from the first that it hasn't handled.
  claim succeeds == (handled <= old @clicks.ever_sent)
  claim if succeeds {
    @clicks.handled == max(handled, old @clicks.handled) and @clicks.sent == @clicks.handled
  }

  claim if succeeds { @clicks.owes_let_go == @clicks.let_gos.has(@clicks.handled) }
  claim @clicks.accepted == old @clicks.accepted
  claim if fails { identical(self, old self) }

  // It hasn't asked for a move, and knows no position.
  claim if succeeds {
    not @workstation.wants_move and @workstation.known_position is none
  }

  // It's to hold each key that the confirmed clicks have left down, once, and lowest first.
  claim if succeeds {
    keys = @workstation.keys_to_hold
    (every key: u16 { keys.has(key) == @clicks.keys_to_hold.has(key) })
      and every i in 1..keys.size { keys[i - 1] < keys[i] }
  }

  @clicks.resume(handled) catch _ { fail Refusal.bad_click }
  @workstation = Workstation { keys_to_hold: @clicks.keys_to_hold.keys().sorted() }
}

pub fn Desk.admit_viewer(edit self) {
  claim @viewer.sent.is_empty() and @viewer.credit == 0 and @viewer.position is none
  claim not @viewer.wants_compression
  claim @clicks.has_let_go(old @clicks)

  @clicks.let_go()
  @viewer = Viewer {}
  @mirror.reset_viewer()
}

// The viewer's connection has ended.
pub fn Desk.dismiss_viewer(edit self) {
  claim @viewer.position is none
  claim @clicks.has_let_go(old @clicks)

  @clicks.let_go()
  @viewer.position = none
}

pub fn Desk.hear_workstation(edit self, message: Message) {
  claim if fails { identical(self, old self) }
  claim match message {
    :screen(width, height) => succeeds
      and @mirror.screen.bounds() == Rect(0, 0, width, height)
      and picture.is_black(@mirror.screen)
    :draw(drawing) => if drawing.is_inside((old @mirror.screen).bounds()) {
      succeeds and drawing.turns(old @mirror.screen, @mirror.screen)
    } else {
      fails
    }
    else => identical(@mirror.screen, old @mirror.screen)
  }

  claim message is :screen(_, _) | :draw(_) or identical(@mirror, old @mirror)

  // Only a confirmation touches the clicks.
  claim if message is :handled(number) {
    succeeds == (number <= old @clicks.ever_sent)
      and (fails or @clicks.handled == max(number, old @clicks.handled))
      and @clicks.sent == max(old @clicks.sent, @clicks.handled)
      and @clicks.accepted == old @clicks.accepted
      and (@clicks.sent > old @clicks.sent or @clicks.owes_let_go == old @clicks.owes_let_go)
  } else {
    identical(@clicks, old @clicks)
  }

  claim @workstation.wants_move == (old @workstation.wants_move or message is :next_move)
  claim if message is :next_move { succeeds }
  claim if message is :compress { fails :bad_message }

  match message {
    :screen(width, height) => {
      @mirror = Mirror(0, 0)  // The old screen goes first, so that there needn't be room for two.
      @mirror = Mirror(width, height)
      @viewer.knows_size = false
    }
    :draw(drawing) => {
      if not drawing.is_inside(@mirror.screen.bounds()) { fail Refusal.off_screen }
      @mirror.draw(drawing)
    }
    :handled(number) => @clicks.confirm(number) catch _ { fail Refusal.bad_click }
    :next_move => @workstation.wants_move = true
    else => fail Refusal.bad_message
  }
}

pub fn Desk.hear_viewer(edit self, message: Message) {
  claim if fails { identical(self, old self) }

  // The next click is always accepted, and joins the end of the queue.
  claim if message is :click(click) and click.number == old @clicks.accepted + 1 {
    succeeds
      and @clicks.waiting == old @clicks.waiting + [click]
      and @clicks.sent == old @clicks.sent
      and @clicks.owes_let_go == old @clicks.owes_let_go
  } else {
    identical(@clicks, old @clicks)
  }

  claim match message {
    :pointer(point) => succeeds and @viewer.position == point
    :click(click) => fails or @viewer.position == click.point
    else => @viewer.position == old @viewer.position
  }

  claim if message is :credit(bytes) and old @viewer.credit + bytes <= 0xff_ff_ff_ff {
    succeeds and @viewer.credit == old @viewer.credit + bytes and not @viewer.needs_credit
  } else {
    @viewer.credit == old @viewer.credit
  }

  // Asking for compression always works, and changes nothing else.
  claim @viewer.wants_compression == (old @viewer.wants_compression or message is :compress)
  claim if message is :compress {
    succeeds and identical(self, Desk {
      ..old self,
      viewer: Viewer { ..old @viewer, wants_compression: true },
    })
  }

  claim @work_left() == (old self).work_left()

  match message {
    :pointer(point) => @viewer.position = point
    :click(click) => {
      @clicks.accept(click) catch _ { fail Refusal.bad_click }
      @viewer.position = click.point
    }
    :credit(bytes) => {
      @viewer.credit = @viewer.credit.checked_add(bytes) else fail Refusal.bad_message
      @viewer.needs_credit = false
    }
    :compress => @viewer.wants_compression = true
    else => fail Refusal.bad_message
  }
}
