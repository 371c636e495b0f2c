// What a desk's workstation is sent: any keys to hold again, then the clicks and let-gos that are
// due, and last a move.
part of desk

// What the relay knows of the workstation's current connection.
type Workstation {
  keys_to_hold: List<u16> = [],  // until it has been sent a `:hold` for each
  wants_move: Bool = false,
  known_position: Point? = none,  // the last that it was sent, in a move or a click
}

pub fn Desk.has_workstation_output(self) -> Bool {
  claim result
    == (@workstation.keys_to_hold.size > 0
      or @clicks.sent < @clicks.last_due()
      or @clicks.owes_let_go
      or @due_move() is not none)

  // A workstation that has asked is never left with an old position, unless it's behind with
  // clicks.
  claim if not result and @workstation.wants_move and @viewer.position is some(latest) {
    @workstation.known_position == latest or @clicks.waiting.size > 1024
  }

  not @workstation.keys_to_hold.is_empty() or @clicks.has_due() or @due_move() is not none
}

// Moves aren't queued. The latest position is newer than every click, so it waits for them all.
fn Desk.due_move(self) -> Point? {
  if not @workstation.wants_move or not @clicks.has_sent_all() { return none }
  if @viewer.position == @workstation.known_position { none } else { @viewer.position }
}

pub fn Desk.take_workstation_output(edit self) -> List<u8> {
  spec frames = (old @workstation.keys_to_hold).flat_map(key => wire.frame_of(:hold(key)))
    + (old @clicks).due().flat_map(wire.frame_of)
  spec known = (old @clicks).due_clicks().last()?.point else old @workstation.known_position

  // A move comes last, and just when it's been asked for, no click is left behind, and it's news.
  claim if old @workstation.wants_move
      and @clicks.sent == @clicks.accepted
      and @viewer.position is some(point)
      and point != known {
    result == frames + wire.frame_of(:pointer(point))
      and @workstation == Workstation { wants_move: false, known_position: point }
  } else {
    result == frames
      and @workstation
        == Workstation { wants_move: old @workstation.wants_move, known_position: known }
  }

  claim @clicks.waiting == old @clicks.waiting and @clicks.sent == @clicks.last_due()
  claim not @clicks.owes_let_go

  holds = @workstation.keys_to_hold.flat_map(key => wire.encode(:hold(key)))
  @workstation.keys_to_hold = []
  due = @clicks.take_due()
  if due.last_where(message => message is :click(_)) is some(:click(click)) {
    @workstation.known_position = click.point
  }

  output = holds + due.flat_map(wire.encode)
  point = @due_move() else return output
  @workstation = Workstation { wants_move: false, known_position: point }
  output + wire.encode(:pointer(point))
}
