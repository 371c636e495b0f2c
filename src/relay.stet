// The state that all connections share: the desks, and which connection speaks for each end of one.
part proofs/privacy

import tasks
import ./desk { Desk, PictureFlow }
import ./wire { Message, Refusal }

const desk_changed = tasks.Notify.new()

// Desks are edited in place, since shared_state would copy a whole screen for each change.
pub shared port Desks = Relay {
  join_workstation,
  join_viewer,
  leave,
  has_room_for_click,
  has_key_down,
  added_pixels,
  hear,
  note_backlog,
  has_backlog,
  has_output,
  take_output,
}

pub type Role = workstation | viewer

// A connection's right to one end of one desk. It lapses when another connection joins there.
pub type Session { desk_name: Text, role: Role, id: Int }

// Is woken whenever the session may have something to do.
pub fn Session.changes(self) -> tasks.Notify { desk_changed.derive_from_text(@desk_name) }

// A desk, and the ids of its latest sessions.
type Entry {
  desk: Desk,
  workstation_id: Int = 0,
  viewer_id: Int = 0,
  has_backlog: Bool = false,  // More has arrived from the workstation than the desk has heard.
}

fn Entry.belongs_to(self, session: Session) -> Bool {
  match session.role {
    :workstation => @workstation_id == session.id
    :viewer => @viewer_id == session.id
  }
}

pub type Relay { entries: Map<Text, Entry> = Map() }
  // No desk is forgotten, and nor is a click that hasn't been handled.
  claim every method except [desk_of] {
    every name, earlier in old @entries {
      @entries.get(name) is some(entry) and entry.desk.clicks.has_kept(earlier.desk.clicks)
    }
  }

  // A session that has been replaced never gets its desk back.
  claim every method except [desk_of] {
    every session: Session {
      if (old self).has_replaced(session) { @has_replaced(session) }
    }
  }

spec fn Relay.latest_id(self, desk_name: Str, role: Role) -> Int? {
  entry = try @entries.get(desk_name)
  if role is :viewer { entry.viewer_id } else { entry.workstation_id }
}

spec fn Relay.serves(self, session: Session) -> Bool {
  @latest_id(session.desk_name, session.role) == session.id
}

spec fn Relay.has_replaced(self, session: Session) -> Bool {
  @latest_id(session.desk_name, session.role) is some(latest) and session.id < latest
}

spec fn Relay.differs_only_at(self, earlier: Relay, desk_name: Str) -> Bool {
  every other: Text {
    other == desk_name or identical(@entries.get(other), earlier.entries.get(other))
  }
}

// Is true if the new session has taken over its end of its desk, and is told the last click that's
// there. Every other session goes on as it did.
spec fn Relay.has_admitted(self, earlier: Relay, admission: Admission) -> Bool {
  joined = admission.session
  @serves(joined)
    and admission.last_click == @entries[joined.desk_name].desk.clicks.accepted
    and every session: Session {
      if session.desk_name == joined.desk_name and session.role == joined.role {
        not earlier.serves(session) or @has_replaced(session)
      } else {
        not earlier.serves(session) or @serves(session)
      }
    }
}

pub fn Relay.new() -> Relay { Relay {} }

pub data Admission { session: Session, last_click: Size }

pub fn Relay.join_workstation(edit self, desk_name: Str, handled: Size) -> Admission fails Refusal {
  claim @differs_only_at(old self, desk_name)
  claim if fails { identical(self, old self) }
  claim if succeeds {
    result.session.desk_name == desk_name
      and result.session.role is :workstation
      and @has_admitted(old self, result)
  }

  edit entry = @entries.get_or_insert(desk_name, Entry { desk: Desk(handled) })
  entry.desk.admit_workstation(handled)
  entry.workstation_id += 1
  entry.has_backlog = false
  entry.begin(Session { desk_name, role: :workstation, id: entry.workstation_id })
}

pub fn Relay.join_viewer(edit self, desk_name: Str) -> Admission fails Refusal {
  claim @differs_only_at(old self, desk_name)
  claim if fails { not @entries.has(desk_name) and identical(self, old self) }
  claim if succeeds {
    result.session.desk_name == desk_name
      and result.session.role is :viewer
      and @has_admitted(old self, result)
  }

  // The viewer that it replaces has its keys let go.
  claim if succeeds { Desk.admit_viewer called }

  edit entry = @entries.get(desk_name) else fail Refusal.no_workstation
  entry.desk.admit_viewer()
  entry.viewer_id += 1
  entry.begin(Session { desk_name, role: :viewer, id: entry.viewer_id })
}

fn Entry.begin(self, take session: Session) -> Admission {
  session.changes().wake_all()  // The session that it replaces has to find out.
  Admission { session, last_click: @desk.clicks.accepted }
}

// The session's connection is ending. It's safe to say so more than once.
pub fn Relay.leave(edit self, session: Session) {
  claim @differs_only_at(old self, session.desk_name)

  // A workstation only takes its backlog with it, and an end that has been replaced takes nothing.
  claim if session.role is :viewer and (old self).serves(session) {
    Desk.dismiss_viewer called
  } else if (old self).serves(session) {
    identical(@entries[session.desk_name], Entry {
      ..(old @entries)[session.desk_name],
      has_backlog: false,
    })
  } else {
    identical(self, old self)
  }

  @note_backlog(session, false)
  if session.role is :viewer and edit @desk_of(session) is some(desk) {
    desk.dismiss_viewer()
    session.changes().wake_all()
  }
}

fn Relay.desk_of(self, session: Session) -> edit Desk? {
  edit entry = try @entries.get(session.desk_name)
  if entry.belongs_to(session) { entry.desk } else { none }
}

// This is true if `hear` would refuse the session's click anyway, so that it needn't wait.
pub fn Relay.has_room_for_click(self, session: Session) -> Bool {
  desk = @desk_of(session) else return true
  session.role is :workstation or desk.clicks.has_room()
}

// This is false of a viewer that has been replaced, since its keys have been let go.
pub fn Relay.has_key_down(self, session: Session) -> Bool {
  claim result
    == (session.role is :viewer
      and @serves(session)
      and not @entries[session.desk_name].desk.clicks.keys_down.is_empty())

  desk = @desk_of(session) else return false
  session.role is :viewer and not desk.clicks.keys_down.is_empty()
}

// How many pixels the desk would gain from a new screen, which is 0 if `hear` would refuse it.
pub fn Relay.added_pixels(self, session: Session, pixel_count: Size) -> Size {
  desk = @desk_of(session) else return 0
  if session.role is :workstation { max(pixel_count - desk.pixel_count(), 0) } else { 0 }
}

pub fn Relay.hear(edit self, session: Session, message: Message) fails Refusal {
  claim @differs_only_at(old self, session.desk_name)
  claim (fails :replaced) == not (old self).serves(session)
  claim if fails { identical(self, old self) }

  // The message is heard, and only as coming from the session's own end.
  claim before Desk.hear_workstation(_, heard) { session.role is :workstation and heard == message }
  claim before Desk.hear_viewer(_, heard) { session.role is :viewer and heard == message }
  claim if succeeds {
    Desk.hear_workstation returned _ or Desk.hear_viewer returned _
  }

  edit desk = @desk_of(session) else fail Refusal.replaced
  match session.role {
    :workstation => desk.hear_workstation(message)
    :viewer => desk.hear_viewer(message)
  }

  session.changes().wake_all()
}

// Says whether more has arrived on the session's connection. Only a workstation's counts.
pub fn Relay.note_backlog(edit self, session: Session, has_backlog: Bool) {
  claim @differs_only_at(old self, session.desk_name)
  claim if session.role is :workstation and (old self).serves(session) {
    identical(@entries[session.desk_name], Entry {
      ..(old @entries)[session.desk_name],
      has_backlog,
    })
  } else {
    identical(self, old self)
  }

  edit entry = @entries.get(session.desk_name) else return
  if session.role is :workstation and entry.belongs_to(session) {
    entry.has_backlog = has_backlog
    session.changes().wake_all()
  }
}

// This is false for a session that has been replaced, which learns nothing more of its desk.
pub fn Relay.has_backlog(self, session: Session) -> Bool {
  claim result == (@serves(session) and @entries[session.desk_name].has_backlog)

  @entries.get(session.desk_name) is some(entry) and entry.belongs_to(session) and entry.has_backlog
}

// This is true of a session that has been replaced, so that it wakes and is told.
pub fn Relay.has_output(self, session: Session, flow: PictureFlow) -> Bool {
  claim if not result {
    @entries.get(session.desk_name) is some(entry)
      and not if session.role is :viewer {
        entry.desk.has_viewer_output(flow)
      } else {
        entry.desk.has_workstation_output()
      }
  }

  desk = @desk_of(session) else return true
  match session.role {
    :workstation => desk.has_workstation_output()
    :viewer => desk.has_viewer_output(flow)
  }
}

// Returns frames that the session's connection now has to send.
pub fn Relay.take_output(edit self, session: Session, flow: PictureFlow) -> List<u8> fails Refusal {
  claim @differs_only_at(old self, session.desk_name)
  claim if (old self).serves(session) {
    succeeds
  } else {
    fails :replaced and identical(self, old self)
  }

  // Each end gets its own output, whole.
  claim if succeeds {
    Desk.take_workstation_output returned _ or Desk.take_viewer_output returned _
  }

  claim before Desk.take_workstation_output(_) { session.role is :workstation }
  claim before Desk.take_viewer_output(_, passed) { session.role is :viewer and passed == flow }
  claim every Desk.take_workstation_output(_) returned bytes { succeeds and result == bytes }
  claim every Desk.take_viewer_output(_, _) returned bytes { succeeds and result == bytes }

  edit desk = @desk_of(session) else fail Refusal.replaced
  match session.role {
    :workstation => desk.take_workstation_output()
    :viewer => desk.take_viewer_output(flow)
  }
}
