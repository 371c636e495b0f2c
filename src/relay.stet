// The state that all connections share: the desks, and which connection speaks for each end of one.
import tasks
import ./wire { Refusal }

const desk_changed = tasks.Notify.new()

// Desks are edited in place, since shared_state would copy a whole screen for each change.
pub shared port Desks = Relay { join, is_current }

pub type Role = workstation | viewer

// A connection's right to one end of one desk. It lapses when another connection joins there.
pub type Session { desk_name: Text, role: Role, id: Int }

// Is woken whenever the session may have something to do.
pub fn Session.changes(self) -> tasks.Notify { desk_changed.derive_from_text(@desk_name) }

// A desk, and the ids of its latest sessions.
type Entry { workstation_id: Int = 0, viewer_id: Int = 0 }

pub type Relay { entries: Map<Text, Entry> = Map(), last_id: Int = 0 }

pub fn Relay.new() -> Relay { Relay {} }

pub fn Relay.join(edit self, desk_name: Str, role: Role) -> Session fails Refusal {
  @last_id += 1
  match role {
    :workstation => @entries.get_or_insert(desk_name, Entry {}).workstation_id = @last_id
    :viewer => {
      edit entry = @entries.get(desk_name) else fail Refusal.no_workstation
      entry.viewer_id = @last_id
    }
  }

  session = Session { desk_name, role, id: @last_id }
  session.changes().wake_all()
  session
}

pub fn Relay.is_current(self, session: Session) -> Bool {
  entry = @entries.get(session.desk_name) else return false
  match session.role {
    :workstation => entry.workstation_id == session.id
    :viewer => entry.viewer_id == session.id
  }
}
