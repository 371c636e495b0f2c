// Proves that what a connection is told doesn't depend on any desk but its own. Nothing calls this
// code. It makes the same call on two relays, and compares the answers, even if they're refusals.
part of relay

// The operations of `Desks` that take a session. Add a case for each new one.
pub type Call =
  | leave
  | has_room_for_click
  | has_key_down
  | added_pixels(Size)
  | hear(Message)
  | note_backlog(Bool)
  | has_backlog
  | has_output(PictureFlow)
  | take_output(PictureFlow)

type Answer =
  | done
  | truth(Bool)
  | count(Size)
  | bytes(List<u8>)
  | admitted(Admission)
  | refused(Refusal)

inline fn Relay.answer(edit self, session: Session, call: Call) -> Answer {
  match call {
    :leave => {
      @leave(session)
      :done
    }
    :has_room_for_click => :truth(@has_room_for_click(session))
    :has_key_down => :truth(@has_key_down(session))
    :added_pixels(pixel_count) => :count(@added_pixels(session, pixel_count))
    :hear(message) => {
      @hear(session, message) catch reason { return :refused(reason) }
      :done
    }
    :note_backlog(has_backlog) => {
      @note_backlog(session, has_backlog)
      :done
    }
    :has_backlog => :truth(@has_backlog(session))
    :has_output(flow) => :truth(@has_output(session, flow))
    :take_output(flow) =>
      :bytes(@take_output(session, flow) catch reason { return :refused(reason) })
  }
}

inline fn Relay.answer_join(edit self, desk_name: Str, role: Role, handled: Size) -> Answer {
  admission = match role {
    :workstation => @join_workstation(desk_name, handled)
    :viewer => @join_viewer(desk_name)
  } catch reason {
    return :refused(reason)
  }

  :admitted(admission)
}

spec fn agree_on(first: Relay, second: Relay, desk_name: Str) -> Bool {
  identical(first.entries.get(desk_name), second.entries.get(desk_name))
}

// Two relays that agree on a session's desk answer it alike, whatever their other desks hold. They
// still agree afterward, so nothing can leak later either.
pub fn other_desks_change_no_answer(
  edit first: Relay,
  edit second: Relay,
  session: Session,
  call: Call,
) -> ProofOnly<Bool> fails nothing {
  proved require agree_on(first, second, session.desk_name)
  claim result

  first_answer = first.answer(session, call)
  second_answer = second.answer(session, call)
  prove if call is :leave { agree_on(first, second, session.desk_name) }
  prove if call is :hear(_) { agree_on(first, second, session.desk_name) }
  prove if call is :hear(_) { identical(first_answer, second_answer) }
  prove if call is :take_output(_) { agree_on(first, second, session.desk_name) }
  proof_only(identical(first_answer, second_answer) and agree_on(first, second, session.desk_name))
}

// The same goes for signing in.
pub fn other_desks_change_no_admission(
  edit first: Relay,
  edit second: Relay,
  desk_name: Str,
  role: Role,
  handled: Size,
) -> ProofOnly<Bool> fails nothing {
  proved require agree_on(first, second, desk_name)
  claim result

  first_answer = first.answer_join(desk_name, role, handled)
  second_answer = second.answer_join(desk_name, role, handled)
  prove if role is :workstation { identical(first_answer, second_answer) }
  prove if role is :workstation { agree_on(first, second, desk_name) }
  prove if role is :viewer { identical(first_answer, second_answer) }
  prove if role is :viewer { agree_on(first, second, desk_name) }
  proof_only(identical(first_answer, second_answer) and agree_on(first, second, desk_name))
}

// A session that has been replaced changes nothing, and learns nothing but that.
pub fn replaced_session_is_shut_out(
  edit relay: Relay,
  session: Session,
  call: Call,
) -> ProofOnly<Bool> fails nothing {
  proved require relay.has_replaced(session)
  claim result

  expected: Answer = match call {
    :leave | :note_backlog(_) => :done
    :has_room_for_click | :has_output(_) => :truth(true)
    :has_key_down | :has_backlog => :truth(false)
    :added_pixels(_) => :count(0)
    :hear(_) | :take_output(_) => :refused(:replaced)
  }

  answer = relay.answer(session, call)
  proof_only(identical(answer, expected) and identical(relay, old relay))
}
