// Handles one connection: it signs the client in, and then carries messages to and from its desk.
import net
import tasks
import server/auth_throttle
import server/config
import server/listener { Connection }
import ./relay { Desks, Session }
import ./wire { Refusal }

pub const options: listener.Options = listener.Options {
  shutdown_timeout: 4s,
  files_per_connection: 0,
  memory_per_connection: 256 << 10,
}

pub data Tokens { workstations: config.Tokens, viewers: config.Tokens }

pub fn handle_connection(edit connection: Connection, tokens: Tokens) {
  {
    session = sign_in(edit connection, tokens)
    exchange_messages(edit connection, session)
  } catch Refusal(reason) {
    connection.send(wire.encode(:goodbye(reason)))
  }
}

fn sign_in(edit connection: Connection, tokens: Tokens) -> Session {
  connection.mark_idle()
  size = connection.read_exact(wire.header_size).load_be16(0)
  hello = wire.decode(connection.read_exact(size)) else fail Refusal.bad_message
  match hello {
    :workstation(token) => {
      Desks.join(desk_for_token(connection, token, tokens.workstations), :workstation)
    }
    :viewer(token) => Desks.join(desk_for_token(connection, token, tokens.viewers), :viewer)
    else => fail Refusal.bad_message
  }
}

fn desk_for_token(connection: Connection, token: Str, tokens: config.Tokens) -> Text {
  match auth_throttle.verify_token_text(connection.socket, token, tokens) {
    :valid(desk_name) => desk_name
    :invalid => fail Refusal.bad_token
    :try_later => fail Refusal.try_later
  }
}

fn exchange_messages(edit connection: Connection, session: Session) {
  connection.send(wire.encode(:welcome))
  connection.mark_idle()
  event =
    connection.wait_for_input_or(session.changes(), forever, () => not Desks.is_current(session))
  fail if event is :input { Refusal.bad_message } else { Refusal.replaced }
}

// The listener calls this whenever a connection ends, unless handle_connection returned normally.
pub fn send_goodbye(socket: net.Conn, reason: listener.EndReason) {
  match reason {
    :full | :draining => _ = Net.write(socket, wire.encode(:goodbye(:try_later)))
    :idle | :too_long | :stopped(_) | :closed | :aborted => {}
  }
}
