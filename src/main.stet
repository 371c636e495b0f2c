// screen-relay --listen HOST:PORT
//
// Relays each workstation's screen to a slow viewer, and the viewer's clicks, keys and moves back.
// WORKSTATION_TOKENS and VIEWER_TOKENS each hold `desk:token` pairs, with commas between them.

// A panic while a desk is being edited would end every connection.
must only panic explicitly

import cli
import net
import tasks
import server/config
import server/listener
import ./relay { Desks, Relay }
import ./talk
import ./wire

// The desks are only reached through a connection, which has to sign in.
claim never uses Desks except [talk.handle_connection]

// Every message fits in a frame, so `encode` never reaches its panic.
claim before wire.encode(message) { wire.body_of(message).size <= 0xff_ff }

data Options is cli.Cli {
  listen: net.Address,  // where workstations and viewers connect
}

// The exit code is 2 for a bad option or setting, and 1 for any other failure.
fn main() {
  Options { listen: address } = cli.read<Options>("screen-relay")
  tokens = talk.Tokens {
    workstations: config.tokens_from_env("WORKSTATION_TOKENS"),
    viewers: config.tokens_from_env("VIEWER_TOKENS"),
  }

  with Desks = Relay.new() {
    has_listened = listener.serve(
      address.host,
      address.port,
      talk.options,
      port => Console.line("listening on {address.line_with_port(port)}"),
      connection => talk.handle_connection(edit connection, tokens),
      talk.send_goodbye,
    )
    if not has_listened { tasks.quit(1) }
  }
}
