// What scripts use to start the built relay, and to play its two ends over real sockets.
import error
import exec
import net
import server/listener { Connection }
import ./samples { click_at }
import /src/geometry { Point, max_side }
import /src/wire { Message }

pub const patience = 60s

pub fn with_relay(
  port: net.Port,
  memory: Setting,
  check: fn() fails listener.EndReason | error.Error,
) {
  program = Env.get("PROGRAM") else panic("PROGRAM isn't set")
  command = exec.any_program(program, ["--listen", "127.0.0.1:{port}"])
  start = exec.Start {
    output: :pipe,
    error: :inherit,
    settings: [
      exec.EnvVar {
        name: "WORKSTATION_TOKENS",
        value: "ann:office-0123456789,bob:annex-0123456789a",
      },
      exec.EnvVar { name: "VIEWER_TOKENS", value: "ann:home-0123456789ab" },
      exec.EnvVar { name: "STET_MEMORY", value: memory },
    ],
  }

  :started(server) = exec.start(command, start) else panic("the relay didn't start")
  if Exec.stream(server, :output)?.next() is none { panic("the relay didn't start") }

  check()
  if exec.stop(server, :term, 10s) is not :exited(0) { panic("the relay didn't stop cleanly") }
}

pub fn sign_in(port: net.Port, hello: Message) -> net.Conn {
  socket = net.connect("127.0.0.1", port)
  var connection = listener.wrap_outgoing(socket.id(), patience)
  send(edit connection, hello)
  if receive(edit connection) is not :welcome(_) { panic("a sign-in was refused") }
  socket
}

pub fn send(edit connection: Connection, message: Message) { connection.send(wire.encode(message)) }

pub fn receive(edit connection: Connection) -> Message {
  size = connection.read_exact(wire.header_size).load_be16(0)
  wire.decode(connection.read_exact(size)) else panic("the relay sent a malformed message")
}

// These clicks take the pointer all over the largest screen.
pub fn roaming_click(number: Size) -> Message {
  :click(click_at(number, Point { x: number * 7 % max_side, y: number * 3 % max_side }))
}
