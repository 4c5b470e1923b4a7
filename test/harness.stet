// Starts the built server for a script, and calls it.
import exec
import net
import server/listener { Connection }

pub const done = `{"event":"done"}`
pub const working = `{"event":"working"}`

pub fn start_server(
  port: net.Port,
  search_seconds: Int = 300,
  variables: List<exec.EnvVar> = [],
) -> exec.Child {
  program = Env.get("PROGRAM") else panic("PROGRAM isn't set")
  command = exec.any_program(program, [
    "--listen",
    "127.0.0.1:{port}",
    "--search-seconds",
    "{search_seconds}",
  ])
  :started(server) = exec.start(command, exec.Start {
    output: :pipe,
    error: :inherit,
    settings: variables,
  }) else panic("the server didn't start")

  ensure(Exec.stream(server, :output)?.next() is not none, "the server starts")
  server
}

pub fn start_small_server(port: net.Port, memory: Setting, search_seconds: Int) -> exec.Child {
  limit = exec.EnvVar { name: "STET_MEMORY", value: memory }
  start_server(port, search_seconds, variables: [limit])
}

pub fn stop_server(take server: exec.Child) {
  ensure(exec.stop(server, :term, 10s) is :exited(0), "the server stops cleanly")
}

pub fn port_after(port: net.Port) -> net.Port {
  net.Port.of(Int(port) + 1) else panic("there's no next port")
}

pub fn call(port: net.Port, line: Str) -> List<Text> {
  socket = net.connect("127.0.0.1", port)
  var connection = send(socket, line)
  read_reply(edit connection)
}

pub fn ending_of(port: net.Port, line: Str) -> Text {
  reply = call(port, line) catch _ { panic("expected: no client is cut off") }
  reply[reply.size - 1]
}

pub fn send(socket: net.Conn, line: Str) -> Connection {
  var connection = listener.wrap_outgoing(socket.id(), 60s)
  connection.send("{line}\n")
  connection.flush()
  connection
}

pub fn next_line(edit connection: Connection) -> Text { connection.read_line(1 << 26).utf8_lossy() }

pub fn read_reply(edit connection: Connection) -> List<Text> {
  var lines = List<Text>()
  loop {
    line = next_line(edit connection)
    lines.push(line)
    if line == done or line.starts_with(`{"event":"error"`) { return lines }
  }
}

pub fn count(lines: [Text], part: Str) -> Int { lines.count(line => line.contains(part)) }

pub fn ensure(holds: Bool, expectation: Str) {
  if not holds { panic("expected: {expectation}") }
}
