// Starts the built server for a script, and calls it.
import exec
import net
import settings
import server/listener { Connection }

pub const done = `{"event":"done"}`
pub const working = `{"event":"working"}`

pub fn script_port() -> net.Port { settings.port("PORT") else panic("PORT isn't set") }

pub fn start_server(port: net.Port, search_seconds: Int = 300) -> exec.Child {
  start(port, search_seconds, [])
}

pub fn start_small_server(
  port: net.Port,
  memory: Setting,
  search_seconds: Int = 300,
) -> exec.Child {
  start(port, search_seconds, [exec.EnvVar { name: "STET_MEMORY", value: memory }])
}

fn start(port: net.Port, search_seconds: Int, variables: List<exec.EnvVar>) -> exec.Child {
  command = server_command(["--listen", "127.0.0.1:{port}", "--search-seconds", "{search_seconds}"])
  :started(server) = exec.start(command, exec.Start {
    output: :pipe,
    error: :inherit,
    settings: variables,
  }) else panic("the server didn't start")

  ensure(Exec.stream(server, :output)?.next() is not none, "the server starts")
  server
}

pub fn server_command(arguments: List<Text>) -> exec.Command {
  program = Env.get("PROGRAM") else panic("PROGRAM isn't set")
  exec.any_program(program, arguments)
}

pub fn stop_server(take server: exec.Child) {
  ensure(exec.stop(server, :term, 10s) is :exited(0), "the server stops cleanly")
}

pub fn port_after(port: net.Port) -> net.Port {
  net.Port.of(Int(port) + 1) else panic("there's no next port")
}

pub fn call(port: net.Port, line: Str) -> List<Text> {
  socket = connect(port)
  send(socket, line)
  reply_on(socket)
}

pub fn ending_of(port: net.Port, line: Str) -> Text {
  reply = call(port, line) catch _ { panic("expected: no client is cut off") }
  reply[reply.size - 1]
}

// Returns the one event that comes before `done`.
pub fn plan_event(port: net.Port, line: Str) -> Text {
  [event, last] = call(port, line) else { panic("expected: a plan is one event") }

  ensure(last == done, "a plan ends with done")
  event
}

// Runs `work` while some clients each wait for a reply to `line`, and then closes their
// connections.
pub fn beside<R, E>(port: net.Port, clients: Size, line: Text, work: fn() -> R fails E) -> R {
  _sockets = start_calls(port, clients, [line])
  work()
}

// Each client sends the next of the lines, and stays for as long as its socket is kept.
pub fn start_calls(port: net.Port, clients: Size, lines: [Text]) -> List<net.Conn> {
  sockets = List.filled_by(clients, _ => connect(port))
  for at, socket in sockets { send(socket, lines[at % lines.size]) }
  sockets
}

pub fn connect(port: net.Port) -> net.Conn { net.connect("127.0.0.1", port) }

pub fn send(socket: net.Conn, line: Str) { send_part(socket, "{line}\n") }

pub fn send_part(socket: net.Conn, text: Str) {
  var connection = wrap(socket)
  connection.send(text)
  connection.flush()
}

pub fn wrap(socket: net.Conn) -> Connection { listener.wrap_outgoing(socket.id(), 60s) }

pub fn next_line(edit connection: Connection) -> Text { connection.read_line(1 << 26).utf8_lossy() }

// Reads the only reply that's left on a socket.
pub fn reply_on(socket: net.Conn, max_quiet: Duration = forever) -> List<Text> {
  var connection = wrap(socket)
  read_reply(edit connection, max_quiet)
}

// Returns the next reply's events, apart from `working`, which only counts as breaking a silence.
pub fn read_reply(edit connection: Connection, max_quiet: Duration = forever) -> List<Text> {
  var events = List<Text>()
  loop {
    since = Clock.monotonic()
    event = next_line(edit connection)
    ensure(Clock.monotonic() - since < max_quiet, "a call is never quiet for {max_quiet}")
    if event != working { events.push(event) }
    if event == done or event.starts_with(`{"event":"error"`) { return events }
  }
}

pub fn count(lines: [Text], part: Str) -> Int { lines.count(line => line.contains(part)) }

pub fn ensure(holds: Bool, expectation: Str) {
  if not holds { panic("expected: {expectation}") }
}
