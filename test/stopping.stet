// Runs the built server, to see that a call stops when its client leaves or the server shuts down.
import exec
import io
import net
import tasks
import ./harness {
  beside, count, ensure, next_line, read_reply, script_port, start_calls, start_server, stop_server,
  working, wrap,
}
import ./requests { slow_requests }

fn main() {
  port = script_port()
  server = start_server(port)
  for line in slow_requests() { closing_stops_the_call(port, server, line) }
  shutdown_during_every_call(port, server)
}

// The calls would take over a minute, so a server that rests sooner has dropped them. There are so
// many that none of them reaches its next result meanwhile.
fn closing_stops_the_call(port: net.Port, server: exec.Child, line: Text) {
  if not io.exists("/proc/self/stat") {
    Log.line("skipped: this system doesn't show how busy the server is")
    return
  }

  beside(port, 32, line, () => ensure(is_busy(server), "a call runs while its client is there"))
  for _ in 0..=5 {
    if not is_busy(server) { return }
  }

  panic("expected: a call stops within 5 seconds of its client leaving")
}

// Whether the server uses over 20 ms of the next second.
fn is_busy(server: exec.Child) -> Bool {
  before = processor_time(server)
  _ = tasks.sleep(1s)
  processor_time(server) - before > 2
}

// In hundredths of a second, for all of the server's threads.
fn processor_time(server: exec.Child) -> Int {
  status = io.read_text("/proc/{Exec.pid(server)}/stat")
  fields = status.words().list()
  fields[13..15].sum(field => field.to_int() else panic("a time is a number"))
}

// There are so many calls that they take turns, and no mode can finish in the time that's left.
fn shutdown_during_every_call(port: net.Port, take server: exec.Child) {
  lines = slow_requests()
  sockets = start_calls(port, 16 * lines.size, lines)
  var connections = sockets.map(socket => wrap(socket))
  ensure(next_line(edit connections[1]) == working, "a quiet search has a heartbeat")
  stop_server(server)
  for edit connection in connections {
    ensure(count(read_reply(edit connection), "shutting_down") == 1, "each client is told why")
  }
}
