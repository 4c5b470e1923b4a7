// Handles one connection, which makes one call at a time.
import net
import tasks
import server/listener
import ./check { check }
import ./model { Mode }
import ./protocol { Event, Model, Problem, Request, in_mode, max_line_size, summarize }
import ./reply
import ./search
import ./turns

pub const options: listener.Options = listener.Options {
  shutdown_timeout: 4s,
  // Calls run for minutes, on other threads, so a new client mustn't wait in line behind them.
  queues_new_callers: false,
  limits: tasks.Limits { cpu: :per_slice(10s), memory: 32 * max_line_size },
}

pub fn handle_connection(edit connection: listener.Connection, time_limit: Duration) {
  loop {
    connection.mark_idle()  // A shutdown doesn't wait for a connection that is between requests.
    line = read_request(edit connection)
    request = protocol.parse_request(line) catch problem {
      connection.send(Event.error(problem).line())
      if problem.code is :not_json { return }  // The client may be speaking some other protocol.
      continue
    }

    answer(edit connection, request, time_limit)
    connection.send(Event.done.line())
  }
}

// The end of the input ends a line too, so a client's last request needs no newline.
fn read_request(edit connection: listener.Connection) -> List<u8> {
  connection.read_line(max_line_size) catch :closed {
    if connection.buffered_size() == 0 { fail listener.EndReason.closed }
    if connection.buffered_size() > max_line_size { fail listener.EndReason.too_long }
    connection.read_some(max_line_size)
  }
}

fn answer(edit connection: listener.Connection, request: Request, time_limit: Duration) {
  turns.begin_call()
  match request {
    :model(_) => connection.send(Event.model(Model { assumptions: model.assumptions }).line())
    :check(system) => for mode in system.modes { check_mode(edit connection, mode) }
    :order(system) => search.run(edit connection, :order, system.modes, time_limit)
    :growth(system) => search.run(edit connection, :growth, system.modes, time_limit)
  }
}

fn check_mode(edit connection: listener.Connection, mode: Mode) {
  // Each task's report names all the tasks above it, so a short request can have a large answer.
  connection.reserve_memory(128 * mode.tasks.size * mode.tasks.size)
  report = reply.compute(edit connection, () => check(mode.tasks))
  for task in report.tasks { reply.send(edit connection, :task(in_mode(mode, task))) }
  reply.send(edit connection, :checked(summarize(mode, report)))
}

// The listener calls this whenever a connection ends, unless handle_connection returned normally.
pub fn send_goodbye(socket: net.Conn, reason: listener.EndReason) {
  problem = match reason {
    :full => Problem { code: :full, message: "the server is full, so try again later" }
    :too_long => Problem { code: :too_long, message: "a line has at most {max_line_size} bytes" }
    :draining => Problem { code: :shutting_down, message: "the server is shutting down" }
    :idle | :stopped(_) | :closed | :aborted => return
  }

  _ = Net.write(socket, Event.error(problem).line())
}
