// Handles one connection, which makes one call at a time.
import cores
import net
import tasks
import server/listener
import ./check { Report, check }
import ./memory
import ./model { Mode }
import ./protocol { Event, Model, Problem, in_mode, max_line_size, summarize }
import ./reply
import ./request { Request, parse_request }
import ./search
import ./turns

const max_line_time = 60s

pub const options: listener.Options = listener.Options {
  request_read_timeout: max_line_time,
  shutdown_timeout: 4s,
  // Calls run for minutes, on other threads, so a new client mustn't wait in line behind them.
  queues_new_callers: false,
  // The listener admits as many connections as would fill half of the memory at this size. Each
  // really takes about half of it, apart from its call, so this leaves room for the calls' budgets.
  memory_per_connection: 64 << 10,
  limits: tasks.Limits { cpu: :per_slice(10s), memory: 32 * max_line_size },
}

// A line is read in pieces, so that the connection's own buffer, which no share covers, stays
// small.
const read_piece_size = 16 << 10

pub fn handle_connection(edit connection: listener.Connection, time_limit: Duration) {
  loop {
    connection.mark_idle()  // A shutdown doesn't wait for a connection that is between requests.
    _ = connection.peek(1)  // A client that's idle is closed here, with no error.
    holder = memory.for_request()
    request = read_request(edit connection, holder) catch Problem(problem) {
      connection.send(Event.error(problem).line())

      // After any other problem, the client is partway through a line or isn't speaking JSON.
      if problem.code is :invalid { continue } else { return }
    }

    answer(edit connection, request, time_limit)
    connection.send(Event.done.line())
  }
}

// Reads a request whose first byte has arrived, and sets aside the memory for its call.
fn read_request(edit connection: listener.Connection, holder: memory.Holder) -> Request {
  // The listener says `:idle` both when no request comes and when one takes too long to arrive.
  // This one has begun, so its client is too slow, and is owed an error.
  line = read_line(edit connection, holder) catch :idle {
    message = "a line has to arrive within {max_line_time.seconds()} seconds"
    fail Problem { code: :too_slow, message }
  }

  if not holder.fit_request(line.size) { reply.refuse(edit connection) }
  request = parse_request(line)
  if not holder.fit_call(line.size, request) { reply.refuse(edit connection) }
  request
}

// Refuses the call if there's no memory for the rest of the line.
fn read_line(edit connection: listener.Connection, holder: memory.Holder) -> List<u8> {
  var line = List<u8>()
  while not read_piece(edit connection, edit line) {
    if not holder.fit_request(line.size) {
      // A client may not read until it has sent its line, and would be reset if we closed now.
      drop_line(edit connection, edit line) catch :closed {}
      reply.refuse(edit connection)
    }
  }

  line
}

// Frees what has been read, and reads on to the line's end. If `skip_line` ran out of time, it
// would leave the connection unable to send the error.
fn drop_line(edit connection: listener.Connection, edit line: List<u8>) {
  loop {
    line = []
    if read_piece(edit connection, edit line) { return }
  }
}

// Returns whether the line has ended. The end of the input ends it too, so a client's last request
// needs no newline.
fn read_piece(edit connection: listener.Connection, edit line: List<u8>) -> Bool {
  size = min(read_piece_size, max_line_size - line.size)
  last_piece = connection.read_line(size) catch reason {
    if reason is not :too_long | :closed { fail reason }
    if connection.buffered_size() == 0 {
      if line.is_empty() { fail reason }
      return true
    }

    if size == 0 { fail listener.EndReason.too_long }
    line.extend(connection.read_some(size))
    return false
  }

  line.extend(last_piece)
  true
}

fn answer(edit connection: listener.Connection, request: Request, time_limit: Duration) {
  turns.begin_call()
  match request {
    :model => connection.send(Event.model(Model { assumptions: model.assumptions }).line())
    :check(modes) => for mode in modes { check_mode(edit connection, mode) }
    :order(modes) => search.run(edit connection, :order, modes, time_limit)
    :growth(modes, margin) => search.run(edit connection, :growth(margin), modes, time_limit)
    :plan(modes) => search.run_plan(edit connection, modes, time_limit)
  }
}

fn check_mode(edit connection: listener.Connection, mode: Mode) {
  (_holder, report) =
    reply.wait(edit connection, () => make_report(mode)) else reply.refuse(edit connection)
  for task in report.tasks { reply.send(edit connection, :task(in_mode(mode.name, task))) }
  reply.send(edit connection, :checked(summarize(mode, report)))
}

// Returns the report with the memory that's set aside for it, or none if there's no room.
fn make_report(mode: Mode) -> (memory.Holder, Report)? {
  holder = try memory.wait_for_report(mode.tasks.size)
  report = cores.compute(() => check(mode.tasks)) else fail listener.EndReason.aborted
  (holder, report)
}

// The listener calls this whenever a connection ends, unless handle_connection returned normally.
pub fn send_goodbye(socket: net.Conn, reason: listener.EndReason) {
  problem = match reason {
    :full => Problem { code: :full, message: "the server is full, so try again later" }
    :too_long => Problem { code: :too_long, message: "a line has at most {max_line_size} bytes" }
    :draining => Problem { code: :shutting_down, message: "the server is shutting down" }
    :idle => return  // No request had begun, or `read_request` would have made this `too_slow`.
    :stopped(_) | :closed | :aborted => return
  }

  _ = Net.write(socket, Event.error(problem).line())
}
