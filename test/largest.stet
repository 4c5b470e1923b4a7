// Runs the built server on the largest requests and the longest lines.
import json
import net
import ./harness {
  call, connect, count, ensure, plan_event, reply_on, script_port, send_part, start_server,
  stop_server,
}
import ./requests { largest, model_call, repeated, with_field }

fn main() {
  port = script_port()
  server = start_server(port)
  largest_requests(port)
  largest_plan(port)
  overlong_line(port)
  longest_line_with_no_newline(port)
  stop_server(server)
}

fn largest_requests(port: net.Port) {
  checked = call(port, repeated("check", largest()))
  ensure(count(checked, `"verdict":"passes"`) == 32 * 257, "every task and mode passes")
  ensure(count(checked, `"bound":{"ticks":256000,`) == 32, "the lowest task waits for all")
  orders = call(port, repeated("order", largest()))
  ensure(count(orders, `"result":"found"`) == 32, "orders are found")
  rooms = call(port, repeated("growth", largest()))
  ensure(count(rooms, `"spare_ticks":744000,`) == 32 * 256, "each task can take the idle time")
}

fn largest_plan(port: net.Port) {
  start = Clock.monotonic()
  event = plan_event(port, repeated("plan", largest()))
  ensure(Clock.monotonic() - start < 60s, "the largest plan takes under a minute")

  priorities = json.encode(List.filled_by(256, i => "t{i.zero_pad(3)}"))
  ceilings = List
    .filled_by(32, i => "r{i}")
    .sorted()
    .map(resource => `{"resource":"` + resource + `","task":"t000"}`)
  ensure(
    event
      == `{"event":"plan","result":"found","margin_percent":290,"priorities":`
        + priorities
        + `,"ceilings":[`
        + ceilings.join(",")
        + `],"exact":true,`
        + `"limited_by":{"mode":"m0","task":"t255","verdict":"overloaded"}}`,
    "it has the most margin, and its ties go by name",
  )

  line = with_field(repeated("check", largest()), "priorities", priorities)
  checked = call(port, with_field(line, "margin_percent", "290"))
  ensure(count(checked, `"verdict":"passes"`) == 32 * 257, "it passes the check")

  // That margin leaves 1,600 idle ticks, and 410 more of a task's own take 1,599 of them.
  growth = with_field(repeated("growth", largest()), "priorities", priorities)
  rooms = call(port, with_field(growth, "margin_percent", "290"))
  ensure(
    count(rooms, `"spare_ticks":410,"max_running_time":1410,`) == 32 * 256,
    "each task can take the idle time that the margin leaves",
  )
}

fn overlong_line(port: net.Port) {
  reply = call(port, " ".repeat((8 << 20) + 1))
  ensure(reply[0].contains(`"code":"too_long"`), "a long line is refused")
}

fn longest_line_with_no_newline(port: net.Port) {
  for (size, expected) in [(8 << 20, `"event":"model"`), ((8 << 20) + 1, `"code":"too_long"`)] {
    socket = connect(port)
    send_part(socket, model_call.pad_end(size))
    _ = Net.shutdown(socket)
    ensure(reply_on(socket)[0].contains(expected), "a last line has the same limit")
  }
}
