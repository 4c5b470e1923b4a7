// Runs the built server, for what a simulation can't show: real sockets, sizes and running times.
import json
import net
import tasks
import ./harness {
  call, connect, count, done, ensure, plan_event, port_after, reply_on, script_port, send,
  send_part, start_server, start_small_server, stop_server,
}
import ./requests {
  largest, many_resources, mode, model_call, repeated, request, slow_requests, task, with_field,
}

fn main() {
  port = script_port()
  server = start_server(port)
  largest_requests(port)
  largest_plan(port)
  many_clients(port)
  overlong_line(port)
  longest_line_with_no_newline(port)
  long_calls_hold_nobody_up(port)
  stop_server(server)

  small_port = port_after(port)
  small = start_small_server(small_port, "200M")
  large_answers_share_the_memory(small_port)
  stop_server(small)

  least_port = port_after(small_port)
  least = start_small_server(least_port, "100M")
  most_ceilings_fit_in_the_least_memory(least_port)
  stop_server(least)
}

fn largest_requests(port: net.Port) {
  checked = call(port, repeated("check", largest()))
  ensure(count(checked, `"verdict":"passes"`) == 32 * 257, "every task and mode passes")
  ensure(count(checked, `"bound":{"ticks":256000,`) == 32, "the lowest task waits for all")
  orders = call(port, repeated("order", largest()))
  ensure(count(orders, `"result":"found"`) == 32, "orders are found")
  rooms = call(port, repeated("growth", largest()))
  ensure(count(rooms, `"spare_ticks":744000,`) == 32 * 256, "each task can take the idle time")
}

fn largest_plan(port: net.Port) {
  start = Clock.monotonic()
  event = plan_event(port, repeated("plan", largest()))
  ensure(Clock.monotonic() - start < 60s, "the largest plan takes under a minute")

  priorities = json.encode(List.filled_by(256, i => "t{i.zero_pad(3)}"))
  ceilings = List
    .filled_by(32, i => "r{i}")
    .sorted()
    .map(resource => `{"resource":"` + resource + `","task":"t000"}`)
  ensure(
    event
      == `{"event":"plan","result":"found","margin_percent":290,"priorities":`
        + priorities
        + `,"ceilings":[`
        + ceilings.join(",")
        + `],"exact":true,`
        + `"limited_by":{"mode":"m0","task":"t255","verdict":"overloaded"}}`,
    "it has the most margin, and its ties go by name",
  )

  line = with_field(repeated("check", largest()), "priorities", priorities)
  checked = call(port, with_field(line, "margin_percent", "290"))
  ensure(count(checked, `"verdict":"passes"`) == 32 * 257, "it passes the check")

  // That margin leaves 1,600 idle ticks, and 410 more of a task's own take 1,599 of them.
  growth = with_field(repeated("growth", largest()), "priorities", priorities)
  rooms = call(port, with_field(growth, "margin_percent", "290"))
  ensure(
    count(rooms, `"spare_ticks":410,"max_running_time":1410,`) == 32 * 256,
    "each task can take the idle time that the margin leaves",
  )
}

// The first has the most resources. The second's names are escaped, so its event is over 60 MB.
fn most_ceilings_fit_in_the_least_memory(port: net.Port) {
  for (holds, padding) in [(32, ""), (19, `\u0001`.repeat(60))] {
    modes = many_resources(holds, i => "t{i.zero_pad(3)}{padding}")
    event = plan_event(port, request("plan", modes))
    ensure(event.count(`{"resource":`) == 32 * 256 * holds, "every resource has its ceiling")
    ensure(event.ends_with(`"verdict":"overloaded"}}`), "the event is whole")
  }
}

fn many_clients(port: net.Port) {
  tasks.each_index(100, i => {
    reply = call(port, request("growth", [mode("m", [task("t", 1000, i + 1, 1000)])]))
    ensure(count(reply, `"spare_ticks":` + "{999 - i},") == 1, "each client gets its own answer")
  })
}

// Each answer names 32,640 preemptions, and all of them together wouldn't fit.
fn large_answers_share_the_memory(port: net.Port) {
  list = List.filled_by(256, i => task("t{i}".pad_end(64, '-'), 1_000_000, 1, 1_000_000))
  line = request("check", [mode("m", list)])
  tasks.each_index(100, _ => {
    ensure(count(call(port, line), `"verdict":"passes"`) == 257, "each client gets all its answer")
  })
}

fn overlong_line(port: net.Port) {
  reply = call(port, " ".repeat((8 << 20) + 1))
  ensure(reply[0].contains(`"code":"too_long"`), "a long line is refused")
}

fn longest_line_with_no_newline(port: net.Port) {
  for (size, expected) in [(8 << 20, `"event":"model"`), ((8 << 20) + 1, `"code":"too_long"`)] {
    socket = connect(port)
    send_part(socket, model_call.pad_end(size))
    _ = Net.shutdown(socket)
    ensure(reply_on(socket)[0].contains(expected), "a last line has the same limit")
  }
}

// Every other client asks for something quick, and none of them has to wait for the long calls.
fn long_calls_hold_nobody_up(port: net.Port) {
  lines = slow_requests()
  quick = model_call.pad_end(25_000)  // A mode of 256 tasks is about this long.
  sockets = List.filled_by(32 * lines.size, _ => connect(port))
  for at, socket in sockets {
    start = Clock.monotonic()
    send(socket, if at % 2 == 0 { lines[at / 2 % lines.size] } else { quick })
    if at % 2 == 1 { ensure(reply_on(socket).last() == done, "it's answered") }
    ensure(Clock.monotonic() - start < 5s, "a request is read without waiting for other calls")
  }
}
