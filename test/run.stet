// Runs the built server, for what a simulation can't show: real sockets, sizes and running times.
import exec
import io
import json
import net
import settings
import tasks
import ./harness {
  beside, call, connect, count, done, ending_of, ensure, next_line, port_after, read_reply,
  reply_on, send, send_part, start_calls, start_server, start_small_server, stop_server, working,
  wrap,
}
import ./requests {
  largest, many_resources, mode, model_call, repeated, request, slow_to_check, slow_to_grow,
  slow_to_order, slow_to_plan, task, with_field,
}

fn main() {
  port = settings.port("PORT") else panic("PORT isn't set")
  server = start_server(port)
  largest_requests(port)
  largest_plan(port)
  many_clients(port)
  overlong_line(port)
  longest_line_with_no_newline(port)
  for line in long_requests() { closing_stops_the_call(port, server, line) }
  long_calls_hold_nobody_up(port)
  shutdown_during_every_call(port, server)

  hurried_port = port_after(port)
  hurried = start_server(hurried_port, search_seconds: 4)
  slow_mode_times_out_alone(hurried_port)
  growth_times_out_partway(hurried_port)
  growth_times_out_before_its_verdict(hurried_port)
  plan_times_out(hurried_port)
  stop_server(hurried)

  small_port = port_after(hurried_port)
  small = start_small_server(small_port, "200M")
  large_answers_share_the_memory(small_port)
  stop_server(small)

  least_port = port_after(small_port)
  least = start_small_server(least_port, "100M")
  most_ceilings_fit_in_the_least_memory(least_port)
  stop_server(least)
}

fn largest_requests(port: net.Port) {
  checked = call(port, repeated("check", largest()))
  ensure(count(checked, `"verdict":"passes"`) == 32 * 257, "every task and mode passes")
  ensure(count(checked, `"bound":{"ticks":256000,`) == 32, "the lowest task waits for all")
  orders = call(port, repeated("order", largest()))
  ensure(count(orders, `"result":"found"`) == 32, "orders are found")
  rooms = call(port, repeated("growth", largest()))
  ensure(count(rooms, `"spare_ticks":744000,`) == 32 * 256, "each task can take the idle time")
}

// Returns the one event that comes before `done`.
fn plan_event(port: net.Port, line: Str) -> Text {
  [event, last] = call(port, line) else { panic("expected: a plan is one event") }

  ensure(last == done, "a plan ends with done")
  event
}

fn largest_plan(port: net.Port) {
  start = Clock.monotonic()
  event = plan_event(port, repeated("plan", largest()))
  ensure(Clock.monotonic() - start < 60s, "the largest plan takes under a minute")

  priorities = json.encode(List.filled_by(256, i => "t{i.zero_pad(3)}"))
  ceilings = List
    .filled_by(32, i => "r{i}")
    .sorted()
    .map(resource => `{"resource":"` + resource + `","task":"t000"}`)
  ensure(
    event
      == `{"event":"plan","result":"found","margin_percent":290,"priorities":`
        + priorities
        + `,"ceilings":[`
        + ceilings.join(",")
        + `],"exact":true,`
        + `"limited_by":{"mode":"m0","task":"t255","verdict":"overloaded"}}`,
    "it has the most margin, and its ties go by name",
  )

  line = with_field(repeated("check", largest()), "priorities", priorities)
  checked = call(port, with_field(line, "margin_percent", "290"))
  ensure(count(checked, `"verdict":"passes"`) == 32 * 257, "it passes the check")

  // That margin leaves 1,600 idle ticks, and 410 more of a task's own take 1,599 of them.
  growth = with_field(repeated("growth", largest()), "priorities", priorities)
  rooms = call(port, with_field(growth, "margin_percent", "290"))
  ensure(
    count(rooms, `"spare_ticks":410,"max_running_time":1410,`) == 32 * 256,
    "each task can take the idle time that the margin leaves",
  )
}

// The first has the most resources. The second's names are escaped, so its event is over 60 MB.
fn most_ceilings_fit_in_the_least_memory(port: net.Port) {
  for (holds, padding) in [(32, ""), (19, `\u0001`.repeat(60))] {
    modes = many_resources(holds, i => "t{i.zero_pad(3)}{padding}")
    event = plan_event(port, request("plan", modes))
    ensure(event.count(`{"resource":`) == 32 * 256 * holds, "every resource has its ceiling")
    ensure(event.ends_with(`"verdict":"overloaded"}}`), "the event is whole")
  }
}

fn many_clients(port: net.Port) {
  tasks.each_index(100, i => {
    reply = call(port, request("growth", [mode("m", [task("t", 1000, i + 1, 1000)])]))
    ensure(count(reply, `"spare_ticks":` + "{999 - i},") == 1, "each client gets its own answer")
  })
}

// Each answer names 32,640 preemptions, and all of them together wouldn't fit.
fn large_answers_share_the_memory(port: net.Port) {
  list = List.filled_by(256, i => task("t{i}".pad_end(64, '-'), 1_000_000, 1, 1_000_000))
  line = request("check", [mode("m", list)])
  tasks.each_index(100, _ => {
    ensure(count(call(port, line), `"verdict":"passes"`) == 257, "each client gets all its answer")
  })
}

fn overlong_line(port: net.Port) {
  reply = call(port, " ".repeat((8 << 20) + 1))
  ensure(reply[0].contains(`"code":"too_long"`), "a long line is refused")
}

fn longest_line_with_no_newline(port: net.Port) {
  for (size, expected) in [(8 << 20, `"event":"model"`), ((8 << 20) + 1, `"code":"too_long"`)] {
    socket = connect(port)
    send_part(socket, model_call.pad_end(size))
    _ = Net.shutdown(socket)
    ensure(reply_on(socket)[0].contains(expected), "a last line has the same limit")
  }
}

// The calls would take over a minute, so a server that rests sooner has dropped them. There are so
// many that none of them reaches its next result meanwhile.
fn closing_stops_the_call(port: net.Port, server: exec.Child, line: Text) {
  if not io.exists("/proc/self/stat") {
    Log.line("skipped: this system doesn't show how busy the server is")
    return
  }

  beside(port, 32, line, () => ensure(is_busy(server), "a call runs while its client is there"))
  for _ in 0..=5 {
    if not is_busy(server) { return }
  }

  panic("expected: a call stops within 5 seconds of its client leaving")
}

// Whether the server uses over 20 ms of the next second.
fn is_busy(server: exec.Child) -> Bool {
  before = processor_time(server)
  _ = tasks.sleep(1s)
  processor_time(server) - before > 2
}

// In hundredths of a second, for all of the server's threads.
fn processor_time(server: exec.Child) -> Int {
  status = io.read_text("/proc/{Exec.pid(server)}/stat")
  fields = status.words().list()
  fields[13..15].sum(field => field.to_int() else panic("a time is a number"))
}

// Every other client asks for something quick, and none of them has to wait for the long calls.
fn long_calls_hold_nobody_up(port: net.Port) {
  lines = long_requests()
  quick = model_call.pad_end(25_000)  // A mode of 256 tasks is about this long.
  sockets = List.filled_by(32 * lines.size, _ => connect(port))
  for at, socket in sockets {
    start = Clock.monotonic()
    send(socket, if at % 2 == 0 { lines[at / 2 % lines.size] } else { quick })
    if at % 2 == 1 { ensure(reply_on(socket).last() == done, "it's answered") }
    ensure(Clock.monotonic() - start < 5s, "a request is read without waiting for other calls")
  }
}

// There are so many calls that they take turns, and no mode can finish in the time that's left.
fn shutdown_during_every_call(port: net.Port, take server: exec.Child) {
  lines = long_requests()
  sockets = start_calls(port, 16 * lines.size, lines)
  var connections = sockets.map(socket => wrap(socket))
  ensure(next_line(edit connections[1]) == working, "a quiet search has a heartbeat")
  stop_server(server)
  for edit connection in connections {
    ensure(count(read_reply(edit connection), "shutting_down") == 1, "each client is told why")
  }
}

fn slow_mode_times_out_alone(port: net.Port) {
  quick_mode = mode("quick", [task("t", 10, 1, 10)])
  socket = connect(port)
  send(socket, request("order", [mode("slow", slow_to_order()), quick_mode]))
  _ = Net.shutdown(socket)  // A client that has no more to send still gets its answers.

  ensure(call(port, request("check", [quick_mode])).last() == done, "a check runs meanwhile")
  reply = reply_on(socket)
  ensure(
    reply == [
      `{"event":"order","mode":"quick","result":"found","order":["t"]}`,
      `{"event":"timed_out","mode":"slow"}`,
      done,
    ],
    "only the slow mode times out",
  )
}

fn growth_times_out_partway(port: net.Port) {
  modes = [mode("slow", slow_to_grow()), mode("quick", [task("t", 10, 1, 10)])]
  reply = call(port, request("growth", modes))
  slow = reply.filter(line => line.contains(`"mode":"slow"`))
  quick = reply.filter(line => line.contains(`"mode":"quick"`))
  ensure(
    slow.size > 1
      and slow.last() == `{"event":"timed_out","mode":"slow","verdict":"passes","load":"99.91%"}`,
    "it times out partway, with its verdict and load",
  )
  ensure(slow[0].contains(`"task":"clock","spare_ticks":0,`), "the clock has no room")
  for at, line in slow[1..slow.size - 1] {
    ensure(line.contains(`"task":"rare` + "{at}" + `","spare_ticks":1745,`), "each room is true")
  }

  ensure(quick.size == 2 and quick[1].contains(`"event":"growth"`), "the quick mode finishes")
  ensure(reply[slow.size + quick.size..] == [done], "nothing else is sent")
}

// Each verdict takes seconds, and all the modes share the cores.
fn growth_times_out_before_its_verdict(port: net.Port) {
  reply = call(port, repeated("growth", slow_to_check()))
  ensure(reply.size == 33 and reply.last() == done, "each mode ends once")
  for at in 0..32 {
    name = `"mode":"m` + "{at}" + `"`
    ensure(
      reply.has(`{"event":"timed_out",` + name + "}")
        or count(reply, name + `,"verdict":"undecided","load":"10.03%"}`) == 1,
      "the verdict and load are both true, or both left out",
    )
  }
}

fn plan_times_out(port: net.Port) {
  ensure(
    plan_event(port, request("plan", [mode("slow", slow_to_plan())]))
      == `{"event":"plan","result":"timed_out"}`,
    "a plan that has found no table gives none",
  )

  holder = task("rare0", 1000, 1, 1000, `{"resource":"bus","ticks":1}`)
  modes = [mode("slow", slow_to_plan(500_000_000)), mode("quick", [holder])]
  event = plan_event(port, request("plan", modes))
  ensure(event.starts_with(`{"event":"plan","result":"timed_out",`), "a later step times out")
  ensure(
    event.ends_with(`"ceilings":[{"resource":"bus","task":"rare0"}],"exact":false}`),
    "it has its ceilings, and isn't exact",
  )

  plan = json.parse(event)
  line = with_field(request("check", modes), "priorities", plan.at("priorities").json())
  checked = call(port, with_field(line, "margin_percent", plan.at("margin_percent").json()))
  ensure(count(checked, `"verdict":"passes"`) == 257 + 2, "its table passes at its margin")
}

fn long_requests() -> List<Text> {
  [
    repeated("check", slow_to_check()),
    request("order", [mode("slow", slow_to_order())]),
    request("growth", [mode("slow", slow_to_grow())]),
    request("plan", [mode("slow", slow_to_plan())]),
  ]
}
