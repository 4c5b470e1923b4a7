// Runs the built server with a short time limit, which ends a search and never a check.
import json
import net
import ./harness {
  call, connect, count, done, ensure, plan_event, port_after, reply_on, script_port, send,
  start_server, start_small_server, stop_server,
}
import ./requests {
  mode, repeated, request, slow_to_check, slow_to_grow, slow_to_order, slow_to_plan, task,
  with_field,
}

fn main() {
  port = script_port()
  server = start_server(port, search_seconds: 4)
  slow_mode_times_out_alone(port)
  growth_times_out_partway(port)
  growth_times_out_before_its_verdict(port)
  plan_times_out(port)
  stop_server(server)

  half_closed_check_is_answered(port_after(port))
}

fn slow_mode_times_out_alone(port: net.Port) {
  quick_mode = mode("quick", [task("t", 10, 1, 10)])
  socket = connect(port)
  send(socket, request("order", [mode("slow", slow_to_order()), quick_mode]))
  _ = Net.shutdown(socket)  // A client that has no more to send still gets its answers.

  ensure(call(port, request("check", [quick_mode])).last() == done, "a check runs meanwhile")
  reply = reply_on(socket)
  ensure(
    reply == [
      `{"event":"order","mode":"quick","result":"found","order":["t"]}`,
      `{"event":"timed_out","mode":"slow"}`,
      done,
    ],
    "only the slow mode times out",
  )
}

fn growth_times_out_partway(port: net.Port) {
  modes = [mode("slow", slow_to_grow()), mode("quick", [task("t", 10, 1, 10)])]
  reply = call(port, request("growth", modes))
  slow = reply.filter(line => line.contains(`"mode":"slow"`))
  quick = reply.filter(line => line.contains(`"mode":"quick"`))
  ensure(
    slow.size > 1
      and slow.last() == `{"event":"timed_out","mode":"slow","verdict":"passes","load":"99.91%"}`,
    "it times out partway, with its verdict and load",
  )
  ensure(slow[0].contains(`"task":"clock","spare_ticks":0,`), "the clock has no room")
  for at, line in slow[1..slow.size - 1] {
    ensure(line.contains(`"task":"rare` + "{at}" + `","spare_ticks":1745,`), "each room is true")
  }

  ensure(quick.size == 2 and quick[1].contains(`"event":"growth"`), "the quick mode finishes")
  ensure(reply[slow.size + quick.size..] == [done], "nothing else is sent")
}

// Each verdict takes seconds, and all the modes share the cores.
fn growth_times_out_before_its_verdict(port: net.Port) {
  reply = call(port, repeated("growth", slow_to_check()))
  ensure(reply.size == 33 and reply.last() == done, "each mode ends once")
  for at in 0..32 {
    name = `"mode":"m` + "{at}" + `"`
    ensure(
      reply.has(`{"event":"timed_out",` + name + "}")
        or count(reply, name + `,"verdict":"undecided","load":"10.03%"}`) == 1,
      "the verdict and load are both true, or both left out",
    )
  }
}

fn plan_times_out(port: net.Port) {
  ensure(
    plan_event(port, request("plan", [mode("slow", slow_to_plan())]))
      == `{"event":"plan","result":"timed_out"}`,
    "a plan that has found no table gives none",
  )

  holder = task("rare0", 1000, 1, 1000, `{"resource":"bus","ticks":1}`)
  modes = [mode("slow", slow_to_plan(500_000_000)), mode("quick", [holder])]
  event = plan_event(port, request("plan", modes))
  ensure(event.starts_with(`{"event":"plan","result":"timed_out",`), "a later step times out")
  ensure(
    event.ends_with(`"ceilings":[{"resource":"bus","task":"rare0"}],"exact":false}`),
    "it has its ceilings, and isn't exact",
  )

  plan = json.parse(event)
  line = with_field(request("check", modes), "priorities", plan.at("priorities").json())
  checked = call(port, with_field(line, "margin_percent", plan.at("margin_percent").json()))
  ensure(count(checked, `"verdict":"passes"`) == 257 + 2, "its table passes at its margin")
}

// The time limit is only for searches.
fn half_closed_check_is_answered(port: net.Port) {
  server = start_small_server(port, "100M", search_seconds: 1)
  socket = connect(port)
  send(socket, request("check", [mode("m", slow_to_check())]))
  _ = Net.shutdown(socket)

  reply = reply_on(socket, max_quiet: 1500ms)
  ensure(reply.last() == done, "the reply is whole")
  ensure(count(reply, `"event":"task"`) == 256, "every task is reported")
  ensure(reply.size == 258 and reply[256].contains(`"event":"checked"`), "so is the mode")
  stop_server(server)
}
