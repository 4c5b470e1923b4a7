// Runs the built server with its least memory, to see that one caller can't shut out the rest.
import net
import tasks
import ./harness {
  beside, call, connect, count, done, ending_of, ensure, reply_on, script_port, send, send_part,
  start_small_server, stop_server,
}
import ./requests {
  calls, largest, many_resources, mode, model_call, repeated, request, shared_resources,
  slow_to_check, slow_to_grow, task,
}

fn main() {
  port = script_port()
  small_calls_beside_the_largest(port)
  abandoned_checks_give_way(port)
}

// Each of these is more than all that the least memory sets aside for requests.
fn small_calls_beside_the_largest(port: net.Port) {
  server = start_small_server(port, "100M", search_seconds: 10)
  lines = calls.map(name => request(name, [mode("m", [task("t", 10, 3, 10)])])) + [model_call]
  for large in [
    repeated("growth", slow_to_grow(shared_resources(30))),
    request("plan", many_resources(32, i => "t{i}")),
  ] {
    socket = connect(port)
    send_part(socket, large[..6_000_000])
    _ = tasks.sleep(500ms)
    all_are_answered(port, lines)

    send(socket, large[6_000_000..])
    reply = tasks.cancel_when(
      () => reply_on(socket),
      () => {
        while tasks.sleep(100ms) is :woke {
          tasks.uncanceled(60s, () => all_are_answered(port, lines))
        }
      },
    )

    ensure(reply.last() == done, "the large call is answered too")
  }

  stop_server(server)
}

fn all_are_answered(port: net.Port, lines: [Text]) {
  for line in lines {
    ensure(ending_of(port, line) == done, "a small call is answered")
  }
}

// One of these runs, and the others wait for its report's memory.
fn abandoned_checks_give_way(port: net.Port) {
  server = start_small_server(port, "100M")
  beside(port, 12, request("check", [mode("m", slow_to_check())]), () => { _ = tasks.sleep(1s) })
  _ = tasks.sleep(5s)
  reply = call(port, repeated("check", largest()))
  ensure(count(reply, `"verdict":"passes"`) == 32 * 257, "the only caller left is answered")
  ensure(count(reply, `"event":"checked"`) == 32 and reply.last() == done, "its reply is whole")
  stop_server(server)
}
