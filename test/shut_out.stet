// Runs the built server with its least memory, to see that one caller can't shut out the rest.
import net
import settings
import tasks
import server/listener
import ./harness {
  call, count, done, ending_of, ensure, next_line, read_reply, send, start_small_server,
  stop_server, working,
}
import ./requests {
  calls, largest, many_resources, mode, model_call, repeated, request, shared_resources,
  slow_to_check, slow_to_grow, task,
}

fn main() {
  port = settings.port("PORT") else panic("PORT isn't set")
  small_calls_beside_the_largest(port)
  abandoned_checks_give_way(port)
  half_closed_check_is_answered(port)
}

// Each of these is more than all that the least memory sets aside for requests.
fn small_calls_beside_the_largest(port: net.Port) {
  server = start_small_server(port, "100M", search_seconds: 10)
  lines = calls.map(name => request(name, [mode("m", [task("t", 10, 3, 10)])])) + [model_call]
  for large in [
    repeated("growth", slow_to_grow(shared_resources(30))),
    request("plan", many_resources(32, i => "t{i}")),
  ] {
    socket = net.connect("127.0.0.1", port)
    var connection = listener.wrap_outgoing(socket.id(), 60s)
    connection.send(large[..6_000_000])
    connection.flush()
    _ = tasks.sleep(500ms)
    all_are_answered(port, lines)

    connection.send("{large[6_000_000..]}\n")
    connection.flush()
    reply = tasks.cancel_when(
      () => read_reply(edit connection),
      () => {
        while tasks.sleep(100ms) is :woke {
          tasks.uncanceled(60s, () => all_are_answered(port, lines))
        }
      },
    )

    ensure(reply.last() == done, "the large call is answered too")
  }

  stop_server(server)
}

fn all_are_answered(port: net.Port, lines: [Text]) {
  for line in lines {
    ensure(ending_of(port, line) == done, "a small call is answered")
  }
}

// One of these runs, and the others wait for its report's memory.
fn abandoned_checks_give_way(port: net.Port) {
  server = start_small_server(port, "100M", search_seconds: 300)
  {
    sockets = List.filled_by(12, _ => net.connect("127.0.0.1", port))
    for socket in sockets {
      _ = send(socket, request("check", [mode("m", slow_to_check())]))
    }

    _ = tasks.sleep(1s)
  }

  _ = tasks.sleep(5s)
  reply = call(port, repeated("check", largest()))
  ensure(count(reply, `"verdict":"passes"`) == 32 * 257, "the only caller left is answered")
  ensure(count(reply, `"event":"checked"`) == 32 and reply.last() == done, "its reply is whole")
  stop_server(server)
}

// The time limit is only for searches.
fn half_closed_check_is_answered(port: net.Port) {
  server = start_small_server(port, "100M", search_seconds: 1)
  socket = net.connect("127.0.0.1", port)
  var connection = send(socket, request("check", [mode("m", slow_to_check())]))
  _ = Net.shutdown(socket)

  var reply = List<Text>()
  while reply.last() != done {
    start = Clock.monotonic()
    line = next_line(edit connection)
    ensure(Clock.monotonic() - start < 1500ms, "a check is never quiet for much over a second")
    if line != working { reply.push(line) }
  }

  ensure(count(reply, `"event":"task"`) == 256, "every task is reported")
  ensure(reply.size == 258 and reply[256].contains(`"event":"checked"`), "so is the mode")
  stop_server(server)
}
