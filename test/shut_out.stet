// Runs the built server with its least memory, to see that one caller can't shut out the rest.
import net
import settings
import tasks
import server/listener
import ./harness { done, ending_of, ensure, read_reply, start_small_server, stop_server }
import ./requests {
  calls, many_resources, mode, model_call, repeated, request, shared_resources, slow_to_grow, task,
}

fn main() {
  port = settings.port("PORT") else panic("PORT isn't set")
  small_calls_beside_the_largest(port)
}

// Each of these is more than all that the least memory sets aside for requests.
fn small_calls_beside_the_largest(port: net.Port) {
  server = start_small_server(port, "100M", search_seconds: 10)
  lines = calls.map(name => request(name, [mode("m", [task("t", 10, 3, 10)])])) + [model_call]
  for large in [
    repeated("growth", slow_to_grow(shared_resources(30))),
    request("plan", many_resources(32, i => "t{i}")),
  ] {
    socket = net.connect("127.0.0.1", port)
    var connection = listener.wrap_outgoing(socket.id(), 60s)
    connection.send(large[..6_000_000])
    connection.flush()
    _ = tasks.sleep(500ms)
    all_are_answered(port, lines)

    connection.send("{large[6_000_000..]}\n")
    connection.flush()
    reply = tasks.cancel_when(
      () => read_reply(edit connection),
      () => {
        while tasks.sleep(100ms) is :woke {
          tasks.uncanceled(60s, () => all_are_answered(port, lines))
        }
      },
    )

    ensure(reply.last() == done, "the large call is answered too")
  }

  stop_server(server)
}

fn all_are_answered(port: net.Port, lines: [Text]) {
  for line in lines {
    ensure(ending_of(port, line) == done, "a small call is answered")
  }
}
