// Runs the real main on a simulated network and clock. These scenes are of its shutdown, and each
// other subject has a file in scenes/.
import tasks
import server/scenarios { checkpoint, send_sigterm, write_bytes }
import ./helpers { mode }
import ./scenes/client { call, call_and_hang_up, crowd_the_server }
import ./scenes/messages { done, long_name, many_tasks, model_call, padded, request }

with scenarios

pub fn with_server(search_seconds: Str = "300", scenario: fn()) {
  settings = ["--listen", "127.0.0.1:8090", "--search-seconds", search_seconds]
  scenarios.run(main, settings: settings, scenario)
}

// A scene has no memory limit, so this gives the server one to share out. Its requests get 1 MB.
pub fn with_small_server(scenario: fn()) {
  scenarios.run(
    () => {
      serve(cli.read<Options>("timing-server") catch _ { return 2 }, 3_000_000)
      0
    },
    settings: ["--listen", "127.0.0.1:8090"],
    scenario,
  )
}

test "a shutdown doesn't wait for an idle client" {
  with_server(() => {
    expect call("a", model_call).last() == done
    since = checkpoint()
    send_sigterm()
    expect since.exit_codes() == [0]
    expect checkpoint().at - since.at < 1000
  })
}

test "a shutdown at any point in any call ends the reply after a true event, and says why" {
  with_server(() => {
    list = many_tasks(80)
    names = List.filled_by(3, long_name)
    line = request(each("check", "order", "growth", "plan"), names.map(name => mode(name, list)))
    whole = call_and_hang_up(line)

    // Work takes no time here, so it's a slow client that keeps its calls running.
    requests = "{line}\n".repeat(each(1, 5))
    delay = each(1ms, 700ms, 2s)
    (reply, _) = tasks.all(
      () => call_and_hang_up(requests, per_byte: 20us),
      () => {
        _ = tasks.sleep(delay)
        send_sigterm()
      },
    )

    [.., ending] = reply else panic("there was no reply")
    expect ending == done or ending.starts_with(`{"event":"error","code":"shutting_down"`)
    expect reply[..reply.size - 1].all(event => whole.has(event))
    expect ending != done or reply.size % whole.size == 0
  })
}

test "a shutdown tells a client that is partway through its line" {
  with_small_server(() => {
    crowd_the_server()
    _ = write_bytes("a", padded(each(100, 20_000, 300_000)), 1s)  // The last will be refused.
    send_sigterm()
    expect write_bytes("a", "", 5s).bytes().contains(`"code":"shutting_down"`)
  })
}
