// Runs the built server with little memory, to see that each caller gets an answer or `full`.
import net
import tasks
import ./harness {
  beside, call, connect, count, done, ending_of, ensure, plan_event, read_reply, reply_on,
  script_port, send, send_part, start_small_server, stop_server, wrap,
}
import ./requests {
  calls, largest, many_resources, mode, model_call, repeated, request, shared_resources,
  slow_to_check, slow_to_grow, slow_to_order, task,
}

fn main() {
  port = script_port()
  most_ceilings_fit_in_the_least_memory(port)
  small_calls_beside_the_largest(port)
  abandoned_checks_give_way(port)
  large_answers_share_the_memory(port)
  largest_requests_at_once(port)
  for crowd in crowds() { nobody_is_cut_off(port, crowd) }
  requests_sent_ahead_take_no_memory(port)
  many_connections_leave_room_for_a_call(port)
}

// The first has the most resources. The second's names are escaped, so its event is over 60 MB.
fn most_ceilings_fit_in_the_least_memory(port: net.Port) {
  server = start_small_server(port, "100M")
  for (holds, padding) in [(32, ""), (19, `\u0001`.repeat(60))] {
    modes = many_resources(holds, i => "t{i.zero_pad(3)}{padding}")
    event = plan_event(port, request("plan", modes))
    ensure(event.count(`{"resource":`) == 32 * 256 * holds, "every resource has its ceiling")
    ensure(event.ends_with(`"verdict":"overloaded"}}`), "the event is whole")
  }

  stop_server(server)
}

// Each of these is more than all that the least memory sets aside for requests.
fn small_calls_beside_the_largest(port: net.Port) {
  server = start_small_server(port, "100M", search_seconds: 10)
  lines = calls.map(name => request(name, [mode("m", [task("t", 10, 3, 10)])])) + [model_call]
  for large in [
    repeated("growth", slow_to_grow(shared_resources(30))),
    request("plan", many_resources(32, i => "t{i}")),
  ] {
    socket = connect(port)
    send_part(socket, large[..6_000_000])
    _ = tasks.sleep(500ms)
    all_are_answered(port, lines)

    send(socket, large[6_000_000..])
    reply = tasks.cancel_when(
      () => reply_on(socket),
      () => {
        while tasks.sleep(100ms) is :woke {
          tasks.uncanceled(60s, () => all_are_answered(port, lines))
        }
      },
    )

    ensure(reply.last() == done, "the large call is answered too")
  }

  stop_server(server)
}

fn all_are_answered(port: net.Port, lines: [Text]) {
  for line in lines {
    ensure(ending_of(port, line) == done, "a small call is answered")
  }
}

// One of these runs, and the others wait for its report's memory.
fn abandoned_checks_give_way(port: net.Port) {
  server = start_small_server(port, "100M")
  beside(port, 12, request("check", [mode("m", slow_to_check())]), () => { _ = tasks.sleep(1s) })
  _ = tasks.sleep(5s)
  reply = call(port, repeated("check", largest()))
  ensure(count(reply, `"verdict":"passes"`) == 32 * 257, "the only caller left is answered")
  ensure(count(reply, `"event":"checked"`) == 32 and reply.last() == done, "its reply is whole")
  stop_server(server)
}

// Each answer names 32,640 preemptions, and all of them together wouldn't fit.
fn large_answers_share_the_memory(port: net.Port) {
  server = start_small_server(port, "200M")
  list = List.filled_by(256, i => task("t{i}".pad_end(64, '-'), 1_000_000, 1, 1_000_000))
  line = request("check", [mode("m", list)])
  tasks.each_index(100, _ => {
    ensure(count(call(port, line), `"verdict":"passes"`) == 257, "each client gets all its answer")
  })

  stop_server(server)
}

fn largest_requests_at_once(port: net.Port) {
  server = start_small_server(port, "500M", search_seconds: 3)  // A whole growth takes longer.
  lines = calls.map(name => repeated(name, largest()))
  for kinds in [lines[0..1], lines[1..2], lines[2..3], lines[3..4], lines[..]] {
    endings = tasks.map_index(40, at => ending_of(port, kinds[at % kinds.size]))
    ensure(endings.all(ending => ending == done or is_full(ending)), "each client is answered")
    ensure(endings.has(done), "some client gets its whole reply")
  }

  reply = call(port, lines[0])
  ensure(count(reply, `"verdict":"passes"`) == 32 * 257, "it's answered once the crowd has gone")
  ensure(count(reply, `"event":"checked"`) == 32 and reply.last() == done, "that reply is whole")
  stop_server(server)
}

// Clients that all send the same line. They may pause just before its end, or before they read.
type Crowd {
  memory: Setting,
  clients: Size,
  line: Text,
  send_pause: Duration = 0s,
  read_pause: Duration = 0s,
}

// Each of these needs more memory than its server has, and for a different reason.
fn crowds() -> List<Crowd> {
  long_names = List.filled_by(255, i => task("t{i}".pad_end(64, '-'), 1_000_000, 1, 1_000_000))
  overloaded = long_names + [task("hog", 1, 1, 1)]
  padded = model_call.pad_end(7 << 20)
  [
    Crowd { memory: "100M", clients: 60, line: padded, send_pause: 1s },
    Crowd { memory: "100M", clients: 20, line: `{"call":"model","` + "x".repeat(7 << 20) + `":1}` },
    Crowd { memory: "50M", clients: 60, line: repeated("growth", largest()[..32]) },
    Crowd {
      memory: "50M",
      clients: 20,
      line: request("plan", many_resources(32, i => "t{i}")[..3]),
      read_pause: 1s,
    },
    Crowd { memory: "50M", clients: 20, line: repeated("growth", overloaded) },
    Crowd { memory: "50M", clients: 400, line: repeated("growth", long_names[..2]) },
    Crowd {
      memory: "50M",
      clients: 30,
      line: request("check", List.filled_by(4, i => mode("m{i}", long_names))),
      read_pause: 4s,
    },
  ]
}

// Each client gets the reply that it would get alone, or else some of that and then `full`.
fn nobody_is_cut_off(port: net.Port, crowd: Crowd) {
  server = start_small_server(port, crowd.memory)
  replies = tasks.map_index(crowd.clients, _ => {
    call_with_pauses(port, crowd) catch _ { panic("expected: no client is cut off") }
  })

  alone = call(port, crowd.line).sorted()
  ensure(not alone.any(event => is_full(event)), "a caller who is alone isn't refused")
  true_events = Set.of(alone)
  for reply in replies {
    ensure(
      if is_full(reply[reply.size - 1]) {
        reply[..reply.size - 1].all(event => true_events.has(event))
      } else {
        reply.sorted() == alone
      },
      "the others don't change an answer",
    )
  }

  ensure(replies.any(reply => reply.sorted() == alone), "some client gets its whole reply")
  stop_server(server)
}

fn call_with_pauses(port: net.Port, crowd: Crowd) -> List<Text> {
  socket = connect(port)
  send_part(socket, crowd.line)
  _ = tasks.sleep(crowd.send_pause)
  send_part(socket, "\n")
  _ = tasks.sleep(crowd.read_pause)
  reply_on(socket)
}

// A long line mustn't leave a large buffer behind, for the client's later requests to fill.
fn requests_sent_ahead_take_no_memory(port: net.Port) {
  server = start_small_server(port, "100M", search_seconds: 2)
  long = model_call.pad_end(4_200_000)
  lines = [copy long, request("order", [mode("slow", slow_to_order())]), long].join("\n")
  tasks.each_index(20, at => {
    _ = tasks.sleep(50ms * at)
    socket = connect(port)
    _ = tasks.all(
      () => {
        var connection = wrap(socket)
        for _ in 0..3 {
          reply = read_reply(edit connection)
          if is_full(reply[reply.size - 1]) { break }
        }
      },
      () => send(socket, lines),
    ) catch _ {
      panic("expected: no client is cut off")
    }
  })

  stop_server(server)
}

// Each of these clients holds little, but there are more of them than the server has places for.
fn many_connections_leave_room_for_a_call(port: net.Port) {
  server = start_small_server(port, "16M")
  slow = Crowd { memory: "16M", clients: 400, line: model_call.pad_end(16_000), send_pause: 2s }

  endings = tasks.map_index(slow.clients + 1, at => {
    _ = tasks.sleep(2ms * at)
    if at == slow.clients { return ending_of(port, repeated("growth", largest()[..26])) }
    reply = call_with_pauses(port, slow) catch _ { panic("expected: no client is cut off") }
    reply[reply.size - 1]
  })

  ensure(endings.all(ending => ending == done or is_full(ending)), "each client is answered")
  ensure(endings.has(done), "some client gets its whole reply")
  stop_server(server)
}

fn is_full(event: Str) -> Bool { event.starts_with(`{"event":"error","code":"full"`) }
