// Runs the built server with many callers at once, who have to share its cores and its memory.
import net
import tasks
import ./harness {
  beside, call, connect, count, done, ending_of, ensure, read_reply, reply_on, script_port, send,
  send_part, start_server, start_small_server, stop_server, wrap,
}
import ./requests {
  calls, largest, many_resources, mode, model_call, repeated, request, slow_to_check, slow_to_grow,
  slow_to_order, slow_to_plan, task,
}

// Each test starts a new server. One that has already answered a small call gives later calls of
// that kind an early turn, which would hide an unfair wait.
fn main() {
  port = script_port()
  small_order_beside_slow_ones(port, 4)
  small_order_beside_slow_ones(port, 16)
  small_calls_beside(port, 4, repeated("growth", slow_to_grow()))
  small_calls_beside(port, 16, repeated("check", slow_to_check()))
  small_calls_beside(port, 16, repeated("order", slow_to_order()))
  small_calls_beside(port, 16, repeated("plan", slow_to_plan()))
  largest_requests_at_once(port)
  for crowd in crowds() { nobody_is_cut_off(port, crowd) }
  requests_sent_ahead_take_no_memory(port)
  many_connections_leave_room_for_a_call(port)
}

fn small_order_beside_slow_ones(port: net.Port, clients: Size) {
  server = start_server(port)
  gyro = task("gyro", 10, 3, 10, `{"resource":"bus","ticks":1}`)
  camera = task("camera", 50, 9, 50, `{"resource":"bus","ticks":4}`)
  line = request("order", [mode("cruise", [camera, gyro])])
  found: List<Text> = [
    `{"event":"order","mode":"cruise","result":"found","order":["gyro","camera"]}`,
    done,
  ]
  beside(port, clients, repeated("order", slow_to_order()), () => {
    _ = tasks.sleep(2s)
    ensure(call_quickly(port, line) == found, "the order is found")
  })

  ensure(call_quickly(port, line) == found, "it's found once the others have left, too")
  stop_server(server)
}

// Whatever the others ask for, every kind of small call is quick, and gets what it would get alone.
fn small_calls_beside(port: net.Port, clients: Size, slow: Text) {
  server = start_server(port)
  list = List.filled_by(8, i => task("t{i}", 100 + i, 1 + i, 100))
  lines = calls.map(name => request(name, [mode("m", list)]))
  replies = beside(port, clients, slow, () => {
    _ = tasks.sleep(1s)
    lines.map(line => call_quickly(port, line))
  })

  stop_server(server)
  quiet = start_server(port)
  ensure(replies == lines.map(line => call(port, line)), "the others don't change an answer")
  stop_server(quiet)
}

fn call_quickly(port: net.Port, line: Str) -> List<Text> {
  outcome = tasks.within(2s, () => call(port, line) catch _ { List<Text>() })
  :whole(reply) = outcome else panic("expected: a small call is answered within 2 seconds")
  ensure(reply.last() == done, "its reply is whole")
  reply
}

fn largest_requests_at_once(port: net.Port) {
  server = start_small_server(port, "500M", search_seconds: 3)  // A whole growth takes longer.
  lines = calls.map(name => repeated(name, largest()))
  for kinds in [lines[0..1], lines[1..2], lines[2..3], lines[3..4], lines[..]] {
    endings = tasks.map_index(40, at => ending_of(port, kinds[at % kinds.size]))
    ensure(endings.all(ending => ending == done or is_full(ending)), "each client is answered")
    ensure(endings.has(done), "some client gets its whole reply")
  }

  reply = call(port, lines[0])
  ensure(count(reply, `"verdict":"passes"`) == 32 * 257, "it's answered once the crowd has gone")
  ensure(count(reply, `"event":"checked"`) == 32 and reply.last() == done, "that reply is whole")
  stop_server(server)
}

// Clients that all send the same line. They may pause just before its end, or before they read.
type Crowd {
  memory: Setting,
  clients: Size,
  line: Text,
  send_pause: Duration = 0s,
  read_pause: Duration = 0s,
}

// Each of these needs more memory than its server has, and for a different reason.
fn crowds() -> List<Crowd> {
  long_names = List.filled_by(255, i => task("t{i}".pad_end(64, '-'), 1_000_000, 1, 1_000_000))
  overloaded = long_names + [task("hog", 1, 1, 1)]
  padded = model_call.pad_end(7 << 20)
  [
    Crowd { memory: "100M", clients: 60, line: padded, send_pause: 1s },
    Crowd { memory: "100M", clients: 20, line: `{"call":"model","` + "x".repeat(7 << 20) + `":1}` },
    Crowd { memory: "50M", clients: 60, line: repeated("growth", largest()[..32]) },
    Crowd {
      memory: "50M",
      clients: 20,
      line: request("plan", many_resources(32, i => "t{i}")[..3]),
      read_pause: 1s,
    },
    Crowd { memory: "50M", clients: 20, line: repeated("growth", overloaded) },
    Crowd { memory: "50M", clients: 400, line: repeated("growth", long_names[..2]) },
    Crowd {
      memory: "50M",
      clients: 30,
      line: request("check", List.filled_by(4, i => mode("m{i}", long_names))),
      read_pause: 4s,
    },
  ]
}

// Each client gets the reply that it would get alone, or else some of that and then `full`.
fn nobody_is_cut_off(port: net.Port, crowd: Crowd) {
  server = start_small_server(port, crowd.memory)
  replies = tasks.map_index(crowd.clients, _ => {
    call_with_pauses(port, crowd) catch _ { panic("expected: no client is cut off") }
  })

  alone = call(port, crowd.line).sorted()
  ensure(not alone.any(event => is_full(event)), "a caller who is alone isn't refused")
  true_events = Set.of(alone)
  for reply in replies {
    ensure(
      if is_full(reply[reply.size - 1]) {
        reply[..reply.size - 1].all(event => true_events.has(event))
      } else {
        reply.sorted() == alone
      },
      "the others don't change an answer",
    )
  }

  ensure(replies.any(reply => reply.sorted() == alone), "some client gets its whole reply")
  stop_server(server)
}

fn call_with_pauses(port: net.Port, crowd: Crowd) -> List<Text> {
  socket = connect(port)
  send_part(socket, crowd.line)
  _ = tasks.sleep(crowd.send_pause)
  send_part(socket, "\n")
  _ = tasks.sleep(crowd.read_pause)
  reply_on(socket)
}

// A long line mustn't leave a large buffer behind, for the client's later requests to fill.
fn requests_sent_ahead_take_no_memory(port: net.Port) {
  server = start_small_server(port, "100M", search_seconds: 2)
  long = model_call.pad_end(4_200_000)
  lines = [copy long, request("order", [mode("slow", slow_to_order())]), long].join("\n")
  tasks.each_index(20, at => {
    _ = tasks.sleep(50ms * at)
    socket = connect(port)
    _ = tasks.all(
      () => {
        var connection = wrap(socket)
        for _ in 0..3 {
          reply = read_reply(edit connection)
          if is_full(reply[reply.size - 1]) { break }
        }
      },
      () => send(socket, lines),
    ) catch _ {
      panic("expected: no client is cut off")
    }
  })

  stop_server(server)
}

// Each of these clients holds little, but there are more of them than the server has places for.
fn many_connections_leave_room_for_a_call(port: net.Port) {
  server = start_small_server(port, "16M")
  slow = Crowd { memory: "16M", clients: 400, line: model_call.pad_end(16_000), send_pause: 2s }

  endings = tasks.map_index(slow.clients + 1, at => {
    _ = tasks.sleep(2ms * at)
    if at == slow.clients { return ending_of(port, repeated("growth", largest()[..26])) }
    reply = call_with_pauses(port, slow) catch _ { panic("expected: no client is cut off") }
    reply[reply.size - 1]
  })

  ensure(endings.all(ending => ending == done or is_full(ending)), "each client is answered")
  ensure(endings.has(done), "some client gets its whole reply")
  stop_server(server)
}

fn is_full(event: Str) -> Bool { event.starts_with(`{"event":"error","code":"full"`) }
