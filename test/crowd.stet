// Runs the built server with many callers at once, who have to share its cores and its memory.
import exec
import net
import settings
import tasks
import ./harness { call, count, done, ensure, send, start_server, stop_server }
import ./requests {
  largest, mode, repeated, request, slow_to_check, slow_to_grow, slow_to_order, task,
}

const working = `{"event":"working"}`
const calls = ["check", "order", "growth"]

// Each test starts a new server. One that has already answered a small call gives later calls of
// that kind an early turn, which would hide an unfair wait.
fn main() {
  port = settings.port("PORT") else panic("PORT isn't set")
  small_order_beside_slow_ones(port, 4)
  small_order_beside_slow_ones(port, 16)
  small_calls_beside(port, 4, repeated("growth", slow_to_grow()))
  small_calls_beside(port, 16, repeated("check", slow_to_check()))
  small_calls_beside(port, 16, repeated("order", slow_to_order()))
  largest_requests_at_once(port)
}

fn small_order_beside_slow_ones(port: net.Port, clients: Size) {
  server = start_server(port)
  gyro = task("gyro", 10, 3, 10, `{"resource":"bus","ticks":1}`)
  camera = task("camera", 50, 9, 50, `{"resource":"bus","ticks":4}`)
  line = request("order", [mode("cruise", [camera, gyro])])
  found: List<Text> = [
    `{"event":"order","mode":"cruise","result":"found","order":["gyro","camera"]}`,
    done,
  ]
  beside(port, clients, repeated("order", slow_to_order()), () => {
    _ = tasks.sleep(2s)
    ensure(call_quickly(port, line) == found, "the order is found")
  })

  ensure(call_quickly(port, line) == found, "it's found once the others have left, too")
  stop_server(server)
}

// Whatever the others ask for, every kind of small call is quick, and gets what it would get alone.
fn small_calls_beside(port: net.Port, clients: Size, slow: Str) {
  server = start_server(port)
  list = List.filled_by(8, i => task("t{i}", 100 + i, 1 + i, 100))
  lines = calls.map(name => request(name, [mode("m", list)]))
  replies = beside(port, clients, slow, () => {
    _ = tasks.sleep(1s)
    lines.map(line => call_quickly(port, line))
  })

  stop_server(server)
  quiet = start_server(port)
  ensure(replies == lines.map(line => call(port, line)), "the others don't change an answer")
  stop_server(quiet)
}

// Runs `work` while some clients each wait for a reply to `line`, and then closes their
// connections.
fn beside<R, E>(port: net.Port, clients: Size, line: Str, work: fn() -> R fails E) -> R {
  sockets = List.filled_by(clients, _ => net.connect("127.0.0.1", port))
  for socket in sockets { _ = send(socket, line) }
  work()
}

fn call_quickly(port: net.Port, line: Str) -> List<Text> {
  outcome = tasks.within(2s, () => call(port, line) catch _ { List<Text>() })
  :whole(reply) = outcome else panic("expected: a small call is answered within 2 seconds")
  ensure(reply.last() == done, "its reply is whole")
  reply.filter(event => event != working)
}

fn largest_requests_at_once(port: net.Port) {
  server = start_small_server(port, "500M")
  lines = calls.map(name => repeated(name, largest()))
  for kinds in [lines[0..1], lines[1..2], lines[2..3], lines[..]] {
    endings = tasks.map_index(40, at => ending_of(port, kinds[at % kinds.size]))
    ensure(endings.all(ending => ending == done or is_full(ending)), "each client is answered")
    ensure(endings.has(done), "some client gets its whole reply")
  }

  reply = call(port, lines[0])
  ensure(count(reply, `"verdict":"passes"`) == 32 * 257, "it's answered once the crowd has gone")
  ensure(count(reply, `"event":"checked"`) == 32 and reply.last() == done, "that reply is whole")
  stop_server(server)
}

fn ending_of(port: net.Port, line: Str) -> Text {
  reply = call(port, line) catch _ { panic("expected: no client is cut off") }
  reply[reply.size - 1]
}

fn is_full(event: Str) -> Bool { event.starts_with(`{"event":"error","code":"full"`) }

// Its searches soon time out, which keeps these tests short.
fn start_small_server(port: net.Port, memory: Setting) -> exec.Child {
  limit = exec.EnvVar { name: "STET_MEMORY", value: memory }
  start_server(port, search_seconds: 3, variables: [limit])
}
