// Runs the built server with many callers at once, who have to take turns at its cores.
import net
import tasks
import ./harness {
  beside, call, connect, count, done, ensure, reply_on, script_port, send, start_server,
  stop_server,
}
import ./requests {
  calls, mode, model_call, repeated, request, slow_requests, slow_to_check, slow_to_grow,
  slow_to_order, slow_to_plan, task,
}

// Each test starts a new server. One that has already answered a small call gives later calls of
// that kind an early turn, which would hide an unfair wait.
fn main() {
  port = script_port()
  small_order_beside_slow_ones(port, 4)
  small_order_beside_slow_ones(port, 16)
  small_calls_beside(port, 4, repeated("growth", slow_to_grow()))
  small_calls_beside(port, 16, repeated("check", slow_to_check()))
  small_calls_beside(port, 16, repeated("order", slow_to_order()))
  small_calls_beside(port, 16, repeated("plan", slow_to_plan()))
  many_clients(port)
  long_calls_hold_nobody_up(port)
}

fn small_order_beside_slow_ones(port: net.Port, clients: Size) {
  server = start_server(port)
  gyro = task("gyro", 10, 3, 10, `{"resource":"bus","ticks":1}`)
  camera = task("camera", 50, 9, 50, `{"resource":"bus","ticks":4}`)
  line = request("order", [mode("cruise", [camera, gyro])])
  found: List<Text> = [
    `{"event":"order","mode":"cruise","result":"found","order":["gyro","camera"]}`,
    done,
  ]
  beside(port, clients, repeated("order", slow_to_order()), () => {
    _ = tasks.sleep(2s)
    ensure(call_quickly(port, line) == found, "the order is found")
  })

  ensure(call_quickly(port, line) == found, "it's found once the others have left, too")
  stop_server(server)
}

// Whatever the others ask for, every kind of small call is quick, and gets what it would get alone.
fn small_calls_beside(port: net.Port, clients: Size, slow: Text) {
  server = start_server(port)
  list = List.filled_by(8, i => task("t{i}", 100 + i, 1 + i, 100))
  lines = calls.map(name => request(name, [mode("m", list)]))
  replies = beside(port, clients, slow, () => {
    _ = tasks.sleep(1s)
    lines.map(line => call_quickly(port, line))
  })

  stop_server(server)
  quiet = start_server(port)
  ensure(replies == lines.map(line => call(port, line)), "the others don't change an answer")
  stop_server(quiet)
}

fn call_quickly(port: net.Port, line: Str) -> List<Text> {
  outcome = tasks.within(2s, () => call(port, line) catch _ { List<Text>() })
  :whole(reply) = outcome else panic("expected: a small call is answered within 2 seconds")
  ensure(reply.last() == done, "its reply is whole")
  reply
}

fn many_clients(port: net.Port) {
  server = start_server(port)
  tasks.each_index(100, i => {
    reply = call(port, request("growth", [mode("m", [task("t", 1000, i + 1, 1000)])]))
    ensure(count(reply, `"spare_ticks":` + "{999 - i},") == 1, "each client gets its own answer")
  })

  stop_server(server)
}

// Every other client asks for something quick, and none of them has to wait for the long calls.
fn long_calls_hold_nobody_up(port: net.Port) {
  server = start_server(port)
  lines = slow_requests()
  quick = model_call.pad_end(25_000)  // A mode of 256 tasks is about this long.
  sockets = List.filled_by(32 * lines.size, _ => connect(port))
  for at, socket in sockets {
    start = Clock.monotonic()
    send(socket, if at % 2 == 0 { lines[at / 2 % lines.size] } else { quick })
    if at % 2 == 1 { ensure(reply_on(socket).last() == done, "it's answered") }
    ensure(Clock.monotonic() - start < 5s, "a request is read without waiting for other calls")
  }

  stop_server(server)
}
