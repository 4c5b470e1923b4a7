// Runs the built server with many callers at once, who have to share its cores and its memory.
import net
import settings
import tasks
import ./harness { call, done, ensure, send, start_server, stop_server }
import ./requests { mode, repeated, request, slow_to_order, task }

fn main() {
  port = settings.port("PORT") else panic("PORT isn't set")
  server = start_server(port)
  small_order_beside_slow_ones(port, 4)
  small_order_beside_slow_ones(port, 16)
  stop_server(server)
}

fn small_order_beside_slow_ones(port: net.Port, clients: Size) {
  gyro = task("gyro", 10, 3, 10, `{"resource":"bus","ticks":1}`)
  camera = task("camera", 50, 9, 50, `{"resource":"bus","ticks":4}`)
  line = request("order", [mode("cruise", [camera, gyro])])
  found: List<Text> = [
    `{"event":"order","mode":"cruise","result":"found","order":["gyro","camera"]}`,
    done,
  ]
  beside(port, clients, repeated("order", slow_to_order()), () => {
    _ = tasks.sleep(2s)
    ensure(call_quickly(port, line) == found, "the order is found")
  })

  ensure(call_quickly(port, line) == found, "it's found once the others have left, too")
}

// Runs `work` while some clients each wait for a reply to `line`, and then closes their
// connections.
fn beside<E>(port: net.Port, clients: Size, line: Str, work: fn() fails E) {
  sockets = List.filled_by(clients, _ => net.connect("127.0.0.1", port))
  for socket in sockets { _ = send(socket, line) }
  work()
}

fn call_quickly(port: net.Port, line: Str) -> List<Text> {
  start = Clock.monotonic()
  reply = call(port, line)
  ensure(Clock.monotonic() - start < 2s, "a small call is answered within 2 seconds")
  reply.filter(event => event != `{"event":"working"}`)
}
