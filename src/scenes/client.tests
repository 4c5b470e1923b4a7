// The ways in which a scene's client calls the server.
import json
import net
import tasks
import server/listener
import server/scenarios { write_bytes }
import /src/helpers { mode }
import ./messages { done, many_tasks, model_call, padded, request }

// Sends a request on the named connection, which stays open, and returns the lines that arrive.
pub fn call(connection: Str, line: Str) -> List<Text> {
  reply = write_bytes(connection, "{line}\n", 1s).bytes().utf8_lossy()
  reply.lines().map(event => copy event)
}

// Sends a request that has to be refused as a whole, on a connection that has to stay open.
pub fn message_of_invalid(line: Str) -> Text {
  reply = call("a", line)
  expect reply.size == 1 and reply[0].starts_with(`{"event":"error","code":"invalid"`)
  expect call("a", model_call).last() == done
  json.parse(reply[0]).at("message").text()
}

// Sends some text and closes the sending side. Meanwhile, after a pause, it reads all the lines
// that arrive.
pub fn call_and_hang_up(
  text: Str,
  pause: Duration = 0s,
  per_byte: Duration = 0s,
  patience: Duration = 5s,
) -> List<Text> {
  socket = net.connect("127.0.0.1", scenarios.port)
  (lines, _) = tasks.all(
    () => {
      _ = tasks.sleep(pause)
      read_lines(socket, per_byte, patience)
    },
    () => {
      var connection = listener.wrap_outgoing(socket.id(), 5s)
      connection.send(text)
      connection.flush()
      _ = Net.shutdown(socket)
    },
  )

  lines
}

// Sends each part after its pause, and meanwhile reads that many replies. Returns their lines, and
// how many seconds that took.
pub fn trickle(parts: [(Duration, Text)], replies: Size = 1) -> (List<Text>, Int) {
  socket = net.connect("127.0.0.1", scenarios.port)
  start = Clock.monotonic()
  lines = tasks.cancel_when(
    () => read_lines(socket, patience: 10m, replies: replies),
    () => {
      for (pause, part) in parts {
        if tasks.sleep(pause) is :woke { _ = Net.write(socket, part) }
      }

      _ = tasks.sleep(forever)
    },
  )

  (lines, (Clock.monotonic() - start).seconds())
}

// Reads until the server closes the connection, or that many replies are done. It fails at a reset.
pub fn read_lines(
  socket: net.Conn,
  per_byte: Duration = 0s,
  patience: Duration = 5s,
  replies: Size? = none,
) -> List<Text> {
  var connection = listener.wrap_outgoing(socket.id(), patience), lines = List<Text>()
  while replies != lines.count(line => line == done) {
    line = connection.read_line(1 << 20) catch :closed { break }
    lines.push(line.utf8_lossy())
    _ = tasks.sleep(per_byte * line.size)
  }

  lines
}

// Begins a line on the connection "crowd", which takes half of the small server's requests' memory.
pub fn crowd_the_server() { _ = write_bytes("crowd", padded(70_000), 1s) }

// Starts a check whose client doesn't read, so that it keeps the memory for its report.
pub fn stall_a_check() -> net.Conn {
  socket = net.connect("127.0.0.1", scenarios.port)
  _ = Net.write(socket, request("check", [mode("m", many_tasks())]) + "\n")
  _ = tasks.sleep(1s)
  socket
}
