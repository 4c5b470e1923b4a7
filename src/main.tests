// These tests run the real main on a simulated network and clock.
import server/scenarios { checkpoint, send_sigterm, write_bytes }

const done = `{"event":"done"}`

fn with_server(scenario: fn()) {
  scenarios.run(main, settings: ["--listen", "127.0.0.1:8090"], scenario)
}

// Sends a request on the named connection, which stays open, and returns the lines that arrive.
fn call(connection: Str, request: Str) -> List<Text> {
  reply = write_bytes(connection, "{request}\n", 1s).bytes().utf8_lossy()
  reply.lines().map(line => copy line)
}

test "the server states its model" with scenarios {
  with_server(() => {
    reply = call("a", `{"call":"model"}`)
    expect reply[0].starts_with(`{"event":"model","assumptions":["One processor`)
    expect reply[1..] == [done]
  })
}

test "an unknown call is refused, and the connection stays open" with scenarios {
  with_server(() => {
    reply = call("a", `{"call":"launch"}`)
    expect reply.size == 1 and reply[0].starts_with(`{"event":"error","code":"invalid"`)
    expect call("a", `{"call":"model"}`).last() == done
  })
}

test "a line that isn't JSON closes the connection" with scenarios {
  with_server(() => {
    reply = write_bytes("a", "hello\n" + `{"call":"model"}` + "\n", 1s)
    expect reply.bytes().starts_with(`{"event":"error","code":"not_json"`)
    expect not reply.bytes().contains(done)
    expect reply.is_closed()
  })
}

test "a shutdown doesn't wait for an idle client" with scenarios {
  with_server(() => {
    expect call("a", `{"call":"model"}`).last() == done
    since = checkpoint()
    send_sigterm()
    expect since.exit_codes() == [0]
    expect checkpoint().at - since.at < 1000
  })
}
