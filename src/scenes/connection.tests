// How a connection's lines are read and answered, whatever their call.
import server/scenarios { write_bytes }
import /src/helpers { mode }
import /src/main { with_server }
import ./client { call, call_and_hang_up }
import ./messages { done, model_call, request }

with scenarios

test "the server states its model" {
  with_server(() => {
    reply = call("a", model_call)
    expect reply[0].starts_with(`{"event":"model","assumptions":["One processor`)
    expect reply[0].contains(
      "A resource's ceiling is the priority of its most urgent user in that mode and that order."
    )
    expect reply[0].contains("A margin increases every running time and hold by that percentage")
    expect reply[0].contains("it ranks every mode's tasks, however the mode lists them")
    expect reply[0].contains("the priority of its most urgent user in any mode")
    expect reply[0].count(`."`) == 15
    expect reply[1..] == [done]
  })
}

test "an unknown call is refused, and the connection stays open" {
  with_server(() => {
    reply = call("a", `{"call":"launch"}`)
    expect reply.size == 1 and reply[0].starts_with(`{"event":"error","code":"invalid"`)
    expect call("a", model_call).last() == done
  })
}

test "a line that isn't JSON closes the connection" {
  with_server(() => {
    reply = write_bytes("a", "hello\n" + model_call + "\n", 1s)
    expect reply.bytes().starts_with(`{"event":"error","code":"not_json"`)
    expect not reply.bytes().contains(done)
    expect reply.is_closed()
  })
}

test "requests that are sent together are answered in turn" {
  with_server(() => {
    reply = call("a", request("order", [mode("x", [])]) + "\n" + request("check", [mode("y", [])]))
    expect reply == [
      `{"event":"order","mode":"x","result":"found","order":[]}`,
      done,
      `{"event":"checked","mode":"y","verdict":"passes","load":"0.00%"}`,
      done,
    ]
  })
}

test "a client that closes its sending side is answered, with or without a newline" {
  with_server(() => {
    requests = request("check", [mode("x", [])]) + "\n" + request("order", [mode("y", [])])
    expect call_and_hang_up(requests + each("", "\r", "\n", "\r\n")) == [
      `{"event":"checked","mode":"x","verdict":"passes","load":"0.00%"}`,
      done,
      `{"event":"order","mode":"y","result":"found","order":[]}`,
      done,
    ]
  })
}

test "a last request that's cut short or wrong gets one error" {
  with_server(() => {
    (text, code) = each((`{"call":"mod`, "not_json"), (`{"call":"launch"}`, "invalid"))
    reply = call_and_hang_up(text)
    expect reply.size == 1 and reply[0].starts_with(`{"event":"error","code":"` + code)
  })
}

test "a client that sends nothing, or a browser's request, gets nothing" {
  with_server(() => {
    expect call_and_hang_up(each("", "POST / HTTP/1.1\r\n\r\n" + model_call)) == []
  })
}
