// What an `order` search sends.
import tasks
import server/scenarios
import /src/helpers { mode, task }
import /src/main { with_server }
import ./client { call }
import ./messages { done, request }

with scenarios

test "an order search answers for each mode, and its order passes the check" {
  with_server(() => {
    slow = task("slow", 100, 10)
    fast = task("fast", 10, 2)
    reply = call("a", request("order", [
      mode("cruise", [slow, fast]),
      mode("burn", [task("valve", 3, 4)]),
      mode("dock", [task("radar", 10, 3, 4), task("jets", 10, 3, 5)]),
    ]))
    expect reply[..3].sorted() == [
      `{"event":"order","mode":"burn","result":"overloaded"}`,
      `{"event":"order","mode":"cruise","result":"found","order":["fast","slow"]}`,
      `{"event":"order","mode":"dock","result":"impossible","conflict":["jets","radar"]}`,
    ]
    expect reply[3..] == [done]
    expect call("a", request("check", [mode("cruise", [fast, slow])]))
      .has(`{"event":"checked","mode":"cruise","verdict":"passes","load":"30.00%"}`)
  })
}

test "clients that search at once each get their own answers" {
  with_server(() => {
    replies = simulate(only: [], () => tasks.map_index(3, client => {
      list = [task("t{client}", 10, 2)]
      call("client-{client}", request("order", [mode("x", list), mode("y", list)]))
    }))

    for client, reply in replies {
      found = `","result":"found","order":["t` + "{client}" + `"]}`
      expect reply[..2].sorted()
        == ["x", "y"].map(mode => `{"event":"order","mode":"` + mode + found)
      expect reply[2..] == [done]
    }
  })
}
