// What a `plan` search sends.
import server/scenarios
import /src/helpers { craft, mode, task }
import /src/main { with_server }
import /src/model { Task, max_ticks }
import ./client { call, message_of_invalid }
import ./messages { craft_table, done, request }

with scenarios

test "a plan has one table for every mode, which passes the check at its margin" {
  with_server(() => {
    expect call("a", request("plan", craft())) == [
      `{"event":"plan","result":"found","margin_percent":42,`
        + `"priorities":["gyro","valve","camera"],"ceilings":[{"resource":"bus","task":"gyro"}],`
        + `"exact":true,"limited_by":{"mode":"cruise","task":"gyro","verdict":"misses"}}`,
      done,
    ]
  })
}

test "a plan may have no ceilings, and no limit" {
  with_server(() => {
    (list, rest): (List<Task>, Text) = each(
      (
        [task("a", 1000, 400, 1100), task("b", 1400, 400, 1540)],
        `31,"priorities":["b","a"],"ceilings":[],"exact":true,`
          + `"limited_by":{"mode":"m","task":"a","verdict":"misses"}}`,
      ),
      ([task("a", 100, 1)], `1000,"priorities":["a"],"ceilings":[],"exact":true}`),
      ([task("a", max_ticks, max_ticks / 2)], `100,"priorities":["a"],"ceilings":[],"exact":true}`),
      ([], `1000,"priorities":[],"ceilings":[],"exact":true}`),
    )

    expect call("a", request("plan", [mode("m", list)]))
      == [`{"event":"plan","result":"found","margin_percent":` + rest, done]
  })
}

test "modes that each have an order may have no table" {
  with_server(() => {
    modes = [
      mode("one", [task("a", 10, 2, 2), task("b", 10, 2), task("log", 100, 1)]),
      mode("two", [task("a", 10, 2), task("b", 10, 2, 2)]),
    ]
    expect call("a", request("order", modes)).count(line => line.contains(`"result":"found"`)) == 2
    expect call("a", request("plan", modes))
      == [`{"event":"plan","result":"impossible","conflict":["a","b"]}`, done]

    hot = mode("hot", [task("a", 10, 11)])
    expect call("a", request("plan", modes + [hot]))
      == [`{"event":"plan","result":"overloaded","modes":["hot"]}`, done]
    expect call("a", request("plan", [mode("warm", [task("b", 3, 4)]), hot]))
      == [`{"event":"plan","result":"overloaded","modes":["warm","hot"]}`, done]
  })
}

test "a plan is for at most 256 tasks, and takes no table or margin" {
  with_server(() => {
    list = List.filled_by(257, number => task("t{number}", 1, 1))
    expect message_of_invalid(request("plan", [mode("x", list[..200]), mode("y", list[100..])]))
      == `"modes": must have at most 256 different task names`
    expect call("a", request("plan", [mode("x", list[..200]), mode("y", list[100..256])]))
      == [`{"event":"plan","result":"overloaded","modes":["x","y"]}`, done]
    _ = message_of_invalid(request("plan", craft(), [each(craft_table, `"margin_percent":0`)]))
  })
}
