// What a `check` reports.
import server/scenarios
import /src/helpers { holding, mode, task, too_close_to_call }
import /src/main { with_server }
import /src/model { Task, max_ticks }
import ./client { call, message_of_invalid }
import ./messages { done, growth_event, request }

with scenarios

fn hourly_log() -> Task { task("log", 3_600_000_000, 300_000_000) }

test "a check itemizes each task's wait, and then gives the mode's verdict" {
  with_server(() => {
    cruise = [holding(task("gyro", 10, 3), "bus", 1), holding(task("camera", 50, 9, 14), "bus", 4)]
    expect call("a", request("check", [mode("cruise", cruise)])) == [
      `{"event":"task","mode":"cruise","task":"gyro","verdict":"passes","deadline":10,`
        + `"bound":{"ticks":7,"causes":{"running_time":3,`
        + `"blocking":{"task":"camera","resource":"bus","ticks":4},"preemptions":[]}}}`,
      `{"event":"task","mode":"cruise","task":"camera","verdict":"misses","deadline":14,`
        + `"bound":{"ticks":15,"causes":{"running_time":9,`
        + `"preemptions":[{"task":"gyro","releases":2,"ticks":6}]}}}`,
      `{"event":"checked","mode":"cruise","verdict":"misses","load":"48.00%"}`,
      done,
    ]
  })
}

test "resources whose names differ only in case are two resources" {
  with_server(() => {
    list = [holding(task("a", 100, 10), "Bus", 5), holding(task("b", 100, 20), "bus", 7)]
    reply = call("a", request("check", [mode("m", list)]))
    expect reply[0].ends_with(`"bound":{"ticks":10,"causes":{"running_time":10,"preemptions":[]}}}`)
    expect reply[1].contains(`"bound":{"ticks":30,`)
  })
}

test "a task may list a resource several times, and its longest hold counts" {
  with_server(() => {
    var holder = task("b", 100, 20)
    for ticks in [3, 8, 6] { holder = holding(holder, "bus", ticks) }
    reply =
      call("a", request("check", [mode("m", [holding(task("a", 100, 10), "bus", 5), holder])]))
    expect reply[0].contains(`"bound":{"ticks":18,`)
    expect reply[0].contains(`"blocking":{"task":"b","resource":"bus","ticks":8}`)
    expect reply[1].contains(`"bound":{"ticks":30,`)
  })
}

test "a name's limit is in bytes" {
  with_server(() => {
    longest = "é".repeat(32)
    line = request("check", [mode("m", [task(longest, 10, 3)])])
    expect call("a", line)[0].contains(`"task":"` + longest + `","verdict":"passes"`)
    expect message_of_invalid(line.replace(longest, each(longest + "a", "")))
      == `"modes[0].tasks[0].name": must have 1 to 64 bytes`
  })
}

test "an overloaded mode fails clearly, and the next mode is still checked" {
  with_server(() => {
    expect call("a", request("check", [mode("burn", [task("valve", 3, 4)]), mode("off", [])])) == [
      `{"event":"task","mode":"burn","task":"valve","verdict":"overloaded","deadline":3}`,
      `{"event":"checked","mode":"burn","verdict":"overloaded","load":"133.34%"}`,
      `{"event":"checked","mode":"off","verdict":"passes","load":"0.00%"}`,
      done,
    ]
  })
}

test "a backlog is sent with its three numbers" {
  with_server(() => {
    reply = call("a", request("check", [mode("m", [task("a", 70, 26), task("b", 100, 62, 200)])]))
    expect reply[1]
      == `{"event":"task","mode":"m","task":"b","verdict":"passes","deadline":200,`
        + `"bound":{"ticks":118,"causes":{"running_time":62,`
        + `"preemptions":[{"task":"a","releases":8,"ticks":208}],`
        + `"backlog":{"jobs":4,"ticks":248,"elapsed":400}}}}`
  })
}

test "a number in the causes is exact, even past 2^53" {
  with_server(() => {
    list = [
      task("a", 200_000_000_000_001, 100_000_000_000_001),
      task("b", 199_000_000_000_001, 99_499_999_999_999, max_ticks),
    ]
    reply = call("a", request("check", [mode("m", list)]))
    expect reply[1].ends_with(
      `"bound":{"ticks":298499999999802,"causes":{"running_time":99499999999999,`
        + `"preemptions":[{"task":"a","releases":199,"ticks":19900000000000199}],`
        + `"backlog":{"jobs":198,"ticks":19700999999999802,"elapsed":39402000000000198}}}}`
    )
    expect reply[2..]
      == [`{"event":"checked","mode":"m","verdict":"passes","load":"100.00%"}`, done]
  })
}

test "a miss whose bound is too much effort still has its causes" {
  with_server(() => {
    expect call("a", request("check", [mode("m", [hourly_log(), task("gyro", 1000, 500)])])) == [
      `{"event":"task","mode":"m","task":"log","verdict":"passes","deadline":3600000000,`
        + `"bound":{"ticks":300000000,"causes":{"running_time":300000000,"preemptions":[]}}}`,
      `{"event":"task","mode":"m","task":"gyro","verdict":"misses","deadline":1000,`
        + `"at_least":{"ticks":300000500,"causes":{"running_time":500,`
        + `"preemptions":[{"task":"log","releases":1,"ticks":300000000}]}}}`,
      `{"event":"checked","mode":"m","verdict":"misses","load":"58.34%"}`,
      done,
    ]
  })
}

test "every search takes a miss with no bound for a miss" {
  with_server(() => {
    modes = [mode("m", [hourly_log(), task("gyro", 1000, 500)])]
    expect call("a", request("order", modes))
      == [`{"event":"order","mode":"m","result":"found","order":["gyro","log"]}`, done]
    expect call("a", request("growth", modes)) == [growth_event("m", "misses", "58.34%"), done]
    expect call("a", request("plan", modes)) == [
      `{"event":"plan","result":"found","margin_percent":71,"priorities":["gyro","log"],`
        + `"ceilings":[],"exact":true,"limited_by":{"mode":"m","task":"log","verdict":"overloaded"}}`,
      done,
    ]
  })
}

test "`at_least` uses the table and the margin, and counts blocking" {
  with_server(() => {
    list = [
      holding(task("camera", 10_000_000_000, 100), "bus", 40),
      holding(task("gyro", 1000, 300), "bus", 10),
      task("wheel", 400, 100),
      hourly_log(),
    ]
    fields = [`"priorities":["log","wheel","gyro","camera"]`, `"margin_percent":10`]
    reply = call("a", request("check", [mode("m", list)], fields))
    expect reply[1].contains(`"verdict":"misses","deadline":400,"at_least":{"ticks":330000110,`)
    expect reply[2]
      == `{"event":"task","mode":"m","task":"gyro","verdict":"misses","deadline":1000,`
        + `"at_least":{"ticks":330000704,"causes":{"running_time":330,`
        + `"blocking":{"task":"camera","resource":"bus","ticks":44},`
        + `"preemptions":[{"task":"log","releases":1,"ticks":330000000},`
        + `{"task":"wheel","releases":3,"ticks":330}]}}}`
    expect reply[3].contains(`"passes","deadline":10000000000,"bound":{"ticks":835443730,`)
  })
}

test "`at_least` is for the first job that's late, which may have a backlog" {
  with_server(() => {
    list = [task("a", 2_000_002, 1_000_001), task("b", 1_999_994, 999_997, 2_000_000)]
    expect call("a", request("check", [mode("m", list)]))[1]
      == `{"event":"task","mode":"m","task":"b","verdict":"misses","deadline":2000000,`
        + `"at_least":{"ticks":2000002,"causes":{"running_time":999997,`
        + `"preemptions":[{"task":"a","releases":2,"ticks":2000002}],`
        + `"backlog":{"jobs":1,"ticks":999997,"elapsed":1999994}}}}`
  })
}

test "only a miss with no bound has `at_least`" {
  with_server(() => {
    (list, ending): (List<Task>, Str) = each(
      (
        [task("a", 70, 26), task("b", 100, 62, 115)],
        `"misses","deadline":115,"bound":{"ticks":118,`,
      ),
      ([task("a", 10, 6), task("b", 10, 6)], `"overloaded","deadline":10}`),
      (
        [task("hog", 10_000_000_000, 600_000_000), task("b", 1000, 1, 10_000_000_000)],
        `"undecided","deadline":10000000000}`,
      ),
    )

    reply = call("a", request("check", [mode("m", list)]))
    expect reply[1].contains(`"task":"b","verdict":` + ending)
    expect not reply.any(line => line.contains("at_least"))
  })
}

test "no call takes an undecided mode for a pass or for a miss" {
  with_server(() => {
    // The names are swapped, to show that a conflict is sorted.
    pair = too_close_to_call()
    close_call = [Task { ..pair[0], name: "b" }, Task { ..pair[1], name: "a" }]
    expect call("a", request("check", [mode("m", close_call)]))[1..] == [
      `{"event":"task","mode":"m","task":"a","verdict":"undecided","deadline":1000000000000000}`,
      `{"event":"checked","mode":"m","verdict":"undecided","load":"100.00%"}`,
      done,
    ]
    expect call("a", request("order", [mode("m", close_call)]))
      == [`{"event":"order","mode":"m","result":"undecided","conflict":["a","b"]}`, done]
    expect call("a", request("plan", [mode("m", close_call)]))
      == [`{"event":"plan","result":"undecided","conflict":["a","b"]}`, done]
    expect call("a", request("growth", [mode("m", close_call)]))
      == [growth_event("m", "undecided", "100.00%"), done]
  })
}
