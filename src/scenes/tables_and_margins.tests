// How a table and a margin change a `check`, and when they're refused.
import json
import server/scenarios
import /src/helpers { craft, holding, mode, task }
import /src/main { with_server }
import /src/model { max_ticks }
import ./client { call, message_of_invalid }
import ./messages { craft_table, done, events_of, exact_room, growth_event, request }

with scenarios

// Gives each task's verdict and bound, and each mode's verdict and load.
fn outline(reply: [Text]) -> List<Text> {
  expect reply.last() == done
  reply[..reply.size - 1].map(line => {
    event = json.parse(line)
    verdict = event.at("verdict").text()
    if event.at("task").opt_text() is some(name) {
      "{name} {verdict} {event.at("bound").at("ticks").int()}"
    } else {
      "{event.at("mode").text()} {verdict} {event.at("load").text()}"
    }
  })
}

test "a margin increases the times that bounds, causes and load use" {
  with_server(() => {
    cruise = [holding(task("gyro", 10, 3), "bus", 1), holding(task("camera", 50, 9), "bus", 4)]
    expect call("a", request("check", [mode("cruise", cruise)], [`"margin_percent":10`])) == [
      `{"event":"task","mode":"cruise","task":"gyro","verdict":"passes","deadline":10,`
        + `"bound":{"ticks":9,"causes":{"running_time":4,`
        + `"blocking":{"task":"camera","resource":"bus","ticks":5},"preemptions":[]}}}`,
      `{"event":"task","mode":"cruise","task":"camera","verdict":"passes","deadline":50,`
        + `"bound":{"ticks":18,"causes":{"running_time":10,`
        + `"preemptions":[{"task":"gyro","releases":2,"ticks":8}]}}}`,
      `{"event":"checked","mode":"cruise","verdict":"passes","load":"60.00%"}`,
      done,
    ]
  })
}

test "a margin is a whole number from 0 to 1000, and isn't for an order" {
  with_server(() => {
    name = each("check", "growth")
    modes = [mode("m", [task("a", 100, 1)])]
    for margin in ["-1", "1001", "2.5", "null"] {
      line = request(name, modes, [`"margin_percent":` + margin])
      expect message_of_invalid(line).starts_with(`"margin_percent":`)
    }

    _ = message_of_invalid(request("order", modes, [`"margin_percent":0`]))
    expect call("a", request(name, modes, [`"margin_percent":1000`]))[1].contains("11.00%")
  })
}

test "a margin can't take a time past the limit, in any mode" {
  with_server(() => {
    modes = [
      mode("small", [task("a", 100, 1)]),
      mode("large", [task("a", max_ticks, max_ticks / 2)]),
    ]
    expect message_of_invalid(request(each("check", "growth"), modes, [`"margin_percent":101`]))
      == `"margin_percent": takes "a" over 1000000000000000 ticks`
    expect call("a", request("check", modes, [`"margin_percent":100`]))[3]
      == `{"event":"checked","mode":"large","verdict":"passes","load":"100.00%"}`
    expect events_of("large", call("a", request("growth", modes, [`"margin_percent":100`]))) == [
      exact_room("large", "a", 0, max_ticks / 2, "a", "overloaded"),
      growth_event("large", "passes", "100.00%"),
    ]
  })
}

test "a table ranks every mode's tasks, and its ceilings hold in every mode" {
  with_server(() => {
    reply = call("a", request("check", craft(), [craft_table]))
    expect outline(reply).chunks(3).map(events => events.join(", ")) == [
      "gyro passes 70, camera passes 150, cruise passes 48.00%",
      "gyro passes 70, camera passes 150, safe passes 48.00%",
      "valve passes 60, camera passes 110, burn passes 28.00%",
    ]
    for at in [0, 3, 6] {
      expect reply[at].contains(`"blocking":{"task":"camera","resource":"bus","ticks":40}`)
    }
  })
}

test "a table and a margin apply together" {
  with_server(() => {
    reply = call("a", request("check", craft(), [craft_table, `"margin_percent":43`]))
    expect outline(reply).chunks(3).map(events => events.join(", ")) == [
      "gyro misses 101, camera passes 258, cruise misses 68.80%",
      "gyro misses 101, camera passes 258, safe misses 68.80%",
      "valve passes 87, camera passes 158, burn passes 40.30%",
    ]
    for at in [0, 3] {
      expect reply[at].contains(
        `"running_time":43,"blocking":{"task":"camera","resource":"bus","ticks":58}`
      )
    }

    events = outline(call("a", request("check", craft(), [craft_table, `"margin_percent":42`])))
    expect events.size == 9 and events.all(event => event.contains("passes"))
    expect events[0] == "gyro passes 100" and events[3] == "gyro passes 100"
  })
}

test "a table that doesn't fit the request is refused, with a task at fault" {
  with_server(() => {
    name = each("check", "growth")
    for (priorities, reason) in [
      (`["gyro","camera"]`, `leaves out "valve"`),
      (`["gyro","valve","gyro","camera"]`, `has "gyro" twice`),
      (`["gyro","valve","camera","radio"]`, `has "radio", which is in no mode`),
      ("null", "is null"),
    ] {
      expect message_of_invalid(request(name, craft(), [`"priorities":` + priorities]))
        == `"priorities": ` + reason
    }

    _ = message_of_invalid(request("order", craft(), [craft_table]))
  })
}

test "a table that's too long is refused, with a task at fault" {
  with_server(() => {
    list = List.filled_by(257, number => task("t{number}", 1000, 1))
    priorities = `"priorities":` + json.encode(list.map(each => each.name))
    line = request("check", [mode("x", list[..256]), mode("y", list[256..])], [priorities])
    expect message_of_invalid(line)
      == `"priorities": has "t256" after 256 other tasks, which is the most`
  })
}

test "a list of names that no request could match is refused with just the place of its fault" {
  with_server(() => {
    names = List.filled_by(8193, number => "t{number}")
    for (priorities, message) in [
      (json.encode(names[..8192]), `"priorities": has "t0", which is in no mode`),
      (json.encode(names), `"priorities": must have at most 8192 items`),
      (copy `["a",""]`, `"priorities[1]": must have 1 to 64 bytes`),
    ] {
      line = request("check", [mode("m", [task("a", 10, 3)])], [`"priorities":` + priorities])
      expect message_of_invalid(line) == message
    }
  })
}
