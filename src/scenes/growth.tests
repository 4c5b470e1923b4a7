// What a `growth` search sends.
import json
import server/scenarios
import /src/helpers { craft, holding, mode, random_modes, task }
import /src/main { with_server }
import /src/model { Mode, max_ticks }
import /src/table { task_names }
import ./client { call, call_and_hang_up }
import ./messages { craft_table, done, events_of, exact_room, growth_event, long_name, request }

with scenarios

// Gyro only holds the bus in cruise.
fn cruise_and_safe() -> List<Mode> {
  gyro = task("gyro", 100, 20)
  camera = holding(task("camera", 600, 80), "bus", 20)
  [mode("cruise", [holding(gyro, "bus", 8), camera]), mode("safe", [gyro, camera])]
}

test "growth is streamed for each mode, and a mode that fails has no room" {
  with_server(() => {
    reply = call("a", request("growth", [
      mode("cruise", [task("gyro", 10, 2, 3), task("camera", 20, 3, 15)]),
      mode("burn", [task("valve", 3, 4)]),
    ]))
    expect reply.filter(line => line.contains("cruise")) == [
      exact_room("cruise", "gyro", 1, 3, "gyro"),
      exact_room("cruise", "camera", 8, 11, "camera"),
      growth_event("cruise", "passes", "35.00%"),
    ]
    expect reply.has(growth_event("burn", "overloaded", "133.34%"))
    expect reply[4..] == [done]
  })
}

test "a room says whether it's exact" {
  with_server(() => {
    cruise = [holding(task("gyro", 10, 3), "bus", 1), holding(task("camera", 50, 9), "bus", 4)]
    expect call("a", request("growth", [mode("cruise", cruise)]))[..2] == [
      exact_room("cruise", "gyro", 3, 6, "gyro"),
      exact_room("cruise", "camera", 26, 35, "camera", "overloaded"),
    ]

    backlogged = [task("hog", 1_000_000_000, 1), task("b", 2, 1, max_ticks)]
    expect call("a", request("growth", [mode("m", backlogged)]))[0]
      .ends_with(`"limited_by":{"task":"b","verdict":"undecided"},"exact":false}`)
  })
}

test "a table's ceilings use up room" {
  with_server(() => {
    reply = call("a", request("growth", craft(), [craft_table]))
    expect reply.has(exact_room("safe", "gyro", 30, 60, "gyro"))
    expect reply.filter(line => line.contains("burn")) == [
      exact_room("burn", "valve", 135, 155, "camera"),
      exact_room("burn", "camera", 350, 440, "camera"),
      growth_event("burn", "passes", "28.00%"),
    ]
    expect reply.count(line => line.ends_with(`"exact":true}`)) == 6 and reply.last() == done

    alone = call("a", request("growth", [mode("safe", craft()[1].tasks.reversed())]))
    expect alone[0] == exact_room("safe", "gyro", 52, 82, "camera", "overloaded")
  })
}

test "room keeps the margin, and is in the caller's own ticks" {
  with_server(() => {
    expect call("a", request("growth", cruise_and_safe()[..1], [`"margin_percent":25`])) == [
      exact_room("cruise", "gyro", 40, 60, "gyro"),
      exact_room("cruise", "camera", 280, 360, "camera", "overloaded"),
      growth_event("cruise", "passes", "41.67%"),
      done,
    ]

    line = request("growth", [mode("m", [task("a", 1100, 10)])], [`"margin_percent":1000`])
    expect call("a", line) == [
      exact_room("m", "a", 90, 100, "a", "overloaded"),
      growth_event("m", "passes", "10.00%"),
      done,
    ]
  })
}

test "a margin of 0 gives the same room as none" {
  with_server(() => {
    fields: List<Str> = each([], [`"margin_percent":0`])
    expect call("a", request("growth", cruise_and_safe()[..1], fields)) == [
      exact_room("cruise", "gyro", 60, 80, "gyro"),
      exact_room("cruise", "camera", 400, 480, "camera", "overloaded"),
      growth_event("cruise", "passes", "33.34%"),
      done,
    ]
  })
}

test "room keeps a margin under a table, until the margin is too much" {
  with_server(() => {
    [some_room, little_room, no_room] = [100, 150, 200].map(margin => {
      fields = [`"priorities":["gyro","camera"]`, `"margin_percent":` + "{margin}"]
      call("a", request("growth", cruise_and_safe(), fields))
    }) else panic("there are three")

    for name in ["cruise", "safe"] {
      expect events_of(name, some_room) == [
        exact_room(name, "gyro", 10, 30, "gyro"),
        exact_room(name, "camera", 100, 180, "camera", "overloaded"),
        growth_event(name, "passes", "66.67%"),
      ]
      expect events_of(name, little_room) == [
        exact_room(name, "gyro", 0, 20, "gyro"),
        exact_room(name, "camera", 40, 120, "camera", "overloaded"),
        growth_event(name, "passes", "83.34%"),
      ]
      expect events_of(name, no_room) == [growth_event(name, "misses", "100.00%")]
    }
  })
}

test "rooms come in the table's order, and a mode with no tasks has none" {
  with_server(() => {
    modes = [mode("one", [task("a", 100, 10), task("b", 100, 10)]), mode("off", [])]
    reply = call("a", request("growth", modes, [`"priorities":["b","a"]`, `"margin_percent":50`]))
    expect events_of("one", reply) == [
      exact_room("one", "b", 46, 56, "a", "overloaded"),
      exact_room("one", "a", 46, 56, "a", "overloaded"),
      growth_event("one", "passes", "30.00%"),
    ]
    expect events_of("off", reply) == [growth_event("off", "passes", "0.00%")]
  })
}

test "a mode that the margin overloads has no room, and the others still do" {
  with_server(() => {
    modes = [mode("hot", [task("a", 100, 60)]), mode("cool", [task("a", 100, 20)])]
    reply = call("a", request("growth", modes, [`"margin_percent":100`]))
    expect events_of("hot", reply) == [growth_event("hot", "overloaded", "120.00%")]
    expect events_of("cool", reply) == [
      exact_room("cool", "a", 30, 50, "a", "overloaded"),
      growth_event("cool", "passes", "40.00%"),
    ]
  })
}

test "growth gives each mode the verdict and load that a check of the same request does" {
  with_server(() => {
    var verdicts = Set<Text>()
    for seed in 0..60 {
      modes = random_modes(seed)
      var fields: List<Text> = [`"margin_percent":` + "{3 * seed}"]
      if seed % 2 == 0 {
        fields.push(`"priorities":` + json.encode(task_names(modes).keys()))
      }

      checked = call("a", request("check", modes, fields.map(field => field[..])))
      grown = call("a", request("growth", modes, fields.map(field => field[..])))
      for mode in modes {
        [.., summary] = events_of(mode.name, checked) else panic("it wasn't checked")
        events = events_of(mode.name, grown)
        verdict = json.parse(summary).at("verdict").text()
        expect events.last() == summary.replace("checked", "growth")
        expect events.size == 1 + if verdict == "passes" { mode.tasks.size } else { 0 }
        verdicts.add(verdict)
      }
    }

    expect verdicts == Set.of(["passes", "misses", "overloaded"])
  })
}

// Work takes no time here, but a search pauses when its client stops reading, and so runs out of
// time. Every mode's verdict is known by then.
test "a growth call that times out sends only true rooms, and ends each mode once with its verdict" {
  with_server(search_seconds: "5", () => {
    sizes = [0, 1] + List.filled(20, 16)
    names = List.filled_by(sizes.size, long_name)
    line = request("growth", List.filled_by(sizes.size, at => {
      mode(
        names[at],
        List.filled_by(sizes[at], rank => task(long_name(rank), 50 + at, 1 + rank % 2)),
      )
    }))

    whole = call("prompt", line)

    reply = simulate(only: [], () => call_and_hang_up(line, pause: 10s))
    expect reply.last() == done
    var cut_short = 0, counted = 0
    for name in names {
      expected = whole.filter(event => event.contains(`"mode":"` + name))
      events = reply.filter(event => event.contains(`"mode":"` + name))
      counted += events.size
      if events == expected { continue }
      [.., ending] = events else panic("mode {name} never ended")
      rooms = events[..events.size - 1]
      expect ending == expected[expected.size - 1].replace(`"growth"`, `"timed_out"`)
      expect rooms.size < expected.size and rooms == expected[..rooms.size]
      if not rooms.is_empty() { cut_short += 1 }
    }

    expect whole.size == sizes.sum() + sizes.size + 1 and reply.size == counted + 1
    expect 0 < cut_short < sizes.size
  })
}
