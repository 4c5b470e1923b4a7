// These tests run the real main on a simulated network and clock.
import net
import random
import tasks
import server/scenarios { checkpoint, close, send_sigterm, write_bytes }
import ./helpers { craft, holding, mode, random_modes, task, too_close_to_call }
import ./scenes/client {
  call, call_and_hang_up, crowd_the_server, message_of_invalid, read_lines, stall_a_check, trickle,
}
import ./scenes/messages {
  craft_table, done, events_of, exact_room, full, growth_event, long_name, many_tasks, model_call,
  padded, request, too_slow, working,
}

pub fn with_server(search_seconds: Str = "300", scenario: fn()) {
  settings = ["--listen", "127.0.0.1:8090", "--search-seconds", search_seconds]
  scenarios.run(main, settings: settings, scenario)
}

// A scene has no memory limit, so this gives the server one to share out. Its requests get 1 MB.
pub fn with_small_server(scenario: fn()) {
  scenarios.run(
    () => {
      serve(cli.read<Options>("timing-server") catch _ { return 2 }, 3_000_000)
      0
    },
    settings: ["--listen", "127.0.0.1:8090"],
    scenario,
  )
}

test "the server states its model" with scenarios {
  with_server(() => {
    reply = call("a", model_call)
    expect reply[0].starts_with(`{"event":"model","assumptions":["One processor`)
    expect reply[0].contains(
      "A resource's ceiling is the priority of its most urgent user in that mode and that order."
    )
    expect reply[0].contains("A margin increases every running time and hold by that percentage")
    expect reply[0].contains("it ranks every mode's tasks, however the mode lists them")
    expect reply[0].contains("the priority of its most urgent user in any mode")
    expect reply[0].count(`."`) == 15
    expect reply[1..] == [done]
  })
}

test "an unknown call is refused, and the connection stays open" with scenarios {
  with_server(() => {
    reply = call("a", `{"call":"launch"}`)
    expect reply.size == 1 and reply[0].starts_with(`{"event":"error","code":"invalid"`)
    expect call("a", model_call).last() == done
  })
}

test "a line that isn't JSON closes the connection" with scenarios {
  with_server(() => {
    reply = write_bytes("a", "hello\n" + model_call + "\n", 1s)
    expect reply.bytes().starts_with(`{"event":"error","code":"not_json"`)
    expect not reply.bytes().contains(done)
    expect reply.is_closed()
  })
}

test "a client that closes its sending side is answered, with or without a newline" with scenarios {
  with_server(() => {
    requests = request("check", [mode("x", [])]) + "\n" + request("order", [mode("y", [])])
    expect call_and_hang_up(requests + each("", "\r", "\n", "\r\n")) == [
      `{"event":"checked","mode":"x","verdict":"passes","load":"0.00%"}`,
      done,
      `{"event":"order","mode":"y","result":"found","order":[]}`,
      done,
    ]
  })
}

test "a last request that's cut short or wrong gets one error" with scenarios {
  with_server(() => {
    (text, code) = each((`{"call":"mod`, "not_json"), (`{"call":"launch"}`, "invalid"))
    reply = call_and_hang_up(text)
    expect reply.size == 1 and reply[0].starts_with(`{"event":"error","code":"` + code)
  })
}

test "a client that sends nothing, or a browser's request, gets nothing" with scenarios {
  with_server(() => {
    expect call_and_hang_up(each("", "POST / HTTP/1.1\r\n\r\n" + model_call)) == []
  })
}

test "a connection is closed after 60 idle seconds" with scenarios {
  with_server(() => {
    expect call("a", model_call).last() == done
    expect not write_bytes("a", "", 59s).is_closed()
    expect write_bytes("a", "", 2s).is_closed()
  })
}

test "a client that stalls partway through its line is told so after 60 seconds" with scenarios {
  with_server(() => {
    spaces = List.filled(each(0, 6), (25s, copy " "))
    expect trickle([(0s, `{"call":"mod`)] + spaces) == ([too_slow], 60)
  })
}

test "idle time before a line's first byte doesn't count" with scenarios {
  with_server(() => {
    (lines, seconds) = trickle([(40s, `{"call":"mod`), (40s, `el"}` + "\n")])
    expect lines.size == 2 and lines[1] == done and seconds == 80
  })
}

test "a shutdown doesn't wait for an idle client" with scenarios {
  with_server(() => {
    expect call("a", model_call).last() == done
    since = checkpoint()
    send_sigterm()
    expect since.exit_codes() == [0]
    expect checkpoint().at - since.at < 1000
  })
}

test "requests that are sent together are answered in turn" with scenarios {
  with_server(() => {
    reply = call("a", request("order", [mode("x", [])]) + "\n" + request("check", [mode("y", [])]))
    expect reply == [
      `{"event":"order","mode":"x","result":"found","order":[]}`,
      done,
      `{"event":"checked","mode":"y","verdict":"passes","load":"0.00%"}`,
      done,
    ]
  })
}

test "a shutdown at any point in any call ends the reply after a true event, and says why"
    with scenarios {
  with_server(() => {
    list = many_tasks(80)
    names = List.filled_by(3, long_name)
    line = request(each("check", "order", "growth", "plan"), names.map(name => mode(name, list)))
    whole = call_and_hang_up(line)

    // Work takes no time here, so it's a slow client that keeps its calls running.
    requests = "{line}\n".repeat(each(1, 5))
    delay = each(1ms, 700ms, 2s)
    (reply, _) = tasks.all(
      () => call_and_hang_up(requests, per_byte: 20us),
      () => {
        _ = tasks.sleep(delay)
        send_sigterm()
      },
    )

    [.., ending] = reply else panic("there was no reply")
    expect ending == done or ending.starts_with(`{"event":"error","code":"shutting_down"`)
    expect reply[..reply.size - 1].all(event => whole.has(event))
    expect ending != done or reply.size % whole.size == 0
  })
}

test "a caller who is alone is answered, however little memory there is" with scenarios {
  with_small_server(() => {
    size = each(16_383, 16_384, 16_385, 32_768, 32_769, 300_000)
    reply = call_and_hang_up(padded(size) + each("", "\r", "\n", "\r\n"))
    expect reply.size == 2 and reply[1] == done
  })
}

test "a crowded server refuses a large call, until the crowd has gone" with scenarios {
  with_small_server(() => {
    crowd_the_server()
    line = padded(300_000) + each("", "\n")
    expect call_and_hang_up(line) == [full]
    expect call("small", request("order", [mode("x", [])])).last() == done
    if each(true, false) { close("crowd") } else { expect call("crowd", "").last() == done }
    expect call_and_hang_up(line).last() == done
  })
}

test "a short request is refused if its searches don't fit" with scenarios {
  with_small_server(() => {
    crowd_the_server()
    names = List.filled_by(32, long_name)
    modes = names.map(name => mode(name, []))
    expect call_and_hang_up(request(each("order", "growth", "plan"), modes)) == [full]
    expect call_and_hang_up(request("check", modes)).last() == done
  })
}

test "a check that waits for memory ends with a reason, and a small one doesn't wait"
    with scenarios {
  with_small_server(() => {
    _stalled = stall_a_check()
    expect call("a", request("check", [mode("small", []), mode("large", many_tasks())]))
      == [`{"event":"checked","mode":"small","verdict":"passes","load":"0.00%"}`]
    expect call("b", request("check", [mode("m", [task("t", 10, 1)])])).last() == done
    if each(true, false) {
      for _ in 0..29 {
        expect write_bytes("a", "", 1s).bytes() == "{working}\n".bytes
      }

      ending = write_bytes("a", "", 1s).bytes().utf8_lossy()

      // The 30th quiet second ends just as the wait does.
      expect ending.trim_prefix("{working}\n") == "{full}\n"
    } else {
      send_sigterm()
      expect write_bytes("a", "", 1s).bytes().contains(`"code":"shutting_down"`)
    }
  })
}

test "a call that's waiting gives its memory back within 5 seconds of its client leaving"
    with scenarios {
  with_small_server(() => {
    _stalled = stall_a_check()
    _ = call("a", request("check", [mode("m", many_tasks())]).pad_end(50_000))
    _ = write_bytes("a", "", each(0s, 300ms, 10s))
    expect call_and_hang_up(padded(50_000)) == [full]
    close("a")
    _ = tasks.sleep(5s)
    expect call_and_hang_up(padded(50_000)).last() == done
  })
}

test "checks take turns at the memory, a mode at a time" with scenarios {
  with_small_server(() => {
    names = List.filled_by(3, long_name)
    line = request("check", names.map(name => mode(name, many_tasks())))

    // Each reply takes about 40 seconds to read, which is longer than a check would wait.
    replies = tasks.map_index(2, _ => call_and_hang_up(line, per_byte: 65us, patience: 30s))
    for reply in replies {
      expect reply.count(event => event != working) == 3 * 61 + 1 and reply.last() == done
    }
  })
}

test "callers who crowd a server each get their own answer or `full`" with scenarios {
  with_small_server(() => {
    lines = ["check", "order", "growth", "plan"].map(name => {
      request(name, [mode("m", many_tasks(12))]).pad_end(70_000)
    })

    alone = lines.map(line => call_and_hang_up(line))
    replies = simulate(only: [], () => tasks.map_index(8, at => call_and_hang_up(lines[at % 4])))
    for at, reply in replies { expect reply == alone[at % 4] or reply == [full] }
    expect replies.any(reply => reply.last() == done)
    expect lines.map(line => call_and_hang_up(line)) == alone
  })
}

test "however a line arrives, it's answered if it takes under 60 seconds, and else is too slow"
    with scenarios {
  with_server(() => {
    var rng = random.new(1)
    sizes = [1, 100, 16_383, 16_384, 16_385, 40_000]
    for _ in 0..40 {
      // It may follow another request, and then be idle.
      earlier = rng.below(2)
      idle = rng.below(60)
      var parts = List.filled(earlier, (0s, model_call + "\n"))
      parts.push((1s * idle, " ".repeat(sizes[rng.below(sizes.size)])))

      taken = [rng.below(60), 59, 61, 61 + rng.below(100)][rng.below(4)]
      var left = taken
      while left > 0 {
        pause = 1 + rng.below(min(left, 30))
        parts.push((1s * pause, " ".repeat(sizes[rng.below(sizes.size)])))
        left -= pause
      }

      (lines, seconds) = trickle(parts + [(0s, model_call + "\n")], replies: earlier + 1)
      expect seconds == idle + min(taken, 60)
      if taken < 60 {
        expect lines.size == 2 * earlier + 2 and lines.last() == done
      } else {
        expect lines[2 * earlier..] == [too_slow]
      }
    }
  })
}

test "a line that was refused has the same 60 seconds" with scenarios {
  with_small_server(() => {
    crowd_the_server()
    spaces = List.filled(each(0, 6), (25s, " ".repeat(each(1, 20_000))))
    expect trickle([(0s, padded(100)), (20s, padded(300_000))] + spaces) == ([too_slow], 60)
  })
}

test "a line that's too slow gives its memory back" with scenarios {
  with_small_server(() => {
    _ = write_bytes("slow", padded(300_000), 1s)
    for _ in 0..2 {
      expect call_and_hang_up(padded(50_000)) == [full]
      _ = write_bytes("slow", " ", 31s)
    }

    _ = tasks.sleep(1s)
    expect call_and_hang_up(padded(50_000)).last() == done
  })
}

test "time spent answering a connection's earlier requests doesn't count" with scenarios {
  with_small_server(() => {
    stalled = stall_a_check()
    first = request("check", [mode("m", many_tasks())]) + "\n" + `{"call":"mod`
    rest = each(84s, 86s)
    ((lines, seconds), _) = tasks.all(
      () => trickle([(0s, first), (rest, `el"}` + "\n")], replies: 2),
      () => {
        _ = tasks.sleep(25s)  // The first request waits this long for memory.
        _ = Net.shutdown(stalled)
        _ = read_lines(stalled) catch _ { panic("the stalled check was cut off") }
      },
    )

    expect (lines.last(), seconds)
      == if rest < 85s { (some(done), 84) } else { (some(too_slow), 85) }
  })
}

test "a client that stops reading its reply is reset after 60 seconds" with scenarios {
  with_server(() => {
    line = request("check", [mode("m", many_tasks())])
    expect call_and_hang_up(line, pause: 59s).last() == done
    expect call_and_hang_up(line, pause: 61s) fails :aborted
  })
}

test "a shutdown tells a client that is partway through its line" with scenarios {
  with_small_server(() => {
    crowd_the_server()
    _ = write_bytes("a", padded(each(100, 20_000, 300_000)), 1s)  // The last will be refused.
    send_sigterm()
    expect write_bytes("a", "", 5s).bytes().contains(`"code":"shutting_down"`)
  })
}
