// The limits on a client that's idle, or slow to send or to read.
import random
import tasks
import server/scenarios { write_bytes }
import /src/helpers { mode }
import /src/main { with_server, with_small_server }
import ./client { call, call_and_hang_up, crowd_the_server, read_lines, stall_a_check, trickle }
import ./messages { done, full, many_tasks, model_call, padded, request, too_slow }

with scenarios

test "a connection is closed after 60 idle seconds" {
  with_server(() => {
    expect call("a", model_call).last() == done
    expect not write_bytes("a", "", 59s).is_closed()
    expect write_bytes("a", "", 2s).is_closed()
  })
}

test "a client that stalls partway through its line is told so after 60 seconds" {
  with_server(() => {
    spaces = List.filled(each(0, 6), (25s, copy " "))
    expect trickle([(0s, `{"call":"mod`)] + spaces) == ([too_slow], 60)
  })
}

test "idle time before a line's first byte doesn't count" {
  with_server(() => {
    (lines, seconds) = trickle([(40s, `{"call":"mod`), (40s, `el"}` + "\n")])
    expect lines.size == 2 and lines[1] == done and seconds == 80
  })
}

test "however a line arrives, it's answered if it takes under 60 seconds, and else is too slow" {
  with_server(() => {
    var rng = random.new(1)
    sizes = [1, 100, 16_383, 16_384, 16_385, 40_000]
    for _ in 0..40 {
      // It may follow another request, and then be idle.
      earlier = rng.below(2)
      idle = rng.below(60)
      var parts = List.filled(earlier, (0s, model_call + "\n"))
      parts.push((1s * idle, " ".repeat(sizes[rng.below(sizes.size)])))

      taken = [rng.below(60), 59, 61, 61 + rng.below(100)][rng.below(4)]
      var left = taken
      while left > 0 {
        pause = 1 + rng.below(min(left, 30))
        parts.push((1s * pause, " ".repeat(sizes[rng.below(sizes.size)])))
        left -= pause
      }

      (lines, seconds) = trickle(parts + [(0s, model_call + "\n")], replies: earlier + 1)
      expect seconds == idle + min(taken, 60)
      if taken < 60 {
        expect lines.size == 2 * earlier + 2 and lines.last() == done
      } else {
        expect lines[2 * earlier..] == [too_slow]
      }
    }
  })
}

test "time spent answering a connection's earlier requests doesn't count" {
  with_small_server(() => {
    stalled = stall_a_check()
    first = request("check", [mode("m", many_tasks())]) + "\n" + `{"call":"mod`
    rest = each(84s, 86s)
    ((lines, seconds), _) = tasks.all(
      () => trickle([(0s, first), (rest, `el"}` + "\n")], replies: 2),
      () => {
        _ = tasks.sleep(25s)  // The first request waits this long for memory.
        _ = Net.shutdown(stalled)
        _ = read_lines(stalled) catch _ { panic("the stalled check was cut off") }
      },
    )

    expect (lines.last(), seconds)
      == if rest < 85s { (some(done), 84) } else { (some(too_slow), 85) }
  })
}

test "a line that was refused has the same 60 seconds" {
  with_small_server(() => {
    crowd_the_server()
    spaces = List.filled(each(0, 6), (25s, " ".repeat(each(1, 20_000))))
    expect trickle([(0s, padded(100)), (20s, padded(300_000))] + spaces) == ([too_slow], 60)
  })
}

test "a line that's too slow gives its memory back" {
  with_small_server(() => {
    _ = write_bytes("slow", padded(300_000), 1s)
    for _ in 0..2 {
      expect call_and_hang_up(padded(50_000)) == [full]
      _ = write_bytes("slow", " ", 31s)
    }

    _ = tasks.sleep(1s)
    expect call_and_hang_up(padded(50_000)).last() == done
  })
}

test "a client that stops reading its reply is reset after 60 seconds" {
  with_server(() => {
    line = request("check", [mode("m", many_tasks())])
    expect call_and_hang_up(line, pause: 59s).last() == done
    expect call_and_hang_up(line, pause: 61s) fails :aborted
  })
}
