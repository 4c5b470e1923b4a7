// How callers share a server that has little memory.
import tasks
import server/scenarios { close, send_sigterm, write_bytes }
import /src/helpers { mode, task }
import /src/main { with_small_server }
import ./client { call, call_and_hang_up, crowd_the_server, stall_a_check }
import ./messages { done, full, long_name, many_tasks, padded, request, working }

with scenarios

test "a caller who is alone is answered, however little memory there is" {
  with_small_server(() => {
    size = each(16_383, 16_384, 16_385, 32_768, 32_769, 300_000)
    reply = call_and_hang_up(padded(size) + each("", "\r", "\n", "\r\n"))
    expect reply.size == 2 and reply[1] == done
  })
}

test "a crowded server refuses a large call, until the crowd has gone" {
  with_small_server(() => {
    crowd_the_server()
    line = padded(300_000) + each("", "\n")
    expect call_and_hang_up(line) == [full]
    expect call("small", request("order", [mode("x", [])])).last() == done
    if each(true, false) { close("crowd") } else { expect call("crowd", "").last() == done }
    expect call_and_hang_up(line).last() == done
  })
}

test "a short request is refused if its searches don't fit" {
  with_small_server(() => {
    crowd_the_server()
    names = List.filled_by(32, long_name)
    modes = names.map(name => mode(name, []))
    expect call_and_hang_up(request(each("order", "growth", "plan"), modes)) == [full]
    expect call_and_hang_up(request("check", modes)).last() == done
  })
}

test "a check that waits for memory ends with a reason, and a small one doesn't wait" {
  with_small_server(() => {
    _stalled = stall_a_check()
    expect call("a", request("check", [mode("small", []), mode("large", many_tasks())]))
      == [`{"event":"checked","mode":"small","verdict":"passes","load":"0.00%"}`]
    expect call("b", request("check", [mode("m", [task("t", 10, 1)])])).last() == done
    if each(true, false) {
      for _ in 0..29 {
        expect write_bytes("a", "", 1s).bytes() == "{working}\n".bytes
      }

      ending = write_bytes("a", "", 1s).bytes().utf8_lossy()

      // The 30th quiet second ends just as the wait does.
      expect ending.trim_prefix("{working}\n") == "{full}\n"
    } else {
      send_sigterm()
      expect write_bytes("a", "", 1s).bytes().contains(`"code":"shutting_down"`)
    }
  })
}

test "a call that's waiting gives its memory back within 5 seconds of its client leaving" {
  with_small_server(() => {
    _stalled = stall_a_check()
    _ = call("a", request("check", [mode("m", many_tasks())]).pad_end(50_000))
    _ = write_bytes("a", "", each(0s, 300ms, 10s))
    expect call_and_hang_up(padded(50_000)) == [full]
    close("a")
    _ = tasks.sleep(5s)
    expect call_and_hang_up(padded(50_000)).last() == done
  })
}

test "checks take turns at the memory, a mode at a time" {
  with_small_server(() => {
    names = List.filled_by(3, long_name)
    line = request("check", names.map(name => mode(name, many_tasks())))

    // Each reply takes about 40 seconds to read, which is longer than a check would wait.
    replies = tasks.map_index(2, _ => call_and_hang_up(line, per_byte: 65us, patience: 30s))
    for reply in replies {
      expect reply.count(event => event != working) == 3 * 61 + 1 and reply.last() == done
    }
  })
}

test "callers who crowd a server each get their own answer or `full`" {
  with_small_server(() => {
    lines = ["check", "order", "growth", "plan"].map(name => {
      request(name, [mode("m", many_tasks(12))]).pad_end(70_000)
    })

    alone = lines.map(line => call_and_hang_up(line))
    replies = simulate(only: [], () => tasks.map_index(8, at => call_and_hang_up(lines[at % 4])))
    for at, reply in replies { expect reply == alone[at % 4] or reply == [full] }
    expect replies.any(reply => reply.last() == done)
    expect lines.map(line => call_and_hang_up(line)) == alone
  })
}
