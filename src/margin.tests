import ./helpers { holding, task }

test "running times and holds are increased and rounded up, and nothing else changes" {
  tasks = [holding(task("camera", 500, 90, 400), "bus", 40), task("tick", 10, 1)]
  expect with_margin(tasks, 0) == tasks
  expect with_margin(tasks, 43)
    == [holding(task("camera", 500, 129, 400), "bus", 58), task("tick", 10, 2)]
  expect with_margin(tasks, 1000)
    == [holding(task("camera", 500, 990, 400), "bus", 440), task("tick", 10, 11)]
}

test "a time may be increased to the largest number of ticks, and no further" {
  half = task("a", max_ticks, max_ticks / 2)
  expect can_increase(half, 100) and with_margin([half], 100)[0].running_time == max_ticks
  expect not can_increase(half, 101)
  expect not can_increase(task("a", max_ticks, max_ticks / 2 + 1), 100)
  expect not can_increase(task("a", max_ticks, max_ticks), 1000)
}

test "the time before a margin is rounded down" {
  expect before_margin(100, 0) == 100
  expect before_margin(100, 25) == 80 and before_margin(101, 25) == 80
  expect before_margin(10, 1000) == 0 and before_margin(11, 1000) == 1
  expect before_margin(max_ticks, 1000) == 90_909_090_909_090
}

test "taking a margin off gives back the time that was sent" {
  for margin in 0..=1000 {
    for ticks in [1, 2, 3, 7, 99, 100, 101, 12_345, max_ticks / 11] {
      expect before_margin(increased(ticks, margin), margin) == ticks
    }
  }
}
