import ./helpers { holding, task }

test "running times and holds are increased and rounded up, and nothing else changes" {
  tasks = [holding(task("camera", 500, 90, 400), "bus", 40), task("tick", 10, 1)]
  expect with_margin(tasks, 0) == tasks
  expect with_margin(tasks, 43)
    == [holding(task("camera", 500, 129, 400), "bus", 58), task("tick", 10, 2)]
  expect with_margin(tasks, 1000)
    == [holding(task("camera", 500, 990, 400), "bus", 440), task("tick", 10, 11)]
}

test "a time may be increased to the largest number of ticks, and no further" {
  half = task("a", max_ticks, max_ticks / 2)
  expect can_increase(half, 100) and with_margin([half], 100)[0].running_time == max_ticks
  expect not can_increase(half, 101)
  expect not can_increase(task("a", max_ticks, max_ticks / 2 + 1), 100)
  expect not can_increase(task("a", max_ticks, max_ticks), 1000)
}
