import ./blocking { Blocker, worst_blocker }
import ./helpers { craft, holding, mode, task }
import ./order { names }

test "a table names each task once, and nothing else" {
  expect find_fault(craft(), ["gyro", "valve", "camera"]) is none
  expect find_fault(craft(), ["gyro", "camera"]) == Fault { task: "valve", flaw: :left_out }
  expect find_fault(craft(), ["gyro", "valve", "gyro"]) == Fault { task: "gyro", flaw: :repeated }
  expect find_fault(craft(), ["Gyro", "valve", "camera"]) == Fault { task: "Gyro", flaw: :unknown }
  expect find_fault(craft(), []) == Fault { task: "camera", flaw: :left_out }
  expect find_fault([mode("off", [])], []) is none
}

test "a table has at most 256 tasks" {
  tasks = List.filled_by(257, number => task("t{number}", 1000, 1))
  most = [mode("a", tasks[..200]), mode("b", tasks[100..256])]
  expect find_fault(most, names(tasks[..256])) is none
  expect find_fault(most + [mode("c", tasks[256..])], names(tasks))
    == Fault { task: "t256", flaw: :past_the_limit }
}

test "a ceiling from another mode blocks the tasks from its place down, and no others" {
  cruise = [
    holding(task("holder", 100, 10), "bus", 7),
    task("below", 100, 10),
    task("above", 100, 10),
  ]
  modes = [mode("cruise", cruise), mode("burn", [holding(task("user", 100, 10), "bus", 9)])]
  tasks = Table(modes, ["above", "user", "below", "holder"]).arrange(cruise)
  expect names(tasks) == ["above", "below", "holder"]
  expect worst_blocker(tasks, 0) is none
  expect worst_blocker(tasks, 1) == Blocker { task: "holder", resource: "bus", ticks: 7 }
  expect worst_blocker(tasks, 2) is none  // A task of another mode doesn't block.
}

test "each resource's ceiling is its most urgent user in any mode, and they're sorted by bytes" {
  modes = [
    mode("x", [holding(holding(task("low", 9, 1), "log", 1), "bus", 1), task("high", 9, 1)]),
    mode("y", [holding(holding(task("high", 9, 1), "bus", 1), "Tape", 1)]),
  ]
  expect Table(modes, ["high", "low"]).into_ceilings().map(each => "{each.resource} {each.task}")
    == ["Tape high", "bus high", "log low"]
}
