import ./helpers { holding, task }

test "a hold blocks the tasks up to the resource's most urgent user, and no others" {
  tasks = [
    task("above", 100, 10),
    holding(task("user", 100, 10), "bus", 1),
    task("bystander", 100, 10),
    holding(task("holder", 100, 10), "bus", 7),
  ]
  on_the_bus = Blocker { task: "holder", resource: "bus", ticks: 7 }
  expect worst_blocker(tasks, 0) is none
  expect worst_blocker(tasks, 1) == on_the_bus
  expect worst_blocker(tasks, 2) == on_the_bus
  expect worst_blocker(tasks, 3) is none
}

test "only the longest contested hold counts" {
  tasks = [
    holding(holding(task("a", 100, 10), "bus", 10), "log", 10),
    holding(holding(task("b", 100, 10), "bus", 3), "private", 9),
    holding(task("c", 100, 10), "log", 4),
    holding(task("d", 100, 10), "bus", 2),
  ]
  expect worst_blocker(tasks, 0) == Blocker { task: "c", resource: "log", ticks: 4 }
}
