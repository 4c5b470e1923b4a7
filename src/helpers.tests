// Builds tasks for the other tests.
import random
import ./check { Report, check }
import ./margin { with_margin }
import ./model { Hold, Margin, Mode, Name, Task, Ticks, max_ticks }
import ./table { Table }

pub fn task(name: Str, period: Ticks, running_time: Ticks, deadline: Ticks? = none) -> Task {
  Task { name, period, running_time, deadline: deadline else period }
}

pub fn holding(holder: Task, resource: Str, ticks: Ticks) -> Task {
  Task { ..holder, holds: holder.holds + [Hold { resource, ticks }] }
}

pub fn mode(name: Str, tasks: [Task]) -> Mode { Mode { name, tasks: Frozen.of(copy tasks) } }

// Gyro only holds the bus in cruise, and isn't in burn at all.
pub fn craft() -> List<Mode> {
  camera = holding(task("camera", 500, 90), "bus", 40)
  [
    mode("cruise", [camera, holding(task("gyro", 100, 30), "bus", 10)]),
    mode("safe", [camera, task("gyro", 100, 30)]),
    mode("burn", [camera, task("valve", 200, 20)]),
  ]
}

// The load is exactly 100%, and the schedule only repeats after a billion jobs. So with a long
// deadline, the less urgent task has more jobs to look at than the analysis will follow.
pub fn too_close_to_call(first_deadline: Ticks? = none) -> List<Task> {
  [
    task("a", 2_000_000_014, 1_000_000_007, first_deadline),
    task("b", 2_000_000_018, 1_000_000_009, max_ticks),
  ]
}

// Up to five tasks that share two resources. Their load is usually high, and sometimes over 100%.
// Every period divides 120.
pub fn random_tasks(seed: Int) -> List<Task> {
  periods = [4, 5, 6, 8, 10, 12, 15, 20, 24, 30, 40, 60]
  var rng = random.new(u64(seed))
  count = 1 + rng.below(5)
  var tasks = List<Task>()
  for number in 0..count {
    period = periods[rng.below(periods.size)]
    running_time = 1 + rng.below(max(3 * period / (2 * count), 1))
    var next = task("t{number}", period, running_time, 1 + period / 2 + rng.below(2 * period))
    for resource in ["bus", "log"] {
      if rng.below(3) == 0 { next = holding(next, resource, 1 + rng.below(running_time)) }
    }

    tasks.push(next)
  }

  tasks
}

// Two or three modes that each have some of four tasks, with times and holds of their own. Most are
// light enough to leave a margin. Every period divides 120.
pub fn random_modes(seed: Int) -> List<Mode> {
  periods = [15, 20, 24, 30, 40, 60, 120]
  var rng = random.new(u64(seed))
  var modes = List<Mode>()
  for number in 0..2 + rng.below(2) {
    var tasks = List<Task>()
    for name in ["a", "b", "c", "D"] {
      if rng.below(4) == 0 { continue }
      period = periods[rng.below(periods.size)]
      running_time = 1 + rng.below(period / 3)
      var next = task(name, period, running_time, period * (1 + rng.below(4)) / 2)
      for resource in ["bus", "log"] {
        if rng.below(4) == 0 { next = holding(next, resource, 1 + rng.below(running_time)) }
      }

      tasks.push(next)
    }

    rng.shuffle(edit tasks)
    modes.push(mode("m{number}", tasks))
  }

  modes
}

pub fn all_orders<T: Copy + Owned>(items: [T]) -> List<List<T>> {
  if items.is_empty() { return [[]] }
  var orders = List<List<T>>()
  for at, first in items {
    for rest in all_orders(items[..at] + items[at + 1..]) { orders.push([first] + rest) }
  }

  orders
}

// What a check with this table and this margin says of each mode.
pub fn check_with(modes: [Mode], priorities: [Name], margin: Margin) -> List<Report> {
  shared = Table(modes, priorities)
  modes.map(mode => check(shared.arrange(with_margin(mode.tasks, margin))))
}
