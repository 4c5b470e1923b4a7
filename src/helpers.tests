// Builds tasks for the other tests.
import random
import ./model { Hold, Task, Ticks }

pub fn task(name: Str, period: Ticks, running_time: Ticks, deadline: Ticks? = none) -> Task {
  Task { name, period, running_time, deadline: deadline else period }
}

pub fn holding(holder: Task, resource: Str, ticks: Ticks) -> Task {
  Task { ..holder, holds: holder.holds + [Hold { resource, ticks }] }
}

// Up to five tasks that share two resources. Their load is usually high, and sometimes over 100%.
// Every period divides 120.
pub fn random_tasks(seed: Int) -> List<Task> {
  periods = [4, 5, 6, 8, 10, 12, 15, 20, 24, 30, 40, 60]
  var rng = random.new(u64(seed))
  count = 1 + rng.below(5)
  var tasks = List<Task>()
  for number in 0..count {
    period = periods[rng.below(periods.size)]
    running_time = 1 + rng.below(max(3 * period / (2 * count), 1))
    var next = task("t{number}", period, running_time, 1 + period / 2 + rng.below(2 * period))
    for resource in ["bus", "log"] {
      if rng.below(3) == 0 { next = holding(next, resource, 1 + rng.below(running_time)) }
    }

    tasks.push(next)
  }

  tasks
}
