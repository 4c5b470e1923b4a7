// Builds tasks for the other tests.
import ./model { Hold, Task, Ticks }

pub fn task(name: Str, period: Ticks, running_time: Ticks, deadline: Ticks? = none) -> Task {
  Task { name, period, running_time, deadline: deadline else period }
}

pub fn holding(holder: Task, resource: Str, ticks: Ticks) -> Task {
  Task { ..holder, holds: holder.holds + [Hold { resource, ticks }] }
}
