// Builds tasks for the other tests.
import ./model { Task, Ticks }

pub fn task(name: Str, period: Ticks, running_time: Ticks, deadline: Ticks? = none) -> Task {
  Task { name, period, running_time, deadline: deadline else period }
}
