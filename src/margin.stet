// Increases every running time and hold by a percentage, to see whether the tasks could overrun.
import ./model { Hold, Margin, Mode, Task, Tasks, max_ticks }

// Whether the task's increased times are all within the limit. No hold is longer than this one.
pub fn can_increase(task: Task, margin: Margin) -> Bool {
  claim result == (increased(task.running_time, margin) <= max_ticks)

  task.running_time * (100 + margin) <= 100 * max_ticks
}

pub fn can_increase_all(modes: [Mode], margin: Margin) -> Bool {
  modes.all(mode => { mode.tasks.all(task => can_increase(task, margin)) })
}

pub spec fn is_increased(after: Task, before: Task, margin: Margin) -> Bool {
  after.name == before.name
    and after.period == before.period
    and after.deadline == before.deadline
    and after.running_time == increased(before.running_time, margin)
    and after.holds.size == before.holds.size
    and every at, hold in before.holds {
      after.holds[at].resource == hold.resource
        and after.holds[at].ticks == increased(hold.ticks, margin)
    }
}

pub fn with_margin(tasks: Tasks, margin: Margin) -> Tasks {
  require every task in tasks { can_increase(task, margin) }
  claim terminates
  claim never panics
  claim result.size == tasks.size
  claim every at, task in tasks { is_increased(result[at], task, margin) }

  tasks.map(task => Task {
    ..task,
    running_time: increased(task.running_time, margin),
    holds: task.holds.map(hold => Hold { ..hold, ticks: increased(hold.ticks, margin) }),
  })
}

// Part of a tick counts as a whole one.
pub fn increased(ticks: Size, margin: Margin) -> Size {
  require ticks <= max_ticks
  claim 100 * (result - 1) < ticks * (100 + margin) <= 100 * result

  (ticks * (100 + margin)).ceil_div(100)
}

// The longest time that's still within `ticks` once it's increased. A margin never takes two times
// to the same one, so this also undoes `increased` exactly.
pub fn before_margin(ticks: Size, margin: Margin) -> Size {
  require ticks <= max_ticks
  claim result <= ticks
  claim result * (100 + margin) <= 100 * ticks < (result + 1) * (100 + margin)

  100 * ticks / (100 + margin)
}
