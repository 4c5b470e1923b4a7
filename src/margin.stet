// Increases every running time and hold by a percentage, to see whether the tasks could overrun.
import ./model { Hold, Margin, Mode, Task, Tasks, max_ticks }

// Whether the task's increased times are all within the limit. No hold is longer than this one.
pub fn can_increase(task: Task, margin: Margin) -> Bool {
  task.running_time * (100 + margin) <= 100 * max_ticks
}

pub fn can_increase_all(modes: [Mode], margin: Margin) -> Bool {
  modes.all(mode => mode.tasks.all(task => can_increase(task, margin)))
}

pub fn with_margin(tasks: Tasks, margin: Margin) -> Tasks {
  require every task in tasks { can_increase(task, margin) }

  tasks.map(task => Task {
    ..task,
    running_time: increased(task.running_time, margin),
    holds: task.holds.map(hold => Hold { ..hold, ticks: increased(hold.ticks, margin) }),
  })
}

// Part of a tick counts as a whole one.
pub fn increased(ticks: Int, margin: Margin) -> Int { (ticks * (100 + margin)).ceil_div(100) }
