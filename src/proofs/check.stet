part of check

proof fn catching_up_bounds_work(tasks: [Task], span: Int) {
  require tasks.size > 0, span >= 0
  require catches_up(tasks[tasks.size - 1], tasks[..tasks.size - 1])
  claim work_due(tasks, span) <= span

  last = tasks.size - 1
  prove every window in 1..Int.max_value() {
    if work_fits(tasks[..last], work_in(tasks[last], window), window) {
      work_due(tasks, span) <= span
    }
  } by {
    rates_compare(tasks, span, window)
    prove work_due(tasks, span) * window <= span * window
  }
}

// For each tick, no span has more work due than any window releases.
proof fn rates_compare(tasks: [Task], span: Int, window: Int) {
  require span >= 0, window > 0
  claim work_due(tasks, span) * window <= tasks.sum(task => work_in(task, window)) * span
  decreases tasks.size

  if tasks.last() is some(task) {
    rates_compare(tasks[..tasks.size - 1], span, window)
    due = span / task.period
    released = (window + task.period - 1) / task.period
    prove due * window <= released * span
  }
}

// Tasks that aren't overloaded release no more work than a window holds, apart from a job each.
proof fn late_work_is_countable(tasks: [Task], rank: Size, jobs: Size) {
  require rank < tasks.size <= max_tasks, not overloads(tasks[..rank + 1])
  require jobs * tasks[rank].period <= horizon

  spec task = tasks[rank]
  spec due = jobs * task.period + task.deadline
  claim is_countable(task, tasks[..rank], jobs, due)

  no_span_is_overloaded(tasks[..rank + 1], due)
  releases_are_nearly_due(tasks[..rank], due)
}

proof fn releases_are_nearly_due(tasks: [Task], window: Int) {
  require window >= 0
  claim interference(tasks, window) <= work_due(tasks, window) + tasks.size * max_ticks
  decreases tasks.size

  if tasks.last() is some(task) {
    releases_are_nearly_due(tasks[..tasks.size - 1], window)
    prove work_in(task, window) <= (window / task.period + 1) * task.running_time
  }
}
