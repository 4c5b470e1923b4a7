part of load

// This is how fractions add.
proof fn adding_a_task(tasks: [Task], task: Task) {
  claim common_span(tasks + [task]) == common_span(tasks) * task.period
  claim work_due(tasks + [task], common_span(tasks) * task.period)
    == work_due(tasks, common_span(tasks)) * task.period + common_span(tasks) * task.running_time

  work_scales(tasks, task.period)
}

proof fn work_scales(tasks: [Task], times: Int) {
  require times > 0
  claim work_due(tasks, common_span(tasks) * times) == work_due(tasks, common_span(tasks)) * times
  decreases tasks.size

  if tasks.last() is some(last) {
    rest = tasks[..tasks.size - 1]
    span = common_span(rest)
    work_scales(rest, last.period)
    work_scales(rest, last.period * times)
    prove common_span(tasks) / last.period == span
    prove common_span(tasks) * times / last.period == span * times
  }
}

// More tasks never mend an overload.
pub proof fn overload_stays(tasks: [Task], count: Int) {
  require 0 <= count <= tasks.size, overloads(tasks[..count])
  claim overloads(tasks)
  decreases tasks.size - count

  if count < tasks.size {
    adding_a_task(tasks[..count], tasks[count])
    overload_stays(tasks, count + 1)
  }
}

pub proof fn overrunning_a_period_overloads(tasks: [Task], rank: Size) {
  require rank < tasks.size, tasks[rank].running_time > tasks[rank].period
  claim overloads(tasks)

  overload_stays(tasks, rank + 1)
}

pub proof fn no_span_is_overloaded(tasks: [Task], span: Int) {
  require not overloads(tasks), span >= 0
  claim work_due(tasks, span) <= span

  common_span_is_busiest(tasks, span)
}

proof fn common_span_is_busiest(tasks: [Task], span: Int) {
  require span >= 0
  claim work_due(tasks, span) * common_span(tasks) <= work_due(tasks, common_span(tasks)) * span
  decreases tasks.size

  if tasks.last() is some(last) {
    rest = tasks[..tasks.size - 1]
    common = common_span(rest)
    common_span_is_busiest(rest, span)
    adding_a_task(rest, last)
    prove work_due(rest, span) * common * last.period <= work_due(rest, common) * span * last.period
    prove span / last.period * last.period * (common * last.running_time)
      <= span * (common * last.running_time)
  }
}
