part of growth

spec fn same_holds(before: [Task], after: [Task]) -> Bool {
  before.size == after.size and every at in 0..before.size {
    before[at].holds == after[at].holds and before[at].place == after[at].place
  }
}

// Blocking stays as it was, and so do the verdicts of the tasks above the one that grew.
proof fn growth_changes_little(tasks: [Task], trial: [Task], rank: Size) {
  require rank < tasks.size, passes(tasks), same_holds(tasks, trial), trial[..rank] == tasks[..rank]
  claim every at in 0..tasks.size { blocking_at(trial, at) == blocking_at(tasks, at) }
  claim every at in 0..rank { task_passes(trial, at) }

  prove every at in 0..tasks.size { blocking_at(trial, at) == blocking_at(tasks, at) } by {
    blocking_follows_holds(trial, tasks, at)
  }
}

proof fn blocking_follows_holds(before: [Task], after: [Task], rank: Size) {
  require same_holds(before, after), rank < before.size <= max_tasks
  claim blocking_at(before, rank) <= blocking_at(after, rank)
}

proof fn outgrowing_the_period_fails(tasks: [Task], rank: Size) {
  require rank < tasks.size <= max_tasks, tasks[rank].running_time > tasks[rank].period
  claim not passes(tasks)
  claim is_limit(tasks, Limit { task: tasks[tasks.size - 1].name, verdict: :overloaded })

  if passes(tasks) { no_overload_passes(tasks, tasks[rank].period) }
  overrunning_a_period_overloads(tasks, rank)
}

proof fn filling_the_period_leaves_none_below(tasks: [Task], rank: Size) {
  require rank < tasks.size, passes(tasks)
  claim tasks[rank].running_time < tasks[rank].period or rank == tasks.size - 1

  if tasks[rank].running_time >= tasks[rank].period and rank + 1 < tasks.size {
    // The task takes all of this span, and the next one needs some of it too.
    span = tasks[rank].period * tasks[rank + 1].period
    no_overload_passes(tasks, span)
  }
}

proof fn lighter_is_safe(light: [Task], heavy: [Task]) {
  require is_heavier(heavy, light), same_holds(light, heavy), passes(heavy)
  claim every at in 0..light.size { meets_deadline(light, at) }
  claim not overloads(light)
  claim if drains_soon(heavy) { passes(light) }

  prove every at in 0..light.size { meets_deadline(light, at) } by {
    lighter_meets_deadline(light, heavy, at)
  }

  heavier_has_more_work(heavy, light, common_span(light))
  no_overload_passes(heavy, common_span(light))
  if drains_soon(heavy) {
    prove every window: Int {
      if drains_in(heavy, window) { drains_soon(light) }
    } by {
      heavier_has_more_work(heavy, light, window)
    }

    prove every at in 0..light.size { task_passes(light, at) } by {
      draining_is_in_reach(light, at)
    }
  }
}

proof fn lighter_meets_deadline(light: [Task], heavy: [Task], rank: Size) {
  require is_heavier(heavy, light), same_holds(light, heavy)
  require rank < heavy.size <= max_tasks, task_passes(heavy, rank)
  claim meets_deadline(light, rank)

  blocking_follows_holds(light, heavy, rank)

  less_delay_responds(
    heavy[rank],
    heavy[..rank],
    blocking_at(heavy, rank),
    light[rank],
    light[..rank],
    blocking_at(light, rank),
    heavy[rank].deadline,
  )
}
