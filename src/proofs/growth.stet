part of growth

spec fn same_holds(before: [Task], after: [Task]) -> Bool {
  before.size == after.size and every at in 0..before.size { before[at].holds == after[at].holds }
}

// Blocking stays as it was, and so do the verdicts of the tasks above the one that grew.
proof fn growth_changes_little(tasks: [Task], trial: [Task], rank: Size) {
  require rank < tasks.size, passes(tasks), same_holds(tasks, trial), trial[..rank] == tasks[..rank]
  claim every at in 0..tasks.size { blocking_at(trial, at) == blocking_at(tasks, at) }
  claim every at in 0..rank { task_passes(trial, at) }

  prove every at in 0..tasks.size { blocking_at(trial, at) == blocking_at(tasks, at) } by {
    blocking_follows_holds(trial, tasks, at)
  }
}

proof fn blocking_follows_holds(before: [Task], after: [Task], rank: Size) {
  require same_holds(before, after), rank < before.size <= max_tasks
  claim blocking_at(before, rank) <= blocking_at(after, rank)
}
