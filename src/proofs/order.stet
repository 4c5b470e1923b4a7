part of order

// Whether only the first `count` tasks have changed places.
spec fn reorders_top(before: [Task], after: [Task], count: Int) -> Bool {
  0 <= count <= before.size
    and after.size == before.size
    and is_permutation(after[..count], before[..count])
    and after[count..] == before[count..]
}

// The check of a task doesn't depend on the order of those above it, and nor does its effort.
proof fn order_above_is_ignored(before: [Task], after: [Task], count: Int, rank: Size) {
  require reorders_top(before, after, count), count <= rank < before.size <= max_tasks
  require task_passes(before, rank)
  claim task_passes(after, rank)

  task = before[rank]
  blocking = blocking_at(before, rank)
  blocking_ignores_order(before, after, count, rank)
  reorders_more(before, after, count, rank)
  order_is_ignored(task, before[..rank], after[..rank], blocking)
}

proof fn reorders_more(before: [Task], after: [Task], count: Int, more: Int) {
  require reorders_top(before, after, count), count <= more <= before.size
  claim reorders_top(before, after, more)
}

proof fn blocking_ignores_order(before: [Task], after: [Task], count: Int, rank: Size) {
  require reorders_top(before, after, count), count - 1 <= rank < before.size <= max_tasks
  claim blocking_at(after, rank) == blocking_at(before, rank)
}

proof fn order_is_ignored(task: Task, before: [Task], after: [Task], blocking: Int) {
  require is_permutation(after, before)
  claim responds_within(task, after, blocking, task.deadline)
    == responds_within(task, before, blocking, task.deadline)
  claim is_in_reach(task, after, blocking, max_effort)
    == is_in_reach(task, before, blocking, max_effort)

  only_demand_matters(task, before, task, after, blocking)
}

proof fn draining_ignores_order(before: [Task], after: [Task]) {
  require is_permutation(after, before)
  claim if drains_soon(before) { drains_soon(after) }
}

// Whether the task at `candidate` would miss its deadline if it were moved down to `rank`.
spec fn misses_at(tasks: [Task], candidate: Int, rank: Size) -> Bool {
  task = tasks[candidate]
  not responds_within(
    task,
    tasks[..rank + 1].without(candidate),
    blocking_at(tasks, rank),
    task.deadline,
  )
}

proof fn trial_misses(tasks: [Task], trial: [Task], candidate: Size, rank: Size) {
  require reorders_top(tasks, trial, rank + 1), candidate <= rank, tasks.size <= max_tasks
  require trial[rank] == tasks[candidate], not meets_deadline(trial, rank)
  claim misses_at(tasks, candidate, rank)

  task = tasks[candidate]
  others = tasks[..rank + 1].without(candidate)
  blocking_ignores_order(tasks, trial, rank + 1, rank)
  if responds_within(task, others, blocking_at(tasks, rank), task.deadline) {
    order_is_ignored(task, others, trial[..rank], blocking_at(tasks, rank))
  }
}

proof fn trial_gives_up(tasks: [Task], trial: [Task], candidate: Size, rank: Size) {
  require reorders_top(tasks, trial, rank + 1), candidate <= rank, tasks.size <= max_tasks
  require trial[rank] == tasks[candidate], not is_decidable(trial, rank, max_effort)
  claim not passes_at(tasks, candidate, rank)

  task = tasks[candidate]
  others = tasks[..rank + 1].without(candidate)
  blocking = blocking_at(tasks, rank)
  blocking_ignores_order(tasks, trial, rank + 1, rank)
  if is_in_reach(task, others, blocking, max_effort) {
    order_is_ignored(task, others, trial[..rank], blocking)
  }
}

// If each of the top tasks misses as the last of them, then in any other order the last of them
// waits at least as long.
proof fn no_order_helps(tasks: [Task], rank: Size, conflict: [Task], other: [Task]) {
  require rank < tasks.size <= max_tasks, is_permutation(conflict, tasks[..rank + 1])
  require every candidate in 0..rank + 1 { misses_at(tasks, candidate, rank) }
  require is_permutation(other, tasks)
  claim last_of_them_misses(other, conflict) and not passes(other)

  top = tasks[..rank + 1]
  prove conflict.has(top[0]) and other.has(top[0])
  if other.find_last_where(task => conflict.has(task)) is some(last) {
    task = other[last]
    if top.find(task) is some(candidate) {
      blocking = blocking_at(tasks, rank)
      prove every window: Span {
        if window.ticks > 0 {
          blocking + interference(top.without(candidate), window.ticks)
            <= blocking_at(other, last) + interference(other[..last], window.ticks)
        }
      } by {
        delay_only_grows(tasks, rank, other, last, window.ticks)
        one_task_less(top, candidate, window.ticks)
      }

      if meets_deadline(other, last) {
        less_delay_responds(
          task,
          other[..last],
          blocking_at(other, last),
          task,
          top.without(candidate),
          blocking,
          task.deadline,
        )
      }

      prove not task_passes(other, last)
    }
  }
}

proof fn one_task_less(tasks: [Task], at: Size, window: Int) {
  require at < tasks.size
  claim interference(tasks.without(at), window)
    == interference(tasks, window) - work_in(tasks[at], window)
}

// The hold that blocked the top tasks either still blocks them, or its task now preempts them.
proof fn delay_only_grows(tasks: [Task], rank: Size, other: [Task], last: Size, window: Int) {
  require rank < tasks.size <= max_tasks,
    last < other.size,
    window > 0,
    is_permutation(other, tasks)
  require every lower in last + 1..other.size { not tasks[..rank + 1].has(other[lower]) }
  claim blocking_at(tasks, rank) + interference(tasks[..rank + 1], window)
    <= blocking_at(other, last) + interference(other[..last + 1], window)

  top = tasks[..rank + 1]
  rest = tasks[rank + 1..]
  work_stays_above(top, rest, other, last, window)
  if worst_blocker(tasks, rank) is some(blocker) {
    prove every task in top { other[..last + 1].has(task) }
    prove every at in rank + 1..tasks.size {
      if tasks[at].holds.any(hold => hold.ticks == blocker.ticks and is_contested(hold, top)) {
        blocker.ticks + interference(top, window)
          <= blocking_at(other, last) + interference(other[..last + 1], window)
      }
    } by {
      holder = tasks[at]
      prove every hold in holder.holds {
        if is_contested(hold, top) { is_contested(hold, other[..last + 1]) }
      }

      if not other[last + 1..].has(holder) {
        prove is_permutation(tasks, top + [holder] + rest.without(at - rank - 1))
        work_stays_above(top + [holder], rest.without(at - rank - 1), other, last, window)
        prove blocker.ticks <= holder.running_time <= work_in(holder, window)
      }
    }
  }
}

proof fn work_stays_above(top: [Task], rest: [Task], other: [Task], last: Size, window: Int) {
  require last < other.size, window > 0, is_permutation(other, top + rest)
  require every lower in last + 1..other.size { not top.has(other[lower]) }
  claim interference(top, window) <= interference(other[..last + 1], window)

  prove other == other[..last + 1] + other[last + 1..]
  prove work_among(other, top, window) == work_among(top + rest, top, window)
}

spec fn work_among(tasks: [Task], chosen: [Task], window: Int) -> Int {
  tasks.sum(task => if chosen.has(task) { work_in(task, window) } else { 0 })
}
