part of order

// Whether only the first `count` tasks have changed places.
spec fn reorders_top(before: [Task], after: [Task], count: Int) -> Bool {
  0 <= count <= before.size
    and after.size == before.size
    and is_permutation(after[..count], before[..count])
    and after[count..] == before[count..]
}

// The check of a task doesn't depend on the order of those above it, and nor does its effort.
proof fn order_above_is_ignored(before: [Task], after: [Task], count: Int, rank: Size) {
  require reorders_top(before, after, count), count <= rank < before.size <= max_tasks
  require task_passes(before, rank)
  claim task_passes(after, rank)

  task = before[rank]
  blocking = blocking_at(before, rank)
  blocking_ignores_order(before, after, count, rank)
  reorders_more(before, after, count, rank)
  prove after[rank] == task
  responses_ignore_order(task, before[..rank], after[..rank], blocking, task.deadline)
  jobs_ignore_order(task, before[..rank], after[..rank], blocking, 0, 0, max_effort / (rank + 1))
}

proof fn reorders_more(before: [Task], after: [Task], count: Int, more: Int) {
  require reorders_top(before, after, count), count <= more <= before.size
  claim reorders_top(before, after, more)

  prove after[count..more] == before[count..more]
  prove after[..more] == after[..count] + before[count..more]
  prove before[..more] == before[..count] + before[count..more]
}

proof fn blocking_ignores_order(before: [Task], after: [Task], count: Int, rank: Size) {
  require reorders_top(before, after, count), count - 1 <= rank < before.size <= max_tasks
  claim blocking_at(after, rank) == blocking_at(before, rank)

  reorders_more(before, after, count, rank + 1)
  blocking_follows_users(before, after, rank)
  blocking_follows_users(after, before, rank)
}

proof fn blocking_follows_users(before: [Task], after: [Task], rank: Size) {
  require reorders_top(before, after, rank + 1), before.size <= max_tasks
  claim blocking_at(before, rank) <= blocking_at(after, rank)

  prove every lower in rank + 1..before.size { after[lower] == before[lower] }
  prove every task in before[..rank + 1] { after[..rank + 1].has(task) }

  if worst_blocker(before, rank) is some(blocker) {
    prove is_used(blocker.resource, after[..rank + 1])
  }
}

proof fn responses_ignore_order(
  task: Task,
  before: [Task],
  after: [Task],
  blocking: Int,
  bound: Int,
) {
  require is_permutation(after, before), responds_within(task, before, blocking, bound)
  claim responds_within(task, after, blocking, bound)

  prove every earlier_jobs: Size {
    job_ends_within(task, after, blocking, earlier_jobs, bound)
  } by {
    prove job_ends_within(task, before, blocking, earlier_jobs, bound)
    prove every window in 0..earlier_jobs * task.period + bound + 1 {
      interference(after, window) == interference(before, window)
    }
  }
}

proof fn jobs_ignore_order(
  task: Task,
  before: [Task],
  after: [Task],
  blocking: Int,
  earlier_jobs: Int,
  window: Int,
  rounds: Int,
) {
  require is_permutation(after, before)
  require reaches_last_job(task, before, blocking, earlier_jobs, window, rounds)
  claim reaches_last_job(task, after, blocking, earlier_jobs, window, rounds)
  decreases max(rounds, 0)

  own_work = (earlier_jobs + 1) * task.running_time
  rounds_ignore_order(before, after, blocking + own_work, window, rounds)
  if job_end(before, blocking + own_work, window, rounds) is some(end) {
    span = min(end.window, (earlier_jobs + 1) * task.period)
    prove interference(after, span) == interference(before, span)
    if not has_room(before, own_work, span) {
      jobs_ignore_order(
        task,
        before,
        after,
        blocking,
        earlier_jobs + 1,
        end.window,
        end.rounds_left,
      )
    }
  }
}

proof fn rounds_ignore_order(
  before: [Task],
  after: [Task],
  own_work: Int,
  window: Int,
  rounds: Int,
) {
  require is_permutation(after, before)
  claim job_end(after, own_work, window, rounds) == job_end(before, own_work, window, rounds)
  decreases max(rounds, 0)

  prove interference(after, window) == interference(before, window)

  if rounds > 0 {
    rounds_ignore_order(
      before,
      after,
      own_work,
      own_work + interference(before, window),
      rounds - 1,
    )
  }
}
