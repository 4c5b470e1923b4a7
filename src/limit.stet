// Finds the least urgent task that fails the check, which is what limits a room or a plan's margin.
import ./blocking { blocking_at }
import ./check {
  Verdict, check_task, is_true_verdict, passes, passes_below, passes_with, task_passes,
  test_deadline,
}
import ./effort { Effort, max_effort, more_effort_reaches }
import ./load { Load }
import ./model { Name, Task, max_tasks }
import ./response { Blocking }

// The task that stands in the way of one more tick, or one more percent.
pub data Limit { task: Name, verdict: Verdict }

// Whether this is the least urgent task that fails, with its verdict.
pub spec fn is_limit(tasks: [Task], limit: Limit) -> Bool {
  any rank in 0..tasks.size {
    tasks[rank].name == limit.task
      and limit.verdict is not :passes
      and is_true_verdict(tasks, rank, limit.verdict)
      and not task_passes(tasks, rank)
      and passes_below(tasks, rank)
  }
}

// Only the ranks in `first..end` are tried, since the caller knows that the others pass.
pub fn find_limit(tasks: [Task], first: Size, end: Size, blockings: [Blocking] = []) -> Limit? {
  require first <= end <= tasks.size <= max_tasks, blockings.size <= tasks.size
  proved require every rank, known in blockings { known == blocking_at(tasks, rank) }
  proved require every rank in 0..tasks.size { first <= rank < end or task_passes(tasks, rank) }
  claim terminates
  claim (result is none) == passes(tasks)
  claim if result is some(limit) { is_limit(tasks, limit) }

  rank = try lowest_failure(tasks, first, end, blockings, max_effort)
  report = check_task(tasks, rank, Load.of(tasks[..=rank]).is_overloaded())
  Limit { task: report.task, verdict: report.verdict }
}

// Returns the least urgent rank in `first..end` that doesn't pass. Low tasks fail most often.
// Blocking is slow to work out, so `blockings` has each rank's if it's known, or else is empty.
pub fn lowest_failure(
  tasks: [Task],
  first: Size,
  end: Size,
  blockings: [Blocking],
  effort: Effort,
) -> Size? {
  require first <= end <= tasks.size <= max_tasks, blockings.size <= tasks.size
  proved require every rank, known in blockings { known == blocking_at(tasks, rank) }
  claim terminates
  claim match result {
    some(rank) => first <= rank < end
      and not passes_with(tasks, rank, effort)
      and (effort < max_effort or not task_passes(tasks, rank))
      and every lower in rank + 1..end { task_passes(tasks, lower) }
    none => every rank in first..end { task_passes(tasks, rank) }
  }

  for rank in reverse first..end {
    blocking = blockings.get(rank) else blocking_at(tasks, rank)
    if test_deadline(tasks, rank, blocking, effort) is not :bounded(_) { return rank }
    proof more_effort_reaches(tasks[rank], tasks[..rank], blocking, effort)
  }

  none
}
