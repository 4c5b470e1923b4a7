// What a check reports, and what each part of that promises.
part of check

// Each of these is worse than the one before it.
pub type Verdict =
  | passes
  | undecided  // The analysis gave up, so the deadline may or may not be met.
  | misses
  | overloaded  // The task and those above it need more than the whole processor.

pub data Bound { ticks: Ticks, causes: Causes }

// How long the first late job is sure to take. It isn't a bound, since the worst may be longer.
pub data AtLeast { ticks: Int, causes: Causes }

pub data TaskReport {
  task: Name,
  verdict: Verdict,
  deadline: Ticks,
  bound: Bound?,
  at_least: AtLeast?,
}

pub data Report { verdict: Verdict, load: Text, tasks: List<TaskReport> }

// A bound is the least that the model allows, and its causes account for it. A task that passes has
// a bound within its deadline, and one that misses has none that short. A task is only left
// undecided, or a miss without its bound, at the analysis's limits. Such a miss, and nothing else,
// has `at_least`.
pub spec fn is_sound(tasks: [Task], rank: Int, report: TaskReport) -> Bool {
  task = tasks[rank]
  higher = tasks[..rank]
  blocking = blocking_at(tasks, rank)
  report.task == task.name
    and report.deadline == task.deadline
    and is_true_verdict(tasks, rank, report.verdict)
    and (report.at_least is not none) == (report.verdict is :misses and report.bound is none)
    and (report.at_least is none
      or report.at_least is some(at_least) and explains_miss(tasks, rank, at_least))
    and match report.bound {
      some(bound) => responds_within(task, higher, blocking, bound.ticks)
        and not responds_within(task, higher, blocking, bound.ticks - 1)
        and is_itemized(tasks, rank, bound)
        and report.verdict == if bound.ticks <= task.deadline { :passes } else { :misses }
      none => report.verdict is not :passes
        and (report.verdict is not :misses
          or not is_decidable(tasks, rank, max_effort)
          or not responds_within(task, higher, blocking, max_ticks))
    }
}

pub spec fn is_true_verdict(tasks: [Task], rank: Size, verdict: Verdict) -> Bool {
  (verdict is :overloaded) == overloads(tasks[..rank + 1]) and match verdict {
    :passes => meets_deadline(tasks, rank)
    :undecided => not is_decidable(tasks, rank, max_effort)
    :misses => not meets_deadline(tasks, rank)
    :overloaded => true
  }
}

// The causes are those of a job that takes the whole bound, and name a hold that can block it.
pub spec fn is_itemized(tasks: [Task], rank: Int, bound: Bound) -> Bool {
  causes = bound.causes
  blocking = blocking_at(tasks, rank)
  total(causes) == bound.ticks
    and counts_until(causes, tasks[rank], tasks[..rank], bound.ticks)
    and not job_ends_within(
      tasks[rank],
      tasks[..rank],
      blocking,
      earlier_jobs(causes),
      bound.ticks - 1,
    )
    and has_worst_blocker(tasks, rank, causes)
}

// The causes are those of the first late job, until its deadline. They add up to a time that's past
// the deadline, and that no true bound is shorter than.
pub spec fn explains_miss(tasks: [Task], rank: Int, at_least: AtLeast) -> Bool {
  AtLeast { ticks, causes } = at_least
  task = tasks[rank]
  higher = tasks[..rank]
  blocking = blocking_at(tasks, rank)
  total(causes) == ticks
    and counts_until(causes, task, higher, task.deadline)
    and has_worst_blocker(tasks, rank, causes)
    and is_first_late(task, higher, blocking, earlier_jobs(causes), task.deadline)
    and ticks > task.deadline
    and not responds_within(task, higher, blocking, ticks - 1)
}

pub spec fn has_worst_blocker(tasks: [Task], rank: Int, causes: Causes) -> Bool {
  ticks_of(causes.blocking) == blocking_at(tasks, rank)
    and (causes.blocking is none
      or causes.blocking is some(blocker) and can_block(tasks, rank, blocker))
}
