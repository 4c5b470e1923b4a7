// Judges a list of tasks, which runs from the most urgent to the least.
part proofs/check

import ./blocking { blocking_at, can_block, ticks_of, worst_blocker }
import ./causes { Causes, counts_until, earlier_jobs, itemize, total }
import ./effort { Effort, draining_is_in_reach, drains_soon, horizon, is_in_reach, max_effort }
import ./load {
  Load, as_percent, common_span, hundredths_of, no_span_is_overloaded, overload_stays, overloads,
  work_due,
}
import ./model { Name, Task, Ticks, max_tasks, max_ticks }
import ./response {
  Blocking, WorstCase, catches_up, has_room, interference, is_countable, is_first_late,
  job_ends_within, least_response, responds_within, work_in, worst_case,
}

// Each of these is worse than the one before it.
pub type Verdict =
  | passes
  | undecided  // The analysis gave up, so the deadline may or may not be met.
  | misses
  | overloaded  // The task and those above it need more than the whole processor.

pub data Bound { ticks: Ticks, causes: Causes }

// How long the first late job is sure to take. It isn't a bound, since the worst may be longer.
pub data AtLeast { ticks: Int, causes: Causes }

pub data TaskReport {
  task: Name,
  verdict: Verdict,
  deadline: Ticks,
  bound: Bound?,
  at_least: AtLeast?,
}

pub data Report { verdict: Verdict, load: Text, tasks: List<TaskReport> }

// Whether the task at `rank` always responds in time, which the analysis may be unable to show.
pub spec fn meets_deadline(tasks: [Task], rank: Size) -> Bool {
  responds_within(tasks[rank], tasks[..rank], blocking_at(tasks, rank), tasks[rank].deadline)
}

pub spec fn is_decidable(tasks: [Task], rank: Size, effort: Effort) -> Bool {
  is_in_reach(tasks[rank], tasks[..rank], blocking_at(tasks, rank), effort)
}

pub spec fn passes_with(tasks: [Task], rank: Size, effort: Effort) -> Bool {
  meets_deadline(tasks, rank) and is_decidable(tasks, rank, effort)
}

// The one test of a deadline, which the check and the searches share.
pub fn test_deadline(
  tasks: [Task],
  rank: Size,
  blocking: Blocking,
  effort: Effort = max_effort,
) -> WorstCase {
  require rank < tasks.size <= max_tasks

  worst_case(tasks[rank], tasks[..rank], blocking, tasks[rank].deadline, effort)
}

pub fn task_passes(tasks: [Task], rank: Size) -> Bool {
  require rank < tasks.size <= max_tasks
  claim terminates
  claim never panics
  claim result == (meets_deadline(tasks, rank) and is_decidable(tasks, rank, max_effort))
  claim if result { catches_up(tasks[rank], tasks[..rank]) }

  test_deadline(tasks, rank, blocking_at(tasks, rank)) is :bounded(_)
}

pub spec fn passes(tasks: [Task]) -> Bool {
  tasks.size <= max_tasks and every rank in 0..tasks.size { task_passes(tasks, rank) }
}

pub spec fn passes_below(tasks: [Task], rank: Size) -> Bool {
  every lower in rank + 1..tasks.size { task_passes(tasks, lower) }
}

// An overloaded set never passes. This doesn't depend on the analysis being the right one.
pub proof fn no_overload_passes(tasks: [Task], span: Int) {
  require passes(tasks), span >= 0
  claim work_due(tasks, span) <= span

  if not tasks.is_empty() {
    prove task_passes(tasks, tasks.size - 1)
    catching_up_bounds_work(tasks, span)
  }
}

pub fn check(tasks: [Task]) -> Report {
  require tasks.size <= max_tasks
  claim terminates
  claim never panics except ["deep recursion"]  // The library of big numbers recurses.
  claim (result.verdict is :passes) == passes(tasks)
  claim result.tasks.size == tasks.size
  claim every rank, report in result.tasks { is_sound(tasks, rank, report) }
  claim (result.verdict is :overloaded) == overloads(tasks)
  claim if not overloads(tasks) {
    (result.verdict is :misses) == any rank in 0..tasks.size { is_seen_late(tasks, rank) }
  }

  claim result.load == as_percent(hundredths_of(tasks))
  claim if drains_soon(tasks) {
    every report in result.tasks { report.verdict is not :undecided }
  }

  // A mode's verdict is the worst of its tasks'.
  claim every report in result.tasks { Int(report.verdict) <= Int(result.verdict) }
  claim result.verdict is :passes or any report in result.tasks { report.verdict == result.verdict }

  var load = Load.of([]), verdict = Verdict.passes, reports = List<TaskReport>()
  for rank, task in tasks {
    invariant reports.size == rank and load.tasks == tasks[..rank]
    invariant (verdict is :overloaded) == overloads(tasks[..rank])
    invariant every report in reports { Int(report.verdict) <= Int(verdict) }
    invariant verdict is :passes or any report in reports { report.verdict == verdict }
    invariant (verdict is :passes) == every done in 0..rank { task_passes(tasks, done) }
    invariant if verdict is not :overloaded {
      (verdict is :misses) == any done in 0..rank { is_seen_late(tasks, done) }
    }

    load.add(task)
    prove load.tasks == tasks[..rank + 1]
    prove if overloads(tasks[..rank]) { overloads(tasks[..rank + 1]) } by {
      overload_stays(tasks[..rank + 1], rank)
    }

    prove if drains_soon(tasks) { is_decidable(tasks, rank, max_effort) } by {
      draining_is_in_reach(tasks, rank)
    }

    report = check_task(tasks, rank, load.is_overloaded())
    if Int(report.verdict) > Int(verdict) { verdict = report.verdict }
    reports.push(report)
  }

  Report { verdict, load: load.percent(), tasks: reports }
}

// What `check` would say of the mode, without the reports, which can take megabytes.
pub fn verdict_of(tasks: [Task]) -> Verdict {
  require tasks.size <= max_tasks
  claim terminates
  claim never panics except ["deep recursion"]  // The library of big numbers recurses.
  claim result == check(tasks).verdict

  if Load.of(tasks).is_overloaded() { return :overloaded }
  var verdict = Verdict.passes
  for rank in 0..tasks.size {
    invariant verdict is :passes | :undecided
    invariant every done in 0..rank { not is_seen_late(tasks, done) }
    invariant (verdict is :passes) == every done in 0..rank { task_passes(tasks, done) }

    match test_deadline(tasks, rank, blocking_at(tasks, rank)) {
      :bounded(_) => {}
      :over_limit(_) => return :misses
      :gave_up => verdict = :undecided
    }
  }

  verdict
}

// Whether the analysis finds a late job before it runs out of effort.
pub spec fn is_seen_late(tasks: [Task], rank: Size) -> Bool {
  test_deadline(tasks, rank, blocking_at(tasks, rank)) is :over_limit(_)
}

// A bound is the least that the model allows, and its causes account for it. A task that passes has
// a bound within its deadline, and one that misses has none that short. A task is only left
// undecided, or a miss without its bound, at the analysis's limits. Such a miss, and nothing else,
// has `at_least`.
pub spec fn is_sound(tasks: [Task], rank: Int, report: TaskReport) -> Bool {
  task = tasks[rank]
  higher = tasks[..rank]
  blocking = blocking_at(tasks, rank)
  report.task == task.name
    and report.deadline == task.deadline
    and is_true_verdict(tasks, rank, report.verdict)
    and (report.at_least is not none) == (report.verdict is :misses and report.bound is none)
    and (report.at_least is none
      or report.at_least is some(at_least) and explains_miss(tasks, rank, at_least))
    and match report.bound {
      some(bound) => responds_within(task, higher, blocking, bound.ticks)
        and not responds_within(task, higher, blocking, bound.ticks - 1)
        and is_itemized(tasks, rank, bound)
        and report.verdict == if bound.ticks <= task.deadline { :passes } else { :misses }
      none => report.verdict is not :passes
        and (report.verdict is not :misses
          or not is_decidable(tasks, rank, max_effort)
          or not responds_within(task, higher, blocking, max_ticks))
    }
}

pub spec fn is_true_verdict(tasks: [Task], rank: Size, verdict: Verdict) -> Bool {
  (verdict is :overloaded) == overloads(tasks[..rank + 1]) and match verdict {
    :passes => meets_deadline(tasks, rank)
    :undecided => not is_decidable(tasks, rank, max_effort)
    :misses => not meets_deadline(tasks, rank)
    :overloaded => true
  }
}

// The causes are those of a job that takes the whole bound, and name a hold that can block it.
pub spec fn is_itemized(tasks: [Task], rank: Int, bound: Bound) -> Bool {
  causes = bound.causes
  blocking = blocking_at(tasks, rank)
  total(causes) == bound.ticks
    and counts_until(causes, tasks[rank], tasks[..rank], bound.ticks)
    and not job_ends_within(
      tasks[rank],
      tasks[..rank],
      blocking,
      earlier_jobs(causes),
      bound.ticks - 1,
    )
    and has_worst_blocker(tasks, rank, causes)
}

// The causes are those of the first late job, until its deadline. They add up to a time that's past
// the deadline, and that no true bound is shorter than.
pub spec fn explains_miss(tasks: [Task], rank: Int, at_least: AtLeast) -> Bool {
  AtLeast { ticks, causes } = at_least
  task = tasks[rank]
  higher = tasks[..rank]
  blocking = blocking_at(tasks, rank)
  total(causes) == ticks
    and counts_until(causes, task, higher, task.deadline)
    and has_worst_blocker(tasks, rank, causes)
    and is_first_late(task, higher, blocking, earlier_jobs(causes), task.deadline)
    and ticks > task.deadline
    and not responds_within(task, higher, blocking, ticks - 1)
}

pub spec fn has_worst_blocker(tasks: [Task], rank: Int, causes: Causes) -> Bool {
  ticks_of(causes.blocking) == blocking_at(tasks, rank)
    and (causes.blocking is none
      or causes.blocking is some(blocker) and can_block(tasks, rank, blocker))
}

pub fn check_task(tasks: [Task], rank: Size, is_overloaded: Bool) -> TaskReport {
  require rank < tasks.size <= max_tasks
  proved require is_overloaded == overloads(tasks[..rank + 1])
  claim terminates
  claim never panics
  claim (result.verdict is :passes) == task_passes(tasks, rank)
  claim is_sound(tasks, rank, result)
  claim (result.verdict is :misses) == (is_seen_late(tasks, rank) and not is_overloaded)

  task = tasks[rank]
  higher = tasks[..rank]
  blocker = worst_blocker(tasks, rank)
  tested = test_deadline(tasks, rank, ticks_of(blocker))
  prove if tested is :bounded(_) { not is_overloaded } by {
    catching_up_bounds_work(tasks[..rank + 1], common_span(tasks[..rank + 1]))
  }

  verdict: Verdict = match tested {
    :bounded(_) => :passes
    _ if is_overloaded => :overloaded
    :over_limit(_) => :misses
    :gave_up => :undecided
  }

  // The engineer will want to know how late the task is, and why.
  worst = if verdict is :misses {
    worst_case(task, higher, ticks_of(blocker), max_ticks)
  } else {
    tested
  }

  bound: Bound? = match worst {
    :bounded(job) => Bound {
      ticks: job.response,
      causes: itemize(task, higher, blocker, job.earlier_jobs, job.finish),
    }
    :over_limit(_) | :gave_up => none
  }

  at_least: AtLeast? = match tested {
    :over_limit(jobs) if verdict is :misses and bound is none => {
      due = jobs * task.period + task.deadline
      proof late_work_is_countable(tasks, rank, jobs)
      AtLeast {
        ticks: least_response(task, higher, ticks_of(blocker), jobs),
        causes: itemize(task, higher, blocker, jobs, due),
      }
    }
    else => none
  }

  TaskReport { task: task.name, verdict, deadline: task.deadline, bound, at_least }
}
