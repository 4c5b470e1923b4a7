// Judges a list of tasks, which runs from the most urgent to the least.
part report, proofs/check

import ./blocking { Blocker, blocking_at, can_block, ticks_of, worst_blocker }
import ./causes { Causes, counts_until, earlier_jobs, itemize, total }
import ./effort { Effort, draining_is_in_reach, drains_soon, horizon, is_in_reach, max_effort }
import ./load {
  Load, as_percent, common_span, hundredths_of, no_span_is_overloaded, overload_stays, overloads,
  work_due,
}
import ./model { Name, Task, Ticks, max_tasks, max_ticks }
import ./response {
  Blocking, Job, WorstCase, adds_up, catches_up, work_fits, interference, is_countable,
  is_first_late, job_ends_within, least_response, responds_within, work_in, worst_case,
}

// Whether the task at `rank` always responds in time, which the analysis may be unable to show.
pub spec fn meets_deadline(tasks: [Task], rank: Size) -> Bool {
  responds_within(tasks[rank], tasks[..rank], blocking_at(tasks, rank), tasks[rank].deadline)
}

pub spec fn is_decidable(tasks: [Task], rank: Size, effort: Effort) -> Bool {
  is_in_reach(tasks[rank], tasks[..rank], blocking_at(tasks, rank), effort)
}

pub spec fn passes_with(tasks: [Task], rank: Size, effort: Effort) -> Bool {
  meets_deadline(tasks, rank) and is_decidable(tasks, rank, effort)
}

// The one test of a deadline, which the check and the searches share.
pub fn test_deadline(
  tasks: [Task],
  rank: Size,
  blocking: Blocking,
  effort: Effort = max_effort,
) -> WorstCase {
  require rank < tasks.size <= max_tasks

  worst_case(tasks[rank], tasks[..rank], blocking, tasks[rank].deadline, effort)
}

// Whether the analysis finds a late job before it runs out of effort.
pub spec fn is_seen_late(tasks: [Task], rank: Size) -> Bool {
  test_deadline(tasks, rank, blocking_at(tasks, rank)) is :over_limit(_)
}

pub fn task_passes(tasks: [Task], rank: Size) -> Bool {
  require rank < tasks.size <= max_tasks
  claim terminates
  claim never panics
  claim result == (meets_deadline(tasks, rank) and is_decidable(tasks, rank, max_effort))
  claim if result { catches_up(tasks[rank], tasks[..rank]) }

  test_deadline(tasks, rank, blocking_at(tasks, rank)) is :bounded(_)
}

pub spec fn passes(tasks: [Task]) -> Bool {
  tasks.size <= max_tasks and every rank in 0..tasks.size { task_passes(tasks, rank) }
}

pub spec fn passes_below(tasks: [Task], rank: Size) -> Bool {
  every lower in rank + 1..tasks.size { task_passes(tasks, lower) }
}

// An overloaded set never passes. This doesn't depend on the analysis being the right one.
pub proof fn no_overload_passes(tasks: [Task], span: Int) {
  require passes(tasks), span >= 0
  claim work_due(tasks, span) <= span

  if not tasks.is_empty() {
    prove task_passes(tasks, tasks.size - 1)
    catching_up_bounds_work(tasks, span)
  }
}

pub fn check(tasks: [Task]) -> Report {
  require tasks.size <= max_tasks
  claim terminates
  claim never panics except ["deep recursion"]  // The library of big numbers recurses.
  claim (result.verdict is :passes) == passes(tasks)
  claim result.tasks.size == tasks.size
  claim every rank, report in result.tasks { is_sound(tasks, rank, report) }
  claim (result.verdict is :overloaded) == overloads(tasks)
  claim if not overloads(tasks) {
    (result.verdict is :misses) == any rank in 0..tasks.size { is_seen_late(tasks, rank) }
  }

  claim result.load == as_percent(hundredths_of(tasks))
  claim if drains_soon(tasks) {
    every report in result.tasks { report.verdict is not :undecided }
  }

  // A mode's verdict is the worst of its tasks'.
  claim every report in result.tasks { Int(report.verdict) <= Int(result.verdict) }
  claim result.verdict is :passes or any report in result.tasks { report.verdict == result.verdict }

  var load = Load.of([]), verdict = Verdict.passes, reports = List<TaskReport>()
  for rank, task in tasks {
    invariant reports.size == rank and load.tasks == tasks[..rank]
    invariant (verdict is :overloaded) == overloads(tasks[..rank])
    invariant every report in reports { Int(report.verdict) <= Int(verdict) }
    invariant verdict is :passes or any report in reports { report.verdict == verdict }
    invariant (verdict is :passes) == every done in 0..rank { task_passes(tasks, done) }
    invariant if verdict is not :overloaded {
      (verdict is :misses) == any done in 0..rank { is_seen_late(tasks, done) }
    }

    load.add(task)
    prove load.tasks == tasks[..rank + 1]
    prove if overloads(tasks[..rank]) { overloads(tasks[..rank + 1]) } by {
      overload_stays(tasks[..rank + 1], rank)
    }

    prove if drains_soon(tasks) { is_decidable(tasks, rank, max_effort) } by {
      draining_is_in_reach(tasks, rank)
    }

    report = check_task(tasks, rank, load.is_overloaded())
    if Int(report.verdict) > Int(verdict) { verdict = report.verdict }
    reports.push(report)
  }

  Report { verdict, load: load.percent(), tasks: reports }
}

// What `check` would say of the mode, without the reports, which can take megabytes.
pub fn verdict_of(tasks: [Task]) -> Verdict {
  require tasks.size <= max_tasks
  claim terminates
  claim never panics except ["deep recursion"]  // The library of big numbers recurses.
  claim result == check(tasks).verdict

  if Load.of(tasks).is_overloaded() { return :overloaded }
  var verdict = Verdict.passes
  for rank in 0..tasks.size {
    invariant verdict is :passes | :undecided
    invariant every done in 0..rank { not is_seen_late(tasks, done) }
    invariant (verdict is :passes) == every done in 0..rank { task_passes(tasks, done) }

    match test_deadline(tasks, rank, blocking_at(tasks, rank)) {
      :bounded(_) => {}
      :over_limit(_) => return :misses
      :gave_up => verdict = :undecided
    }
  }

  verdict
}

pub fn check_task(tasks: [Task], rank: Size, is_overloaded: Bool) -> TaskReport {
  require rank < tasks.size <= max_tasks
  proved require is_overloaded == overloads(tasks[..rank + 1])
  claim terminates
  claim never panics
  claim (result.verdict is :passes) == task_passes(tasks, rank)
  claim is_sound(tasks, rank, result)
  claim (result.verdict is :misses) == (is_seen_late(tasks, rank) and not is_overloaded)

  blocker = worst_blocker(tasks, rank)
  tested = test_deadline(tasks, rank, ticks_of(blocker))
  prove if tested is :bounded(_) { not is_overloaded } by {
    catching_up_bounds_work(tasks[..rank + 1], common_span(tasks[..rank + 1]))
  }

  task = tasks[rank]
  match tested {
    :bounded(job) => report_on(task, :passes, bound: bound_of(tasks, rank, blocker, job))
    _ if is_overloaded => report_on(task, :overloaded)
    :gave_up => report_on(task, :undecided)

    // The engineer will want to know how late the task is, and why.
    :over_limit(jobs) => match worst_case(task, tasks[..rank], ticks_of(blocker), max_ticks) {
      :bounded(job) => report_on(task, :misses, bound: bound_of(tasks, rank, blocker, job))
      :over_limit(_) | :gave_up =>
        report_on(task, :misses, at_least: at_least_of(tasks, rank, blocker, jobs))
    }
  }
}

fn report_on(
  task: Task,
  verdict: Verdict,
  take bound: Bound? = none,
  take at_least: AtLeast? = none,
) -> TaskReport {
  TaskReport { task: task.name, verdict, deadline: task.deadline, bound, at_least }
}

// The job is the task's slowest.
fn bound_of(tasks: [Task], rank: Size, blocker: Blocker?, job: Job) -> Bound {
  require rank < tasks.size
  proved require adds_up(tasks[rank], tasks[..rank], ticks_of(blocker), job)

  causes = itemize(tasks[rank], tasks[..rank], blocker, job.earlier_jobs, job.finish)
  Bound { ticks: job.response, causes }
}

// The task's first late job follows `jobs` others.
fn at_least_of(tasks: [Task], rank: Size, blocker: Blocker?, jobs: Size) -> AtLeast {
  require rank < tasks.size <= max_tasks
  proved require blocker == worst_blocker(tasks, rank) and not overloads(tasks[..rank + 1])
  proved require test_deadline(tasks, rank, ticks_of(blocker)) == :over_limit(jobs)
  claim explains_miss(tasks, rank, result)

  task = tasks[rank]
  proof late_work_is_countable(tasks, rank, jobs)
  AtLeast {
    ticks: least_response(task, tasks[..rank], ticks_of(blocker), jobs),
    causes: itemize(task, tasks[..rank], blocker, jobs, jobs * task.period + task.deadline),
  }
}
