// The limit on the analysis's effort, and which tasks are sure to stay within it.
//
// Effort is counted and not timed, so that a search and a later check always reach the same
// verdict. The spec functions here say how it's counted, in rounds that each visit every task once.
part proofs/effort

import ./blocking { blocking_at, blocking_is_lower_work }
import ./model { Task, max_tasks, max_ticks }
import ./response { Span, work_fits, interference, releases_in, responds_within, work_in }

// The effort that one bound may take, in tasks visited, which is a few milliseconds.
pub const max_effort = 2_000_000

pub type Effort = Int where 0 <= it <= max_effort

// No job that's released after this tick is examined, so that every window fits in an Int.
pub const horizon = 1000 * max_ticks

// Whether the analysis of a task can come to its end, if no deadline cuts it short.
pub spec fn is_in_reach(task: Task, higher: [Task], blocking: Int, effort: Effort) -> Bool {
  reaches_last_job(task, higher, blocking, 0, 0, effort / (higher.size + 1))
}

pub spec fn reaches_last_job(
  task: Task,
  higher: [Task],
  blocking: Int,
  earlier_jobs: Int,
  window: Int,
  rounds: Int,
) -> Bool {
  decreases max(rounds, 0)

  if earlier_jobs * task.period > horizon { return false }
  own_work = (earlier_jobs + 1) * task.running_time
  end = job_end(higher, blocking + own_work, window, rounds) else return false
  work_fits(higher, own_work, min(end.window, (earlier_jobs + 1) * task.period))
    or reaches_last_job(task, higher, blocking, earlier_jobs + 1, end.window, end.rounds_left)
}

pub spec data JobEnd { window: Int, rounds_left: Int }

// Each round widens the window to the work in it, until the work fits or the rounds run out.
pub spec fn job_end(higher: [Task], own_work: Int, window: Int, rounds: Int) -> JobEnd? {
  claim if result is some(end) { 0 <= end.rounds_left < rounds and end.window >= window }
  decreases max(rounds, 0)

  if rounds <= 0 { return none }
  if work_fits(higher, own_work, window) { return JobEnd { window, rounds_left: rounds - 1 } }
  job_end(higher, own_work, own_work + interference(higher, window), rounds - 1)
}

pub spec fn all_releases(tasks: [Task], window: Int) -> Int {
  tasks.sum(task => releases_in(task, window))
}

// Whether tasks that all start together have finished their work by the end of `window`, within
// 10^18 ticks and a million releases divided by the number of tasks.
pub spec fn drains_in(tasks: [Task], window: Int) -> Bool {
  1 <= window <= 1_000_000_000_000_000_000
    and interference(tasks, window) <= window
    and all_releases(tasks, window) * tasks.size <= 1_000_000
}

// Such tasks are never too much effort, whatever their order.
pub spec fn drains_soon(tasks: [Task]) -> Bool {
  any window: Int { drains_in(tasks, window) }
}

pub proof fn draining_is_in_reach(tasks: [Task], rank: Size) {
  require rank < tasks.size <= max_tasks, drains_soon(tasks)
  claim is_in_reach(tasks[rank], tasks[..rank], blocking_at(tasks, rank), max_effort)

  prove every window: Int {
    if drains_in(tasks, window) {
      is_in_reach(tasks[rank], tasks[..rank], blocking_at(tasks, rank), max_effort)
    }
  } by {
    window_is_in_reach(tasks, rank, window)
  }
}

pub proof fn more_effort_reaches(task: Task, higher: [Task], blocking: Int, effort: Effort) {
  require is_in_reach(task, higher, blocking, effort)
  claim is_in_reach(task, higher, blocking, max_effort)

  rounds = effort / (higher.size + 1)
  jobs_leave_spare_rounds(
    task,
    higher,
    blocking,
    0,
    0,
    rounds,
    max_effort / (higher.size + 1) - rounds,
  )
}

// Whether two lists have as many tasks, and ask for as much in every window.
pub spec fn same_demand(these: [Task], those: [Task]) -> Bool {
  these.size == those.size and every window: Span {
    interference(these, window.ticks) == interference(those, window.ticks)
  }
}

// Neither a task's response nor the effort of finding it depends on the order of the tasks above
// it, or on anything but their times.
pub proof fn only_demand_matters(
  task: Task,
  higher: [Task],
  twin: Task,
  others: [Task],
  blocking: Int,
) {
  require same_demand(higher, others)
  require twin.period == task.period, twin.running_time == task.running_time
  claim responds_within(task, higher, blocking, task.deadline)
    == responds_within(twin, others, blocking, task.deadline)
  claim is_in_reach(task, higher, blocking, max_effort)
    == is_in_reach(twin, others, blocking, max_effort)

  jobs_follow_demand(task, higher, twin, others, blocking, 0, 0, max_effort / (higher.size + 1))
}
