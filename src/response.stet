// Bounds the response time of one task, by the analysis of Joseph and Pandya, which Lehoczky
// extended to jobs that outlast their period.
//
// At worst, the task is released at tick 0 with all the tasks above it, just as it's blocked.
// A job is over by the end of the first window, from tick 0, that is long enough for the blocking,
// for the task's jobs so far, and for all that the higher tasks release in that window.
part proofs/response

import ./effort { Effort, horizon, is_in_reach, job_end, max_effort, reaches_last_job }
import ./model { Task, Ticks, max_tasks, max_ticks }

pub type Blocking = Int where 0 <= it <= max_ticks
pub type Window = Int where 0 <= it <= 2 * horizon

// A job that follows `earlier_jobs` of its own task, and ends at the tick `finish`.
pub data Job { earlier_jobs: Size, finish: Window, response: Ticks }

pub type WorstCase =
  | bounded(Job)
  | over_limit(Size)  // how many jobs come before the first one that's over
  | gave_up

pub spec fn releases_in(task: Task, window: Int) -> Int { (window + task.period - 1) / task.period }

// The most that a task can ask for in a window.
pub spec fn work_in(task: Task, window: Int) -> Int {
  releases_in(task, window) * task.running_time
}

pub spec fn interference(higher: [Task], window: Int) -> Int {
  higher.sum(other => work_in(other, window))
}

pub spec fn work_fits(higher: [Task], own_work: Int, window: Int) -> Bool {
  own_work + interference(higher, window) <= window
}

// Whether the job that follows `earlier_jobs` others is over within `bound` of its release.
pub spec fn job_ends_within(
  task: Task,
  higher: [Task],
  blocking: Int,
  earlier_jobs: Int,
  bound: Int,
) -> Bool {
  any window in 0..earlier_jobs * task.period + bound + 1 {
    work_fits(higher, blocking + (earlier_jobs + 1) * task.running_time, window)
  }
}

pub spec fn responds_within(task: Task, higher: [Task], blocking: Int, bound: Int) -> Bool {
  every earlier_jobs: Size { job_ends_within(task, higher, blocking, earlier_jobs, bound) }
}

// Whether the job that follows `earlier_jobs` others is the first to take longer than `limit`.
pub spec fn is_first_late(
  task: Task,
  higher: [Task],
  blocking: Int,
  earlier_jobs: Int,
  limit: Int,
) -> Bool {
  not job_ends_within(task, higher, blocking, earlier_jobs, limit)
    and every before in 0..earlier_jobs { job_ends_within(task, higher, blocking, before, limit) }
}

// Whether some window is long enough for all that the tasks release in it.
pub spec fn catches_up(task: Task, higher: [Task]) -> Bool {
  any window in 1..2 * horizon + 1 { work_fits(higher, work_in(task, window), window) }
}

// Returns the job with the longest response, unless some response is longer than `limit`.
pub fn worst_case(
  task: Task,
  higher: [Task],
  blocking: Blocking,
  limit: Ticks,
  effort: Effort = max_effort,
) -> WorstCase {
  require higher.size < max_tasks
  claim terminates
  claim never panics
  claim if result is :bounded(job) {
    job.response <= limit
      and responds_within(task, higher, blocking, job.response)
      and not job_ends_within(task, higher, blocking, job.earlier_jobs, job.response - 1)
  }

  claim if result is :bounded(job) {
    adds_up(task, higher, blocking, job) and catches_up(task, higher)
  }

  claim if result is :over_limit(_) { not responds_within(task, higher, blocking, limit) }
  claim if result is :over_limit(jobs) {
    jobs * task.period <= horizon and is_first_late(task, higher, blocking, jobs, limit)
  }

  claim if result is :bounded(_) { is_in_reach(task, higher, blocking, effort) }
  claim if result is :gave_up { not is_in_reach(task, higher, blocking, effort) }

  var rounds_left = effort / (higher.size + 1)
  var worst: Job? = none, earlier_jobs = 0, finish: Window = 0
  loop {
    decreases rounds_left
    invariant 0 <= rounds_left and 0 <= earlier_jobs <= max_effort - rounds_left
    invariant earlier_jobs == 0 or earlier_jobs * task.period < finish
    invariant earlier_jobs * task.running_time <= finish

    // No window that has been passed over is long enough for this job, so its bound is the least.
    invariant every window in 0..finish {
      not work_fits(higher, blocking + (earlier_jobs + 1) * task.running_time, window)
    }

    invariant is_in_reach(task, higher, blocking, effort)
      == reaches_last_job(task, higher, blocking, earlier_jobs, finish, rounds_left)
    invariant (worst is none) == (earlier_jobs == 0)
    invariant if worst is some(job) {
      job.response <= limit
        and adds_up(task, higher, blocking, job)
        and not job_ends_within(task, higher, blocking, job.earlier_jobs, job.response - 1)
        and every before in 0..earlier_jobs {
          job_ends_within(task, higher, blocking, before, job.response)
        }
    }

    release = earlier_jobs * task.period
    if release > horizon { return :gave_up }
    own_work = (earlier_jobs + 1) * task.running_time
    match first_fit(higher, blocking + own_work, finish, release + limit, edit rounds_left) {
      :found(window) => finish = window
      :too_late => return :over_limit(earlier_jobs)
      :gave_up => return :gave_up
    }

    job = Job { earlier_jobs, finish, response: finish - release }
    longest = if worst is some(other) and other.response >= job.response { other } else { job }

    // Once all the work so far fits in the periods so far, later jobs fare no worse than these did.
    // Blocking is left out of that test, or it would never pass at a load of exactly 100%.
    span = min(finish, release + task.period)
    if demand(higher, own_work, span) <= span {
      proof later_jobs_repeat(task, higher, blocking, longest.response, earlier_jobs + 1, span)
      return :bounded(longest)
    }

    worst = longest
    earlier_jobs += 1
  }
}

// Whether the job's window is exactly full, with no tick unaccounted for.
pub spec fn adds_up(task: Task, higher: [Task], blocking: Int, job: Job) -> Bool {
  own_work = (job.earlier_jobs + 1) * task.running_time
  job.finish == blocking + own_work + interference(higher, job.finish)
    and job.response == job.finish - job.earlier_jobs * task.period
}

// A job can't end until all that's released before its deadline is done, unless it ends by then.
pub fn least_response(task: Task, higher: [Task], blocking: Blocking, earlier_jobs: Size) -> Int {
  require higher.size < max_tasks
  proved require earlier_jobs * task.period <= horizon
  proved require is_countable(
    task,
    higher,
    earlier_jobs,
    earlier_jobs * task.period + task.deadline,
  )
  proved require not job_ends_within(task, higher, blocking, earlier_jobs, task.deadline)
  claim terminates
  claim never panics
  claim result + earlier_jobs * task.period
    == blocking
      + (earlier_jobs + 1) * task.running_time
      + interference(higher, earlier_jobs * task.period + task.deadline)
  claim result > task.deadline and not responds_within(task, higher, blocking, result - 1)

  release = earlier_jobs * task.period
  own_work = blocking + (earlier_jobs + 1) * task.running_time
  proof skips_no_fit(higher, own_work, release + task.deadline)
  Int(demand(higher, own_work, release + task.deadline)) - release
}

// Whether a job's release, and the work in a window, are small enough to add up in an Int.
pub spec fn is_countable(task: Task, higher: [Task], earlier_jobs: Int, window: Int) -> Bool {
  earlier_jobs * task.period <= 2 * horizon
    and (earlier_jobs + 1) * task.running_time + interference(higher, window) <= 4 * horizon
}

type Fit = found(Window) | too_late | gave_up

// Finds the shortest window that its work fits in, given that none is shorter than `shortest`.
fn first_fit(
  higher: [Task],
  own_work: Int,
  shortest: Window,
  longest: Window,
  edit rounds_left: Int,
) -> Fit {
  require higher.size < max_tasks, own_work > 0
  proved require every window in 0..shortest { not work_fits(higher, own_work, window) }
  claim terminates
  claim never panics
  claim if result is :found(found) {
    shortest <= found <= longest
      and found == own_work + interference(higher, found)
      and 0 <= rounds_left < old rounds_left
      and every window in 0..found { not work_fits(higher, own_work, window) }
  }

  claim if result is :too_late {
    every window in 0..longest + 1 { not work_fits(higher, own_work, window) }
  }

  spec counted = job_end(higher, own_work, shortest, old rounds_left)
  claim if result is :gave_up { counted is none }
  claim if result is :found(found) {
    counted is some(end) and end.window == found and end.rounds_left == rounds_left
  }

  if shortest > longest { return :too_late }
  var window = shortest
  while rounds_left > 0 {
    // Work only grows with the window, so a jump to `needed` passes none that's long enough.
    invariant every shorter in 0..window { not work_fits(higher, own_work, shorter) }

    rounds_left -= 1
    needed = demand(higher, own_work, window)
    proof skips_no_fit(higher, own_work, window)
    if needed <= window { return :found(window) }
    if needed > longest { return :too_late }
    window = Int(needed)
  }

  :gave_up
}

fn demand(higher: [Task], own_work: Int, window: Window) -> i128 {
  require higher.size < max_tasks, own_work >= 0
  claim never panics
  claim result == own_work + interference(higher, window)

  var total = i128(own_work)
  for at, other in higher {
    invariant 0 <= total <= own_work + at * 2 * horizon * max_ticks

    total += i128(releases(other, window)) * i128(other.running_time)
  }

  total
}

// How often a task can be released in a window. Part of a period counts as a whole release.
pub fn releases(task: Task, window: Window) -> Window {
  claim result == releases_in(task, window)
  claim (result - 1) * task.period < window <= result * task.period

  window.ceil_div(task.period)
}
