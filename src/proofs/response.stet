part of response

// The search for a fit can jump from a window to the work in that window.
proof fn skips_no_fit(higher: [Task], own_work: Int, window: Int) {
  require window >= 0, own_work > 0
  require every shorter in 0..window { not work_fits(higher, own_work, shorter) }
  claim own_work + interference(higher, window) >= window
  claim interference(higher, window) >= 0
  claim every skipped in 0..own_work + interference(higher, window) {
    not work_fits(higher, own_work, skipped)
  }
}

// Joining two windows adds no work.
proof fn interference_splits(higher: [Task], first: Int, second: Int) {
  require first >= 0, second >= 0
  claim interference(higher, first + second)
    <= interference(higher, first) + interference(higher, second)

  prove every other in higher {
    work_in(other, first + second) <= work_in(other, first) + work_in(other, second)
  }
}

// If `jobs` jobs fit in `span`, then each job ends at most `span` after the one that was `jobs`
// before it, though it's released at least `span` later.
proof fn later_jobs_repeat(
  task: Task,
  higher: [Task],
  blocking: Int,
  bound: Int,
  jobs: Int,
  span: Int,
) {
  require jobs > 0, 0 <= span <= jobs * task.period
  require work_fits(higher, jobs * task.running_time, span)
  require every before in 0..jobs { job_ends_within(task, higher, blocking, before, bound) }
  claim responds_within(task, higher, blocking, bound)

  prove every earlier_jobs: Size {
    job_ends_within(task, higher, blocking, earlier_jobs, bound)
  } by {
    job_repeats(task, higher, blocking, bound, jobs, span, earlier_jobs)
  }
}

proof fn job_repeats(
  task: Task,
  higher: [Task],
  blocking: Int,
  bound: Int,
  jobs: Int,
  span: Int,
  earlier_jobs: Int,
) {
  require jobs > 0, 0 <= span <= jobs * task.period, earlier_jobs >= 0
  require work_fits(higher, jobs * task.running_time, span)
  require every before in 0..jobs { job_ends_within(task, higher, blocking, before, bound) }
  claim job_ends_within(task, higher, blocking, earlier_jobs, bound)
  decreases earlier_jobs

  if earlier_jobs >= jobs {
    before = earlier_jobs - jobs
    job_repeats(task, higher, blocking, bound, jobs, span, before)
    prove every window in 0..before * task.period + bound + 1 {
      if work_fits(higher, blocking + (before + 1) * task.running_time, window) {
        job_ends_within(task, higher, blocking, earlier_jobs, bound)
      }
    } by {
      interference_splits(higher, window, span)
    }
  }
}

// A window of any length, even one that no Int could hold.
pub spec data Span { ticks: Int }

// A task that needs no more time, and is delayed no more in any window, responds no later.
pub proof fn less_delay_responds(
  task: Task,
  higher: [Task],
  blocking: Size,
  lighter: Task,
  fewer: [Task],
  shorter: Size,
  bound: Int,
) {
  require responds_within(task, higher, blocking, bound)
  require lighter.period == task.period, lighter.running_time <= task.running_time
  require every window: Span {
    if window.ticks > 0 {
      shorter + interference(fewer, window.ticks) <= blocking + interference(higher, window.ticks)
    }
  }

  claim responds_within(lighter, fewer, shorter, bound)
}
