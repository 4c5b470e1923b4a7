part of effort

proof fn window_is_in_reach(tasks: [Task], rank: Size, last: Int) {
  require rank < tasks.size <= max_tasks, drains_in(tasks, last)
  claim is_in_reach(tasks[rank], tasks[..rank], blocking_at(tasks, rank), max_effort)

  task = tasks[rank]
  higher = tasks[..rank]
  lower = tasks[rank + 1..]
  blocking_is_lower_work(tasks, rank, last)
  prove tasks == higher + [task] + lower
  prove interference(tasks, last)
    == interference(higher, last) + work_in(task, last) + interference(lower, last)
  prove all_releases(tasks, last)
    == all_releases(higher, last) + releases_in(task, last) + all_releases(lower, last)
  releases_grow(lower, 0, last)
  releases_grow(higher, 0, last)
  prove all_releases(lower, 0) == 0 and all_releases(higher, 0) == 0
  prove releases_in(task, last) >= 1
  prove all_releases(tasks, last) * (rank + 1) <= 1_000_000
  prove 2 * all_releases(tasks, last) <= max_effort / (rank + 1)
  jobs_take_few_rounds(task, higher, blocking_at(tasks, rank), 0, 0, max_effort / (rank + 1), last)
}

// No job ends after `last`. Each takes two rounds, and at most one more for each release above it.
proof fn jobs_take_few_rounds(
  task: Task,
  higher: [Task],
  blocking: Int,
  earlier_jobs: Int,
  window: Int,
  rounds: Int,
  last: Int,
) {
  require blocking >= 0, 0 <= window <= last <= horizon, 0 <= earlier_jobs < releases_in(task, last)
  require work_fits(higher, blocking + work_in(task, last), last)
  require rounds
    >= 2 * (releases_in(task, last) - earlier_jobs)
      + all_releases(higher, last)
      - all_releases(higher, window)
  claim reaches_last_job(task, higher, blocking, earlier_jobs, window, rounds)
  decreases releases_in(task, last) - earlier_jobs

  own_work = (earlier_jobs + 1) * task.running_time
  job_takes_few_rounds(higher, blocking + own_work, window, rounds, last)
  if job_end(higher, blocking + own_work, window, rounds) is some(end) {
    if earlier_jobs + 1 < releases_in(task, last) {
      jobs_take_few_rounds(
        task,
        higher,
        blocking,
        earlier_jobs + 1,
        end.window,
        end.rounds_left,
        last,
      )
    }
  }
}

proof fn job_takes_few_rounds(higher: [Task], own_work: Int, window: Int, rounds: Int, last: Int) {
  require 0 <= window <= last, work_fits(higher, own_work, last)
  require rounds >= 2 + all_releases(higher, last) - all_releases(higher, window)
  claim job_end(higher, own_work, window, rounds) is some(end)
    and end.window <= last
    and work_fits(higher, own_work, end.window)
    and rounds - end.rounds_left
      <= 2 + all_releases(higher, end.window) - all_releases(higher, window)
  decreases last - window

  releases_grow(higher, window, last)
  if not work_fits(higher, own_work, window) {
    next = own_work + interference(higher, window)
    releases_grow(higher, window, next)
    if not work_fits(higher, own_work, next) {
      job_takes_few_rounds(higher, own_work, next, rounds - 1, last)
    }
  }
}

// A longer window only has more work if it has more releases.
proof fn releases_grow(tasks: [Task], shorter: Int, longer: Int) {
  require 0 <= shorter <= longer
  claim all_releases(tasks, shorter) <= all_releases(tasks, longer)
  claim interference(tasks, shorter) <= interference(tasks, longer)
  claim if all_releases(tasks, shorter) == all_releases(tasks, longer) {
    interference(tasks, shorter) == interference(tasks, longer)
  }

  decreases tasks.size

  if tasks.last() is not none { releases_grow(tasks[..tasks.size - 1], shorter, longer) }
}

proof fn jobs_leave_spare_rounds(
  task: Task,
  higher: [Task],
  blocking: Int,
  earlier_jobs: Int,
  window: Int,
  rounds: Int,
  spare: Int,
) {
  require spare >= 0, reaches_last_job(task, higher, blocking, earlier_jobs, window, rounds)
  claim reaches_last_job(task, higher, blocking, earlier_jobs, window, rounds + spare)
  decreases max(rounds, 0)

  own_work = (earlier_jobs + 1) * task.running_time
  job_leaves_spare_rounds(higher, blocking + own_work, window, rounds, spare)
  if job_end(higher, blocking + own_work, window, rounds) is some(end)
      and not work_fits(higher, own_work, min(end.window, (earlier_jobs + 1) * task.period)) {
    jobs_leave_spare_rounds(
      task,
      higher,
      blocking,
      earlier_jobs + 1,
      end.window,
      end.rounds_left,
      spare,
    )
  }
}

proof fn job_leaves_spare_rounds(
  higher: [Task],
  own_work: Int,
  window: Int,
  rounds: Int,
  spare: Int,
) {
  require spare >= 0
  claim if job_end(higher, own_work, window, rounds) is some(end) {
    job_end(higher, own_work, window, rounds + spare)
      == JobEnd { window: end.window, rounds_left: end.rounds_left + spare }
  }

  decreases max(rounds, 0)

  if rounds > 0 {
    job_leaves_spare_rounds(
      higher,
      own_work,
      own_work + interference(higher, window),
      rounds - 1,
      spare,
    )
  }
}

proof fn jobs_follow_demand(
  task: Task,
  higher: [Task],
  twin: Task,
  others: [Task],
  blocking: Int,
  earlier_jobs: Int,
  window: Int,
  rounds: Int,
) {
  require same_demand(higher, others)
  require twin.period == task.period, twin.running_time == task.running_time
  claim reaches_last_job(task, higher, blocking, earlier_jobs, window, rounds)
    == reaches_last_job(twin, others, blocking, earlier_jobs, window, rounds)
  decreases max(rounds, 0)

  own_work = (earlier_jobs + 1) * task.running_time
  if job_end(higher, blocking + own_work, window, rounds) is some(end) {
    jobs_follow_demand(
      task,
      higher,
      twin,
      others,
      blocking,
      earlier_jobs + 1,
      end.window,
      end.rounds_left,
    )
  }
}
