// Itemizes what one job of a task waits for.
import ./blocking { Blocker, ticks_of }
import ./model { Name, Task, Ticks }
import ./response { Window, interference, is_countable, releases }

// The time that goes to one more urgent task.
pub data Preemption { task: Name, releases: Int, ticks: Int }

// The earlier jobs of the same task, when this job isn't the first. The other items count
// from the first job's release, so the `elapsed` ticks before this job's release come off again.
pub data Backlog { jobs: Int, ticks: Int, elapsed: Int }

pub data Causes {
  running_time: Ticks,
  blocking: Blocker?,
  preemptions: List<Preemption>,
  backlog: Backlog?,
}

pub spec fn total(causes: Causes) -> Int {
  causes.running_time
    + ticks_of(causes.blocking)
    + causes.preemptions.sum(preemption => preemption.ticks)
    + if causes.backlog is some(backlog) { backlog.ticks - backlog.elapsed } else { 0 }
}

// Whether these are a job's causes until `ticks` after its release. Each higher task counts once
// for every release from the first job's release until then.
pub spec fn counts_until(causes: Causes, task: Task, higher: [Task], ticks: Int) -> Bool {
  finish = ticks + (causes.backlog?.elapsed else 0)
  causes.running_time == task.running_time
    and (causes.backlog is none or causes.backlog is some(backlog) and is_backlog_of(backlog, task))
    and causes.preemptions.size == higher.size
    and every at, other in higher { is_preemption_by(causes.preemptions[at], other, finish) }
}

pub spec fn is_backlog_of(backlog: Backlog, task: Task) -> Bool {
  backlog.jobs > 0
    and backlog.ticks == backlog.jobs * task.running_time
    and backlog.elapsed == backlog.jobs * task.period
}

pub spec fn is_preemption_by(preemption: Preemption, other: Task, finish: Int) -> Bool {
  preemption.task == other.name
    and (preemption.releases - 1) * other.period < finish <= preemption.releases * other.period
    and preemption.ticks == preemption.releases * other.running_time
}

// How many jobs of the same task come before the one that's explained.
pub spec fn earlier_jobs(causes: Causes) -> Int { causes.backlog?.jobs else 0 }

// The job follows `jobs` others of its task, and the window begins at the first one's release.
pub fn itemize(
  task: Task,
  higher: [Task],
  blocker: Blocker?,
  jobs: Size,
  window: Window,
) -> Causes {
  proved require is_countable(task, higher, jobs, window)
  claim terminates
  claim never panics
  claim counts_until(result, task, higher, window - jobs * task.period)
  claim total(result) + jobs * task.period
    == ticks_of(blocker) + (jobs + 1) * task.running_time + interference(higher, window)
  claim result.blocking == blocker and earlier_jobs(result) == jobs

  preemptions = higher.map(other => {
    count = releases(other, window)
    Preemption { task: other.name, releases: count, ticks: count * other.running_time }
  })

  backlog = Backlog { jobs, ticks: jobs * task.running_time, elapsed: jobs * task.period }
  Causes {
    running_time: task.running_time,
    blocking: blocker,
    preemptions,
    backlog: if jobs > 0 { backlog } else { none },
  }
}
