// Itemizes what the slowest job of a task waits for.
import ./blocking { Blocker, ticks_of }
import ./model { Name, Task, Ticks }
import ./response { Job, adds_up, interference, releases, work_in }

// The time that goes to one more urgent task.
pub data Preemption { task: Name, releases: Int, ticks: Int }

// The earlier jobs of the same task, when the slowest job isn't the first. The other items count
// from the first job's release, so the `elapsed` ticks before this job's release come off again.
pub data Backlog { jobs: Int, ticks: Int, elapsed: Int }

pub data Causes {
  running_time: Ticks,
  blocking: Blocker?,
  preemptions: List<Preemption>,
  backlog: Backlog?,
}

pub spec fn total(causes: Causes) -> Int {
  causes.running_time
    + ticks_of(causes.blocking)
    + causes.preemptions.sum(preemption => preemption.ticks)
    + if causes.backlog is some(backlog) { backlog.ticks - backlog.elapsed } else { 0 }
}

pub fn itemize(task: Task, higher: [Task], blocker: Blocker?, job: Job) -> Causes {
  proved require adds_up(task, higher, ticks_of(blocker), job)
  claim terminates
  claim total(result) == job.response
  claim result.running_time == task.running_time and result.blocking == blocker
  claim result.preemptions.size == higher.size
  claim every at, other in higher {
    result.preemptions[at].task == other.name
      and result.preemptions[at].ticks == work_in(other, job.finish)
  }

  preemptions = higher.map(other => {
    count = releases(other, job.finish)
    Preemption { task: other.name, releases: count, ticks: count * other.running_time }
  })

  jobs = job.earlier_jobs
  backlog = Backlog { jobs, ticks: jobs * task.running_time, elapsed: jobs * task.period }
  Causes {
    running_time: task.running_time,
    blocking: blocker,
    preemptions,
    backlog: if jobs > 0 { backlog } else { none },
  }
}
