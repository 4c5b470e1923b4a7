import ./helpers { task }
import ./response { worst_case }

test "a wait is split among the task itself, its blocker and each higher task" {
  higher = [task("a", 7, 3), task("b", 12, 3)]
  blocker = Blocker { task: "d", resource: "bus", ticks: 1 }
  :bounded(job) = worst_case(task("c", 20, 4), higher, 1, 20) else panic("no bound")
  expect itemize(task("c", 20, 4), higher, blocker, job.earlier_jobs, job.finish) == Causes {
    running_time: 4,
    blocking: blocker,
    preemptions: [
      Preemption { task: "a", releases: 3, ticks: 9 },
      Preemption { task: "b", releases: 2, ticks: 6 },
    ],
    backlog: none,
  }
}

test "a job that waits for its own task's earlier jobs has a backlog" {
  higher = [task("a", 70, 26)]
  :bounded(job) = worst_case(task("b", 100, 62), higher, 0, 200) else panic("no bound")
  causes = itemize(task("b", 100, 62), higher, none, job.earlier_jobs, job.finish)
  expect causes.preemptions == [Preemption { task: "a", releases: 8, ticks: 208 }]
  expect causes.backlog == Backlog { jobs: 4, ticks: 248, elapsed: 400 }
}
