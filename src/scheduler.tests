// Runs tasks a tick at a time, as the stated model says, and compares what happens with the check.
// The scheduler shares no code with the analysis.
import random
import ./check { check }
import ./helpers { random_modes, random_tasks }
import ./margin { with_margin }
import ./model { Hold, Margin, Mode, Name, Task }
import ./table { Table, task_names }

data Lock { ceiling: Int, ticks_left: Int }
data PendingJob { released: Int, ticks_left: Int, locks: List<Lock> = [] }

// Each list has an item for each task.
type Scheduler { pending: List<List<PendingJob>>, next_release: List<Int>, slowest: List<Int> }

fn Scheduler.new(first_releases: List<Int>) -> Scheduler {
  Scheduler {
    pending: first_releases.map(_ => List<PendingJob>()),
    next_release: first_releases,
    slowest: first_releases.map(_ => 0),
  }
}

fn Scheduler.release(edit self, rank: Int, now: Int, running_time: Int, gap: Int) {
  @pending[rank].push(PendingJob { released: now, ticks_left: running_time })
  @next_release[rank] = now + gap
}

// The task that runs next. One that holds a lock isn't preempted by the task at its ceiling.
fn Scheduler.most_urgent(self) -> Int? {
  var best: (Int, Int)? = none
  for rank, jobs in @pending {
    job = jobs.first() else continue
    priority = min(rank, job.locks.map(lock => lock.ceiling).min() else rank)
    if best is none or best is some((other, _)) and priority <= other { best = (priority, rank) }
  }

  best.map(((_, rank)) => rank)
}

fn Scheduler.run_one_tick(edit self, rank: Int, now: Int) {
  edit job = @pending[rank][0]
  job.ticks_left -= 1
  for edit lock in job.locks { lock.ticks_left -= 1 }
  job.locks.retain(lock => lock.ticks_left > 0)
  @slowest[rank] = max(@slowest[rank], now + 1 - job.released)
  if job.ticks_left == 0 { _ = @pending[rank].remove(0) }
}

// Jobs come at any offset, are sometimes late or short, and take their locks at any time. A
// resource's ceiling is the rank of the first task that can't preempt its holder.
fn run_at_random(tasks: [Task], seed: Int, ceiling_of: fn(Str) -> Int) -> List<Int> {
  var rng = random.new(u64(seed))
  var scheduler = Scheduler(tasks.map(task => Int(rng.below(task.period))))
  for now in 0..600 {
    for rank, task in tasks {
      if scheduler.next_release[rank] != now { continue }
      running_time = if rng.below(8) == 0 {
        1 + rng.below(task.running_time)
      } else {
        task.running_time
      }

      scheduler.release(
        rank,
        now,
        running_time,
        task.period + if rng.below(8) == 0 { 1 } else { 0 },
      )
    }

    rank = scheduler.most_urgent() else continue
    edit job = scheduler.pending[rank][0]
    if job.locks.is_empty() {
      for hold in tasks[rank].holds {
        if rng.below(2) == 0 { continue }
        job.locks.push(Lock { ceiling: ceiling_of(hold.resource), ticks_left: hold.ticks })
      }
    }

    scheduler.run_one_tick(rank, now)
  }

  scheduler.slowest
}

fn is_user(task: Task, resource: Str) -> Bool { task.holds.any(hold => hold.resource == resource) }

// All tasks start together, and can't run for the first `stall` ticks.
fn run_from_worst_start(tasks: [Task], stall: Int) -> List<Int> {
  var scheduler = Scheduler(tasks.map(_ => 0))
  for now in 0..600 {
    for rank, task in tasks {
      if now % task.period == 0 { scheduler.release(rank, now, task.running_time, task.period) }
    }

    if now >= stall and scheduler.most_urgent() is some(rank) { scheduler.run_one_tick(rank, now) }
  }

  scheduler.slowest
}

test "no job ever takes longer than its bound" {
  for seed in 0..1000 {
    tasks = random_tasks(seed)
    slowest = run_at_random(tasks, seed, resource => {
      tasks.find_where(task => is_user(task, resource)) else panic("it has no user")
    })

    for rank, report in check(tasks).tasks {
      if report.bound is some(bound) { expect slowest[rank] <= bound.ticks }
      if report.verdict is :passes { expect slowest[rank] <= tasks[rank].deadline }
    }
  }
}

test "every task that isn't overloaded has a bound, and some job takes just that long" {
  var seen = Set<Text>()
  for seed in 0..1000 {
    tasks = random_tasks(seed)
    for rank, report in check(tasks).tasks {
      seen.add(report.verdict.name)
      if tasks[..=rank].sum(task => 120 / task.period * task.running_time) > 120 {
        expect report.verdict is :overloaded and report.bound is none
        continue
      }

      bound = report.bound else panic("no bound for seed {seed}")
      if bound.causes.backlog is not none { seen.add("backlog") }
      stall = bound.causes.blocking?.ticks else 0
      expect run_from_worst_start(tasks[..=rank], stall)[rank] == bound.ticks
      expect report.verdict == if bound.ticks <= tasks[rank].deadline { :passes } else { :misses }
    }
  }

  expect seen == Set.of(["passes", "misses", "overloaded", "backlog"])
}

// The mode's tasks as the flight software runs them: in the table's order, and all overrunning.
fn in_flight(mode: Mode, priorities: [Name], margin: Margin) -> List<Task> {
  priorities.flat_map(name => mode.tasks.filter(task => task.name == name)).map(task => Task {
    ..task,
    running_time: overrun(task.running_time, margin),
    holds: task.holds.map(hold => Hold { ..hold, ticks: overrun(hold.ticks, margin) }),
  })
}

fn overrun(ticks: Int, margin: Margin) -> Int { ticks + (ticks * margin + 99) / 100 }

// Only the tasks that the table puts above a resource's first user in any mode preempt its holder.
fn fixed_ceiling(modes: [Mode], priorities: [Name], tasks: [Task], resource: Str) -> Int {
  first_user = priorities.find_where(name => {
    modes.any(mode => mode.tasks.any(task => task.name == name and is_user(task, resource)))
  }) else panic("it has no user")

  tasks.count(task => priorities[..first_user].has(task.name))
}

test "with a table's ceilings and a margin's overruns, no job takes longer than its bound" {
  var longer_than_alone = 0
  for seed in 0..400 {
    modes = random_modes(seed)
    var rng = random.new(u64(seed)), priorities = task_names(modes).keys()
    rng.shuffle(edit priorities)
    margin = Margin(rng.below(40))
    for mode in modes {
      tasks = in_flight(mode, priorities, margin)
      slowest =
        run_at_random(tasks, seed, resource => fixed_ceiling(modes, priorities, tasks, resource))

      alone = check(tasks).tasks
      reports = check(Table(modes, priorities).arrange(with_margin(mode.tasks, margin))).tasks
      expect reports.map(report => report.task) == tasks.map(task => task.name)
      for rank, report in reports {
        if report.bound is some(bound) { expect slowest[rank] <= bound.ticks }
        if alone[rank].bound is some(bound) and slowest[rank] > bound.ticks {
          longer_than_alone += 1
        }

        // The blocking is no longer than it has to be, either.
        blocking = tasks[rank + 1..]
          .flat_map(task => copy task.holds)
          .filter(hold => fixed_ceiling(modes, priorities, tasks, hold.resource) <= rank)
          .map(hold => Int(hold.ticks))
          .max()
        if report.bound is some(bound) {
          expect (bound.causes.blocking?.ticks else 0) == (blocking else 0)
          expect run_from_worst_start(tasks[..=rank], blocking else 0)[rank] == bound.ticks
        }
      }
    }
  }

  expect longer_than_alone >= 20  // So these runs do show the harm of a mode's own ceilings.
}
