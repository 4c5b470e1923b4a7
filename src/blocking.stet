// How long a task can wait for a less urgent one, under the immediate priority ceiling protocol.
//
// A task that holds a resource runs at the priority of that resource's most urgent user. So it
// delays every task up to that user, even one that uses no resources. But only one such hold can
// be in the way when a task is released, and no other can begin until that task has caught up.
//
// With a priority table, that user may be in another mode, so the hold carries its ceiling.
import ./model { Hold, Name, Task, Ticks, max_holds, max_tasks }
import ./response { Blocking, interference }

pub data Blocker { task: Name, resource: Name, ticks: Ticks }

pub spec fn is_used(resource: Str, tasks: [Task]) -> Bool {
  any task in tasks {
    any hold in task.holds { hold.resource == resource }
  }
}

pub spec fn ceiling_reaches(hold: Hold, tasks: [Task]) -> Bool {
  hold.ceiling is some(ceiling) and any task in tasks { ceiling <= task.place }
}

// Whether the hold's ceiling is at least as urgent as the last of these tasks.
pub spec fn is_contested(hold: Hold, tasks: [Task]) -> Bool {
  is_used(hold.resource, tasks) or ceiling_reaches(hold, tasks)
}

// Whether no hold that can block the task at `rank` is longer than `ticks`.
pub spec fn covers_blocking(tasks: [Task], rank: Int, ticks: Int) -> Bool {
  every lower in rank + 1..tasks.size {
    every hold in tasks[lower].holds {
      if is_contested(hold, tasks[..rank + 1]) { hold.ticks <= ticks }
    }
  }
}

pub spec fn can_block(tasks: [Task], rank: Int, blocker: Blocker) -> Bool {
  any lower in rank + 1..tasks.size {
    tasks[lower].name == blocker.task and any hold in tasks[lower].holds {
      hold.resource == blocker.resource
        and hold.ticks == blocker.ticks
        and is_contested(hold, tasks[..rank + 1])
    }
  }
}

// Returns the longest hold that can block the task at `rank`, where rank 0 is the most urgent.
pub fn worst_blocker(tasks: [Task], rank: Size) -> Blocker? {
  require rank < tasks.size <= max_tasks
  claim terminates
  claim covers_blocking(tasks, rank, ticks_of(result))
  claim if result is some(blocker) { can_block(tasks, rank, blocker) }

  used = resources_of(tasks[..rank + 1])
  lowest_place = tasks[..rank + 1].map(task => task.place).max() else panic("the task is there")
  var worst: Blocker? = none
  for lower in rank + 1..tasks.size {
    for hold in tasks[lower].holds {
      if hold.ticks <= ticks_of(worst) { continue }
      if (hold.ceiling is some(ceiling) and ceiling <= lowest_place) or used.has(hold.resource) {
        worst = Blocker { task: tasks[lower].name, resource: hold.resource, ticks: hold.ticks }
      }
    }
  }

  worst
}

pub fn blocking_at(tasks: [Task], rank: Size) -> Blocking {
  require rank < tasks.size <= max_tasks

  ticks_of(worst_blocker(tasks, rank))
}

// A hold is part of a less urgent task's running time.
pub proof fn blocking_is_lower_work(tasks: [Task], rank: Size, window: Int) {
  require rank < tasks.size <= max_tasks, window > 0
  claim blocking_at(tasks, rank) <= interference(tasks[rank + 1..], window)
}

pub fn ticks_of(blocker: Blocker?) -> Blocking {
  claim if blocker is some(found) { result == found.ticks } else { result == 0 }

  blocker?.ticks else 0
}

fn resources_of(tasks: [Task]) -> Set<Text> {
  require tasks.size <= max_tasks
  claim every resource: Text { result.has(resource) == is_used(resource, tasks) }

  var resources = Set<Text>()
  for rank, task in tasks {
    invariant resources.size <= rank * max_holds  // Callers' proofs need the set to have room.

    for at, hold in task.holds {
      invariant resources.size <= rank * max_holds + at

      resources.add(hold.resource)
    }
  }

  resources
}
