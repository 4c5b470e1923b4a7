// One priority table for every mode, which also fixes each resource's ceiling.
part proofs/table

import json { Json }
import ./blocking { is_contested }
import ./model { Hold, Mode, Name, Place, Task, Tasks, max_holds, max_modes, max_tasks }

// Why a list of names isn't a table for some modes.
pub type Flaw = repeated | unknown | past_the_limit | left_out

pub data Fault { task: Name, flaw: Flaw }

pub spec fn has_task(modes: [Mode], name: Str) -> Bool {
  any mode in modes {
    any task in mode.tasks { task.name == name }
  }
}

// Whether the list names each task of the modes once, and nothing else.
pub spec fn is_table(modes: [Mode], priorities: [Name]) -> Bool {
  priorities.size <= max_tasks
    and priorities.all_distinct(name => name)
    and every name: Name { priorities.has(name) == has_task(modes, name) }
}

// Whether the named task holds the resource in any mode.
pub spec fn is_user(modes: [Mode], name: Str, resource: Str) -> Bool {
  any mode in modes {
    any task in mode.tasks {
      task.name == name and any hold in task.holds { hold.resource == resource }
    }
  }
}

// Whether this is the place of the resource's most urgent user, or none if it has no user.
pub spec fn is_ceiling(ceiling: Place?, resource: Str, modes: [Mode], priorities: [Name]) -> Bool {
  match ceiling {
    some(place) => place < priorities.size
      and is_user(modes, priorities[place], resource)
      and every above in 0..place { not is_user(modes, priorities[above], resource) }
    none => every name in priorities { not is_user(modes, name, resource) }
  }
}

// The names of the tasks in any of the modes, each once.
pub fn task_names(modes: [Mode]) -> Set<Name> {
  require modes.size <= max_modes
  claim terminates
  claim never panics
  claim every name: Name { result.has(name) == has_task(modes, name) }

  var names = Set<Name>()
  for done, mode in modes {
    for at, task in mode.tasks {
      invariant names.size <= done * max_tasks + at
      invariant every name: Name {
        names.has(name)
          == (has_task(modes[..done], name) or mode.tasks[..at].any(task => task.name == name))
      }

      names.add(task.name)
    }
  }

  names
}

pub fn find_fault(modes: [Mode], priorities: [Name]) -> Fault? {
  require modes.size <= max_modes
  claim (result is none) == is_table(modes, priorities)

  wanted = task_names(modes)
  for place, name in priorities {
    if priorities[..place].has(name) { return Fault { task: name, flaw: :repeated } }
    if not wanted.has(name) { return Fault { task: name, flaw: :unknown } }
    if place == max_tasks { return Fault { task: name, flaw: :past_the_limit } }
  }

  for name in wanted {
    if not priorities.has(name) { return Fault { task: name, flaw: :left_out } }
  }

  none
}

// Each resource's ceiling is the place of its most urgent user in any mode.
pub type Table {
  pub readonly modes: ProofOnly<List<Mode>>,
  pub readonly priorities: List<Name>,
  ceilings: Map<Name, Place>,
}
  claim @priorities.size <= max_tasks
  claim every resource: Name {
    is_ceiling(@ceilings.get(resource), resource, @modes, @priorities)
  }

pub fn Table.new(modes: [Mode], priorities: [Name]) -> Table {
  require modes.size <= max_modes, priorities.size <= max_tasks
  require every mode in modes {
    every task in mode.tasks { priorities.has(task.name) }
  }

  claim terminates
  claim never panics
  claim result.modes == modes and result.priorities == priorities

  var ceilings = Map<Name, Place>()
  for done, mode in modes {
    invariant ceilings.size <= done * max_tasks * max_holds
    invariant every earlier in modes[..done] { covers_tasks(ceilings, priorities, earlier.tasks) }

    for rank, task in mode.tasks {
      invariant covers_tasks(ceilings, priorities, mode.tasks[..rank])

      place = place_of(task, priorities)
      for at, hold in task.holds {
        invariant are_users(ceilings, modes, priorities)
        invariant every earlier in modes[..done] {
          covers_tasks(ceilings, priorities, earlier.tasks)
        }

        invariant covers_tasks(ceilings, priorities, mode.tasks[..rank])
        invariant every seen in task.holds[..at] {
          ceilings.get(seen.resource) is some(ceiling) and ceiling <= place
        }

        if ceilings.get(hold.resource) is some(ceiling) and ceiling <= place { continue }
        ceilings[hold.resource] = place
      }
    }
  }

  proof users_are_first(ceilings, modes, priorities)
  Table { modes: proof_only(modes), priorities: copy priorities, ceilings }
}

// Whether a task is unchanged, except that it has its place and its holds have their ceilings.
pub spec fn is_marked(after: Task, before: Task, modes: [Mode], priorities: [Name]) -> Bool {
  times_of(after) == times_of(before)
    and priorities.find(after.name) == Int(after.place)
    and after.holds.size == before.holds.size
    and every at, hold in after.holds {
      hold.resource == before.holds[at].resource
        and hold.ticks == before.holds[at].ticks
        and is_ceiling(hold.ceiling, hold.resource, modes, priorities)
    }
}

pub spec fn times_of(task: Task) -> Task {
  Task {
    name: task.name,
    period: task.period,
    running_time: task.running_time,
    deadline: task.deadline,
  }
}

// Whether these are the same tasks, marked and in the table's order.
pub spec fn is_arranged(after: [Task], before: [Task], modes: [Mode], priorities: [Name]) -> Bool {
  is_permutation(after.map(task => times_of(task)), before.map(task => times_of(task)))
    and (every task in after {
      any source in before { is_marked(task, source, modes, priorities) }
    })
    and (every source in before {
      any task in after { is_marked(task, source, modes, priorities) }
    })
    and every lower in 0..after.size {
      every rank in 0..lower { after[rank].place <= after[lower].place }
    }
}

pub fn Table.arrange(self, tasks: Tasks) -> Tasks {
  require every task in tasks { @priorities.has(task.name) }
  claim terminates
  claim never panics
  claim is_arranged(result, tasks, @modes, @priorities)

  var arranged = tasks.map(task => Task {
    ..task,
    place: place_of(task, @priorities),
    holds: task.holds.map(hold => Hold { ..hold, ceiling: @ceilings.get(hold.resource) }),
  })

  spec marked = arranged
  arranged.sort_by(task => task.place)
  proof sorting_arranges(arranged, marked, tasks, @modes, @priorities)
  arranged
}

// Whether these could be one mode's tasks, perhaps with other times.
pub spec fn belong_to(tasks: [Task], modes: [Mode]) -> Bool {
  tasks.all_distinct(task => task.name) and every task in tasks {
    has_task(modes, task.name)
      and every hold in task.holds { is_user(modes, task.name, hold.resource) }
  }
}

// Under a table, a hold blocks the task at `rank` just if its resource has a user at that task's
// place or above, in any mode.
pub proof fn ceilings_are_shared(
  arranged: [Task],
  tasks: [Task],
  modes: [Mode],
  priorities: [Name],
  rank: Size,
) {
  require is_table(modes, priorities), belong_to(tasks, modes)
  require is_arranged(arranged, tasks, modes, priorities), rank < arranged.size
  claim every task in arranged {
    every hold in task.holds {
      is_contested(hold, arranged[..rank + 1]) == any place in 0..arranged[rank].place + 1 {
        is_user(modes, priorities[place], hold.resource)
      }
    }
  }

  holders_are_users(arranged, tasks, modes, priorities)
}

// One name can be the ceiling of thousands of resources, so they share it.
pub data Ceiling is Json { resource: Name, task: Frozen<Name> }

pub fn Table.into_ceilings(take self) -> List<Ceiling> {
  names = @priorities.map(name => Frozen.of(name))
  var ceilings = List<Ceiling>()
  ceilings.reserve(@ceilings.size)
  for resource, place in take @ceilings { ceilings.push(Ceiling { resource, task: names[place] }) }
  ceilings.sort_by(ceiling => ceiling.resource[..])
  ceilings
}

fn place_of(task: Task, priorities: [Name]) -> Place {
  require priorities.size <= max_tasks, priorities.has(task.name)
  claim priorities.find(task.name) == Int(result)

  Place(priorities.find(task.name) else panic("a table names every task"))
}
