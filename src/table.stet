// One priority table for every mode, which also fixes each resource's ceiling.
part proofs/table

import json { Json }
import ./model { Hold, Mode, Name, Place, Task, Tasks, max_holds, max_modes, max_tasks }

// Why a list of names isn't a table for some modes.
pub type Flaw = repeated | unknown | past_the_limit | left_out

pub data Fault { task: Name, flaw: Flaw }

pub spec fn has_task(modes: [Mode], name: Str) -> Bool {
  any mode in modes {
    any task in mode.tasks { task.name == name }
  }
}

// Whether the list names each task of the modes once, and nothing else.
pub spec fn is_table(modes: [Mode], priorities: [Name]) -> Bool {
  priorities.size <= max_tasks
    and priorities.all_distinct(name => name)
    and every name: Name { priorities.has(name) == has_task(modes, name) }
}

// Whether the named task holds the resource in any mode.
pub spec fn is_user(modes: [Mode], name: Str, resource: Str) -> Bool {
  any mode in modes {
    any task in mode.tasks {
      task.name == name and any hold in task.holds { hold.resource == resource }
    }
  }
}

pub spec fn is_first_user(modes: [Mode], priorities: [Name], place: Int, resource: Str) -> Bool {
  0 <= place < priorities.size
    and is_user(modes, priorities[place], resource)
    and every above in 0..place { not is_user(modes, priorities[above], resource) }
}

// The names of the tasks in any of the modes, each once.
pub fn task_names(modes: [Mode]) -> Set<Name> {
  require modes.size <= max_modes
  claim terminates
  claim never panics
  claim every name: Name { result.has(name) == has_task(modes, name) }

  var names = Set<Name>()
  for done, mode in modes {
    invariant names.size <= done * max_tasks
    invariant every name: Name { names.has(name) == has_task(modes[..done], name) }

    for at, task in mode.tasks {
      invariant names.size <= done * max_tasks + at
      invariant every name: Name {
        names.has(name)
          == (has_task(modes[..done], name) or mode.tasks[..at].any(task => task.name == name))
      }

      names.add(task.name)
    }
  }

  names
}

pub fn find_fault(modes: [Mode], priorities: [Name]) -> Fault? {
  require modes.size <= max_modes
  claim (result is none) == is_table(modes, priorities)

  wanted = task_names(modes)
  for place, name in priorities {
    if priorities[..place].has(name) { return Fault { task: name, flaw: :repeated } }
    if not wanted.has(name) { return Fault { task: name, flaw: :unknown } }
    if place == max_tasks { return Fault { task: name, flaw: :past_the_limit } }
  }

  for name in wanted {
    if not priorities.has(name) { return Fault { task: name, flaw: :left_out } }
  }

  none
}

// Each resource's ceiling is the place of its most urgent user in any mode.
pub type Table { pub readonly priorities: List<Name>, pub readonly ceilings: Map<Name, Place> }
  claim @priorities.size <= max_tasks

pub fn Table.new(modes: [Mode], priorities: [Name]) -> Table {
  require modes.size <= max_modes, priorities.size <= max_tasks
  require modes.all(mode => are_listed(mode.tasks, priorities))
  claim terminates
  claim never panics
  claim result.priorities == priorities
  claim every resource: Name, place: Place {
    (result.ceilings.get(resource) == place) == is_first_user(modes, priorities, place, resource)
  }

  var ceilings = Map<Name, Place>()
  for done, mode in modes {
    invariant ceilings.size <= done * max_tasks * max_holds
    invariant are_users(ceilings, modes, priorities)
    invariant every earlier in modes[..done] { covers_tasks(ceilings, priorities, earlier.tasks) }

    for rank, task in mode.tasks {
      invariant ceilings.size <= (done * max_tasks + rank) * max_holds
      invariant are_users(ceilings, modes, priorities)
      invariant every earlier in modes[..done] { covers_tasks(ceilings, priorities, earlier.tasks) }
      invariant covers_tasks(ceilings, priorities, mode.tasks[..rank])

      place = place_of(task, priorities)
      for at, hold in task.holds {
        invariant ceilings.size <= (done * max_tasks + rank) * max_holds + at
        invariant are_users(ceilings, modes, priorities)
        invariant every earlier in modes[..done] {
          covers_tasks(ceilings, priorities, earlier.tasks)
        }

        invariant covers_tasks(ceilings, priorities, mode.tasks[..rank])
        invariant every seen in task.holds[..at] {
          ceilings.get(seen.resource) is some(ceiling) and ceiling <= place
        }

        edit ceiling = ceilings.get_or_insert(hold.resource, place)
        if place < ceiling { ceiling = place }
      }
    }
  }

  proof users_are_first(ceilings, modes, priorities)
  Table { priorities: copy priorities, ceilings }
}

// Puts one mode's tasks in the table's order.
pub fn Table.arrange(self, tasks: Tasks) -> Tasks {
  require are_listed(tasks, @priorities)
  claim terminates
  claim never panics
  claim is_permutation(result, @marked(tasks))
  claim every lower in 0..result.size {
    every rank in 0..lower { result[rank].place <= result[lower].place }
  }

  var arranged = @marked(tasks)
  arranged.sort_by(task => task.place)
  arranged
}

pub spec fn Table.is_marked(self, after: Task, before: Task) -> Bool {
  after.name == before.name
    and after.period == before.period
    and after.deadline == before.deadline
    and after.running_time == before.running_time
    and @priorities.find(before.name) == Int(after.place)
    and after.holds.size == before.holds.size
    and every at, hold in before.holds {
      after.holds[at] == Hold { ..hold, ceiling: @ceilings.get(hold.resource) }
    }
}

// Gives the tasks their places, and their holds their ceilings.
pub fn Table.marked(self, tasks: Tasks) -> Tasks {
  require are_listed(tasks, @priorities)
  claim terminates
  claim never panics
  claim result.size == tasks.size
  claim every at, task in tasks { @is_marked(result[at], task) }

  tasks.map(task => Task {
    ..task,
    place: place_of(task, @priorities),
    holds: task.holds.map(hold => Hold { ..hold, ceiling: @ceilings.get(hold.resource) }),
  })
}

pub fn are_listed(tasks: [Task], priorities: [Name]) -> Bool {
  tasks.all(task => priorities.has(task.name))
}

// One name can be the ceiling of thousands of resources, so they share it.
pub data Ceiling is Json { resource: Name, task: Frozen<Name> }

pub fn Table.into_ceilings(take self) -> List<Ceiling> {
  names = @priorities.map(name => Frozen.of(name))
  var ceilings = List<Ceiling>()
  ceilings.reserve(@ceilings.size)
  for resource, place in take @ceilings { ceilings.push(Ceiling { resource, task: names[place] }) }
  ceilings.sort_by(ceiling => ceiling.resource[..])
  ceilings
}

fn place_of(task: Task, priorities: [Name]) -> Place {
  require priorities.size <= max_tasks, priorities.has(task.name)
  claim priorities.find(task.name) == Int(result)

  Place(priorities.find(task.name) else panic("a table names every task"))
}
