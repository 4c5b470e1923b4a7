// One priority table for every mode, which also fixes each resource's ceiling.
import json { Json }
import ./model { Hold, Mode, Name, Place, Task, Tasks, max_tasks }

// Why a list of names isn't a table for some modes.
pub type Flaw = repeated | unknown | past_the_limit | left_out

pub data Fault { task: Name, flaw: Flaw }

// The names of the tasks in any of the modes, each once.
pub fn task_names(modes: [Mode]) -> Set<Name> {
  var names = Set<Name>()
  for mode in modes {
    for task in mode.tasks { names.add(task.name) }
  }

  names
}

pub fn find_fault(modes: [Mode], priorities: [Name]) -> Fault? {
  wanted = task_names(modes)
  for place, name in priorities {
    if priorities[..place].has(name) { return Fault { task: name, flaw: :repeated } }
    if not wanted.has(name) { return Fault { task: name, flaw: :unknown } }
    if place == max_tasks { return Fault { task: name, flaw: :past_the_limit } }
  }

  for name in wanted {
    if not priorities.has(name) { return Fault { task: name, flaw: :left_out } }
  }

  none
}

// Each resource's ceiling is the place of its most urgent user in any mode.
pub type Table { priorities: List<Name>, ceilings: Map<Name, Place> }

pub fn Table.new(modes: [Mode], priorities: [Name]) -> Table {
  var ceilings = Map<Name, Place>()
  for mode in modes {
    for task in mode.tasks {
      place = place_of(task, priorities)
      for hold in task.holds {
        edit ceiling = ceilings.get_or_insert(hold.resource, place)
        if place < ceiling { ceiling = place }
      }
    }
  }

  Table { priorities: copy priorities, ceilings }
}

// Puts one mode's tasks in the table's order, and marks them with their places and ceilings.
pub fn Table.arrange(self, tasks: Tasks) -> Tasks {
  var arranged = tasks.map(task => Task {
    ..task,
    place: place_of(task, @priorities),
    holds: task.holds.map(hold => Hold { ..hold, ceiling: @ceilings.get(hold.resource) }),
  })

  arranged.sort_by(task => task.place)
  arranged
}

// One name can be the ceiling of thousands of resources, so they share it.
pub data Ceiling is Json { resource: Name, task: Frozen<Name> }

pub fn Table.into_ceilings(take self) -> List<Ceiling> {
  names = @priorities.map(name => Frozen.of(name))
  var ceilings = List<Ceiling>()
  ceilings.reserve(@ceilings.size)
  for resource, place in take @ceilings { ceilings.push(Ceiling { resource, task: names[place] }) }
  ceilings.sort_by(ceiling => ceiling.resource[..])
  ceilings
}

fn place_of(task: Task, priorities: [Name]) -> Place {
  Place(priorities.find(task.name) else panic("a table names every task"))
}
