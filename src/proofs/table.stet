part of table

spec fn are_users(ceilings: Map<Name, Place>, modes: [Mode], priorities: [Name]) -> Bool {
  every resource, place in ceilings {
    place < priorities.size and is_user(modes, priorities[place], resource)
  }
}

// Whether each resource that the tasks hold has a ceiling, which is at least as urgent as they are.
spec fn covers_tasks(ceilings: Map<Name, Place>, priorities: [Name], tasks: [Task]) -> Bool {
  every task in tasks {
    every hold in task.holds {
      ceilings.get(hold.resource) is some(ceiling)
        and priorities.find(task.name) is some(place)
        and ceiling <= place
    }
  }
}

proof fn users_are_first(ceilings: Map<Name, Place>, modes: [Mode], priorities: [Name]) {
  require are_users(ceilings, modes, priorities)
  require every mode in modes { covers_tasks(ceilings, priorities, mode.tasks) }
  claim every resource: Name {
    is_ceiling(ceilings.get(resource), resource, modes, priorities)
  }
}

proof fn sorting_arranges(
  sorted: [Task],
  marked: [Task],
  tasks: [Task],
  modes: [Mode],
  priorities: [Name],
) {
  require marked.size == tasks.size, is_permutation(sorted, marked)
  require every at, task in tasks { is_marked(marked[at], task, modes, priorities) }
  require every lower in 0..sorted.size {
    every rank in 0..lower { sorted[rank].place <= sorted[lower].place }
  }

  claim is_arranged(sorted, tasks, modes, priorities)

  prove marked.map(task => times_of(task)) == tasks.map(task => times_of(task))
}

proof fn holders_are_users(arranged: [Task], tasks: [Task], modes: [Mode], priorities: [Name]) {
  require belong_to(tasks, modes), is_arranged(arranged, tasks, modes, priorities)
  claim every task in arranged {
    task.place < priorities.size and priorities[task.place] == task.name
  }

  claim every task in arranged {
    every hold in task.holds {
      is_user(modes, task.name, hold.resource)
        and is_ceiling(hold.ceiling, hold.resource, modes, priorities)
    }
  }
}
