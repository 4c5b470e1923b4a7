part of table

spec fn are_users(ceilings: Map<Name, Place>, modes: [Mode], priorities: [Name]) -> Bool {
  every resource, place in ceilings {
    place < priorities.size and is_user(modes, priorities[place], resource)
  }
}

// Whether each resource that the tasks hold has a ceiling, which is at least as urgent as they are.
spec fn covers_tasks(ceilings: Map<Name, Place>, priorities: [Name], tasks: [Task]) -> Bool {
  every task in tasks {
    every hold in task.holds {
      ceilings.get(hold.resource) is some(ceiling)
        and priorities.find(task.name) is some(place)
        and ceiling <= place
    }
  }
}

proof fn users_are_first(ceilings: Map<Name, Place>, modes: [Mode], priorities: [Name]) {
  require are_users(ceilings, modes, priorities)
  require every mode in modes { covers_tasks(ceilings, priorities, mode.tasks) }
  claim every resource: Name, place: Place {
    (ceilings.get(resource) == place) == is_first_user(modes, priorities, place, resource)
  }

  prove every resource: Name {
    every place in 0..priorities.size {
      if is_user(modes, priorities[place], resource) {
        ceilings.get(resource) is some(ceiling) and ceiling <= place
      }
    }
  }
}
