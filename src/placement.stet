// Searches for one table that passes in every mode at one margin, by Audsley's method.
//
// As in a single mode, a task's bounds depend only on which tasks are above and below it. So do the
// ceilings, since a hold from below blocks just if its resource has a user that isn't below. So the
// table is filled from the bottom, and any task that passes there in all its modes can stay there.
import ./margin { can_increase_all, increased }
import ./model { Margin, Mode, Name, Task, Ticks }
import ./response { Blocking, worst_case }
import ./standing

pub type Outcome =
  | found(List<Name>)
  | impossible(List<Name>)  // Whichever of these tasks is the least urgent misses in some mode.
  | undecided(List<Name>)   // None of these could be shown to pass as the least urgent.

// Of the tables that pass, this finds the one with the longest deadlines at the bottom.
pub fn find_table(modes: [Mode], margin: Margin) -> Outcome {
  require can_increase_all(modes, margin)

  place_tasks(modes, margin, :passes)
}

// Whether some tasks are sure to conflict. Unlike `find_table`, this goes on past a task that's
// undecided, since there may be a plain miss above it.
pub fn has_conflict(modes: [Mode], margin: Margin) -> Bool {
  require can_increase_all(modes, margin)

  place_tasks(modes, margin, :may_pass) is :impossible(_)
}

// What a task has to do in each of its modes, to be given a place.
type Standard = passes | may_pass

fn place_tasks(modes: [Mode], margin: Margin, standard: Standard) -> Outcome {
  require can_increase_all(modes, margin)

  var unplaced = by_deadline(modes), placed = List<Name>()
  var unplaced_holds = Map<Name, Int>()
  for name in unplaced { count_holds(edit unplaced_holds, modes, name, 1) }
  while not unplaced.is_empty() {
    top = Set.of(unplaced)
    levels = modes.map(mode => Level.of(mode.tasks, top, unplaced_holds, margin))
    at = unplaced.find_last_where(name => is_admitted(levels, name, standard)) else {
      is_open = unplaced.any(name => is_admitted(levels, name, :may_pass))
      return if is_open { :undecided(unplaced) } else { :impossible(unplaced) }
    }

    lowest = unplaced.remove(at)
    count_holds(edit unplaced_holds, modes, lowest, -1)
    placed.insert(0, lowest)
  }

  :found(placed)
}

// The tasks by their shortest deadline in any mode, and then by name.
fn by_deadline(modes: [Mode]) -> List<Name> {
  var deadlines = Map<Name, Ticks>()
  for mode in modes {
    for task in mode.tasks {
      edit shortest = deadlines.get_or_insert(task.name, task.deadline)
      if task.deadline < shortest { shortest = task.deadline }
    }
  }

  deadlines.keys().sorted_by(name => (deadlines[name], name[..]))
}

// Adds `change` to a resource's count for each hold that the named task has on it, in any mode.
fn count_holds(edit counts: Map<Name, Int>, modes: [Mode], name: Name, change: Int) {
  for mode in modes {
    task = mode.tasks.first_where(task => task.name == name) else continue
    for hold in task.holds { counts.get_or_insert(hold.resource, 0) += change }
  }
}

// One mode's unplaced tasks, and how long the least urgent of them can be blocked. Both include the
// margin. The tasks have no holds, which would only slow down the copies.
type Level { tasks: List<Task>, blocking: Blocking }

fn Level.of(
  tasks: [Task],
  unplaced: Set<Name>,
  unplaced_holds: Map<Name, Int>,
  margin: Margin,
) -> Level {
  var above = List<Task>(), longest: Blocking = 0
  for task in tasks {
    if unplaced.has(task.name) {
      above.push(Task {
        name: task.name,
        period: task.period,
        running_time: increased(task.running_time, margin),
        deadline: task.deadline,
      })

      continue
    }

    for hold in task.holds {
      if hold.ticks > longest and (unplaced_holds.get(hold.resource) else 0) > 0 {
        longest = hold.ticks
      }
    }
  }

  Level { tasks: above, blocking: increased(longest, margin) }
}

// Whether the named task can be the least urgent of the unplaced ones, in each mode that has it.
fn is_admitted(levels: [Level], name: Name, standard: Standard) -> Bool {
  levels.all(level => {
    task = level.tasks.first_where(task => task.name == name) else return true
    higher = level.tasks.filter(other => other.name != name)
    match worst_case(task, higher, level.blocking, task.deadline) {
      :bounded(_) => true
      :gave_up => standard is :may_pass
      :over_limit => false
    }
  })
}
