// Searches for one table that passes in every mode at one margin, by Audsley's method.
//
// As in a single mode, a task's bounds depend only on which tasks are above and below it. So do the
// ceilings, since a hold from below blocks just if its resource has a user that isn't below. So the
// table is filled from the bottom, and any task that passes there in all its modes can stay there.
part proofs/placement

import ./blocking { blocking_at }
import ./check { is_decidable, meets_deadline, passes, task_passes }
import ./effort { is_in_reach, max_effort, only_demand_matters, same_demand }
import ./margin { can_increase, can_increase_all, increased, is_increased, with_margin }
import ./model { Margin, Mode, Modes, Name, Task, Tasks, Ticks, max_tasks }
import ./proofs/heavier { is_heavier }
import ./proofs/standing {
  check_follows_standing, is_blocking, is_too_hard_above, is_used_above, miss_stays, misses_above,
  passes_above, rivals, rivals_ignore_holds,
}
import ./response { Blocking, responds_within, worst_case }
import ./table { Table, belong_to, is_arranged, is_table, is_user, task_names, times_of }

pub type Outcome =
  | found(List<Name>)
  | impossible(List<Name>)  // Whichever of these tasks is the least urgent misses in some mode.
  | undecided(List<Name>)   // None of these could be shown to pass as the least urgent.

// Whether a check would accept this table and this margin.
pub spec fn is_accepted(modes: Modes, priorities: [Name], margin: Margin) -> Bool {
  is_table(modes, priorities) and can_increase_all(modes, margin)
}

// The tasks that such a check judges in one mode.
pub spec fn as_checked(modes: Modes, priorities: [Name], margin: Margin, mode: Mode) -> Tasks {
  Table(modes, priorities).arrange(with_margin(mode.tasks, margin))
}

pub spec fn passes_everywhere(modes: Modes, priorities: [Name], margin: Margin) -> Bool {
  is_accepted(modes, priorities, margin)
    and every mode in modes { passes(as_checked(modes, priorities, margin, mode)) }
}

pub spec fn is_late(tasks: [Task], name: Name) -> Bool {
  any rank in 0..tasks.size { tasks[rank].name == name and not meets_deadline(tasks, rank) }
}

// Whether, in every table and with this margin or more, the least urgent task in `conflict` misses
// its deadline in some mode.
pub spec fn is_conflict(modes: Modes, conflict: [Name], least: Margin) -> Bool {
  every priorities: List<Name>, margin: Margin {
    if margin >= least and is_accepted(modes, priorities, margin) {
      priorities.find_last_where(name => conflict.has(name)) is some(place) and any mode in modes {
        is_late(as_checked(modes, priorities, margin, mode), priorities[place])
      }
    }
  }
}

// Whether no table passes with this margin or more.
pub spec fn is_ruled_out(modes: Modes, least: Int) -> Bool {
  every priorities: List<Name>, margin: Margin {
    margin < least or not passes_everywhere(modes, priorities, margin)
  }
}

// Whether the analysis of some task, under some table, would pass the limit on effort.
pub spec fn runs_out_of_effort(modes: Modes, margin: Margin) -> Bool {
  any priorities: List<Name> {
    is_accepted(modes, priorities, margin)
      and any mode in modes { is_too_hard(as_checked(modes, priorities, margin, mode)) }
  }
}

pub spec fn is_too_hard(tasks: [Task]) -> Bool {
  any rank in 0..tasks.size { not is_decidable(tasks, rank, max_effort) }
}

// Of the tables that pass, this finds the one with the longest deadlines at the bottom.
pub fn find_table(modes: Modes, margin: Margin) -> Outcome {
  require can_increase_all(modes, margin), task_names(modes).size <= max_tasks
  claim terminates
  claim if result is :found(priorities) { passes_everywhere(modes, priorities, margin) }
  claim if result is :impossible(conflict) {
    is_conflict(modes, conflict, margin) and is_ruled_out(modes, margin)
  }

  claim if result is :undecided(_) { runs_out_of_effort(modes, margin) }

  place_tasks(modes, margin, :passes)
}

// Whether some tasks are sure to conflict. Unlike `find_table`, this goes on past a task that's
// undecided, since there may be a plain miss above it.
pub fn has_conflict(modes: Modes, margin: Margin) -> Bool {
  require can_increase_all(modes, margin), task_names(modes).size <= max_tasks
  claim terminates
  claim if result { is_ruled_out(modes, margin) }

  place_tasks(modes, margin, :may_pass) is :impossible(_)
}

// What a task has to do in each of its modes, to be given a place.
type Standard = passes | may_pass

fn place_tasks(modes: Modes, margin: Margin, standard: Standard) -> Outcome {
  require can_increase_all(modes, margin), task_names(modes).size <= max_tasks
  claim terminates
  claim if standard is :passes and result is :found(priorities) {
    passes_everywhere(modes, priorities, margin)
  }

  claim if result is :impossible(conflict) {
    is_conflict(modes, conflict, margin) and is_ruled_out(modes, margin)
  }

  claim if standard is :passes and result is :undecided(_) { runs_out_of_effort(modes, margin) }

  var unplaced = by_deadline(modes), placed = List<Name>()
  var unplaced_holds = Map<Name, Int>()
  for done, name in unplaced {
    invariant counts_holds(unplaced_holds, modes, unplaced[..done])

    count_holds(edit unplaced_holds, modes, name, 1)
  }

  while not unplaced.is_empty() {
    decreases unplaced.size
    invariant is_table(modes, unplaced + placed)  // No task is lost.
    invariant counts_holds(unplaced_holds, modes, unplaced)

    // The tasks that have been placed pass, however those above them are ordered later.
    invariant if standard is :passes { all_pass(modes, margin, placed) }

    proof counts_show_use(unplaced_holds, modes, unplaced, placed)
    below = Set.of(placed)
    levels = modes.map(mode => Level.of(mode.tasks, margin, below, unplaced_holds))
    prove every at, mode in modes { is_level(levels[at], modes, mode, margin, placed) }
    at = unplaced.find_last_where(name => is_admitted(levels, name, standard)) else {
      if unplaced.any(name => is_admitted(levels, name, :may_pass)) {
        prove if standard is :passes { runs_out_of_effort(modes, margin) } by {
          dead_end_is_too_hard(levels, modes, margin, unplaced, placed)
        }

        return :undecided(unplaced)
      }

      proof dead_end_is_conflict(levels, modes, margin, unplaced, placed)
      return :impossible(unplaced)
    }

    proof placing_keeps_table(modes, unplaced, placed, at)
    prove if standard is :passes { all_pass(modes, margin, [unplaced[at]] + placed) } by {
      admitted_task_passes(levels, modes, margin, placed, unplaced[at])
    }

    lowest = unplaced.remove(at)
    count_holds(edit unplaced_holds, modes, lowest, -1)
    placed.insert(0, lowest)
  }

  prove if standard is :passes { passes_everywhere(modes, placed, margin) } by {
    placed_tasks_pass(modes, placed, margin)
  }

  :found(placed)
}

// The tasks by their shortest deadline in any mode, and then by name.
fn by_deadline(modes: Modes) -> List<Name> {
  require task_names(modes).size <= max_tasks
  claim terminates
  claim is_table(modes, result)

  var deadlines = Map<Name, Ticks>()
  for mode in modes {
    for task in mode.tasks {
      edit shortest = deadlines.get_or_insert(task.name, task.deadline)
      if task.deadline < shortest { shortest = task.deadline }
    }
  }

  task_names(modes).keys().sorted_by(name => (deadlines[name], name[..]))
}

// Adds `change` to a resource's count for each hold that the named task has on it, in any mode.
fn count_holds(edit counts: Map<Name, Int>, modes: [Mode], name: Name, change: Int) {
  require change == 1 or change == -1
  claim terminates
  claim every resource: Name {
    count_in(counts, resource)
      == count_in(old counts, resource) + change * holds_on(modes, name, resource)
  }

  for done, mode in modes {
    invariant every resource: Name {
      count_in(counts, resource)
        == count_in(old counts, resource) + change * holds_on(modes[..done], name, resource)
    }

    spec before = counts
    for rank, task in mode.tasks {
      invariant every resource: Name {
        count_in(counts, resource)
          == count_in(before, resource) + change * holds_among(mode.tasks[..rank], name, resource)
      }

      if task.name != name { continue }
      spec earlier = counts
      for at, hold in task.holds {
        invariant every resource: Name {
          count_in(counts, resource)
            == count_in(earlier, resource)
              + change * task.holds[..at].count(each => each.resource == resource)
        }

        counts.get_or_insert(hold.resource, 0) += change
      }
    }
  }
}

// One mode's unplaced tasks, and how long the least urgent of them can be blocked. Both include the
// margin. The tasks have no holds, which would only slow down the copies.
type Level { tasks: Tasks, blocking: Blocking }

fn Level.of(
  tasks: Tasks,
  margin: Margin,
  placed: Set<Name>,
  unplaced_holds: Map<Name, Int>,
) -> Level {
  require every task in tasks { can_increase(task, margin) }
  claim terminates
  claim never panics
  claim result.tasks
    == tasks.filter(task => not placed.has(task.name)).map(task => timing(task, margin))
  claim any longest: Blocking {
    result.blocking == increased(longest, margin)
      and is_longest(longest, tasks, placed, unplaced_holds)
  }

  var above = List<Task>(), longest: Blocking = 0
  for rank, task in tasks {
    invariant is_longest(longest, tasks[..rank], placed, unplaced_holds)

    if not placed.has(task.name) {
      above.push(Task {
        name: task.name,
        period: task.period,
        running_time: increased(task.running_time, margin),
        deadline: task.deadline,
      })

      continue
    }

    for hold in task.holds {
      if hold.ticks > longest and (unplaced_holds.get(hold.resource) else 0) > 0 {
        longest = hold.ticks
      }
    }
  }

  Level { tasks: above, blocking: increased(longest, margin) }
}

// Whether the named task can be the least urgent of the unplaced ones, in each mode that has it.
fn is_admitted(levels: [Level], name: Name, standard: Standard) -> Bool {
  claim terminates
  claim never panics
  claim result == every level in levels { level.admits(name, standard) }

  levels.all(level => level.admits(name, standard))
}

fn Level.admits(self, name: Name, standard: Standard) -> Bool {
  claim terminates
  claim never panics
  spec others = @tasks.filter(other => other.name != name)
  claim match @tasks.first_where(task => task.name == name) {
    some(task) => if is_in_reach(task, others, @blocking, max_effort) {
      result == responds_within(task, others, @blocking, task.deadline)
    } else if result {
      standard is :may_pass
    } else {
      standard is :passes or not responds_within(task, others, @blocking, task.deadline)
    }
    none => result
  }

  task = @tasks.first_where(task => task.name == name) else return true
  higher = @tasks.filter(other => other.name != name)
  match worst_case(task, higher, @blocking, task.deadline) {
    :bounded(_) => true
    :gave_up => standard is :may_pass
    :over_limit(_) => false
  }
}
