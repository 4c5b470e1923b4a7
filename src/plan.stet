// Finds the largest margin at which some table passes in every mode, by bisection. It goes a step
// at a time, so that a search that runs out of time still has a table to give.
part proofs/plan

import ./check { no_overload_passes, passes }
import ./limit { Limit, find_limit, is_limit }
import ./load { Load, common_span, overloads, work_due }
import ./margin { can_increase_all, with_margin }
import ./model { Margin, Mode, Modes, Name, Task, max_margin, max_tasks }
import ./placement {
  as_checked, find_table, has_conflict, is_accepted, is_conflict, is_ruled_out,
  more_margin_is_heavier, passes_everywhere, runs_out_of_effort,
}
import ./proofs/heavier { heavier_has_more_work, is_heavier }
import ./table { Table, task_names, times_of }

// The best table so far. No table was found for the margin `too_much`.
pub type Plan {
  pub readonly modes: Frozen<Modes>,
  pub readonly priorities: List<Name>,
  pub readonly margin: Margin,
  pub readonly too_much: Int = max_margin + 1,
  was_undecided: Bool = false,  // at that margin
}
  claim passes_everywhere(@modes, @priorities, @margin)
  claim @margin < @too_much <= max_margin + 1 and task_names(@modes).size <= max_tasks
  claim if @was_undecided {
    @too_much <= max_margin
      and can_increase_all(@modes, @too_much)
      and runs_out_of_effort(@modes, @too_much)
  } else {
    is_ruled_out(@modes, @too_much)
  }

pub type Start =
  | found(Plan)
  | overloaded(List<Name>)  // These are modes.
  | impossible(List<Name>)
  | undecided(List<Name>)

// Searches with no margin.
pub fn start(modes: Frozen<Modes>) -> Start {
  require task_names(modes).size <= max_tasks
  claim terminates
  claim if result is :found(plan) { plan.modes == modes }
  claim (result is :overloaded(_)) == any mode in modes { overloads(mode.tasks) }
  claim if result is :overloaded(names) {
    names == modes.filter(mode => overloads(mode.tasks)).map(mode => mode.name)
  }

  claim if result is :impossible(conflict) { is_conflict(modes, conflict, 0) }
  claim if result is :impossible(_) | :overloaded(_) { is_ruled_out(modes, 0) }
  claim if result is :undecided(_) { runs_out_of_effort(modes, 0) }

  proof no_margin_changes_nothing(modes)
  overloaded = overloaded_modes(modes, 0)
  if not overloaded.is_empty() { return :overloaded(overloaded) }
  match find_table(modes, 0) {
    :found(priorities) => :found(Plan { modes, priorities, margin: 0 })
    :impossible(conflict) => :impossible(conflict)
    :undecided(conflict) => :undecided(conflict)
  }
}

pub fn Plan.is_final(self) -> Bool { @margin + 1 == @too_much }

// Tries the margin in the middle of those that are left.
pub fn Plan.narrowed(self) -> Plan {
  require not @is_final()
  claim terminates
  claim result.modes == @modes and result.margin >= @margin
  claim 2 * (result.too_much - result.margin) <= @too_much - @margin + 1

  margin = (@margin + @too_much) / 2
  proof refusal_stays(@modes, margin)
  if not can_increase_all(@modes, margin) or not overloaded_modes(@modes, margin).is_empty() {
    return Plan { ..self, too_much: margin, was_undecided: false }
  }

  match find_table(@modes, margin) {
    :found(priorities) => Plan { ..self, priorities, margin }
    :impossible(_) => Plan { ..self, too_much: margin, was_undecided: false }
    :undecided(_) => Plan { ..self, too_much: margin, was_undecided: true }
  }
}

// Whether every larger margin is ruled out. Otherwise the limit on effort leaves the next one open.
pub fn Plan.is_exact(self) -> Bool {
  require @is_final()
  claim terminates
  claim if result {
    is_ruled_out(@modes, @margin + 1)
  } else {
    @margin < max_margin and runs_out_of_effort(@modes, @margin + 1)
  }

  not @was_undecided or has_conflict(@modes, @too_much)
}

// The name of the first mode that fails a check with one percent more, and that mode's limit.
// Returns none if that check would pass, or be refused.
pub fn Plan.limited_by(self) -> (Name, Limit)? {
  claim terminates
  claim (result is none)
    == (@margin == max_margin
      or not is_accepted(@modes, @priorities, @margin + 1)
      or passes_everywhere(@modes, @priorities, @margin + 1))
  claim if result is some((name, limit)) {
    any at, mode in @modes {
      mode.name == name
        and is_limit(as_checked(@modes, @priorities, @margin + 1, mode), limit)
        and every earlier in @modes[..at] {
          passes(as_checked(@modes, @priorities, @margin + 1, earlier))
        }
    }
  }

  next = try Margin.of(@margin + 1)
  if not can_increase_all(@modes, next) { return none }
  shared = Table(@modes, @priorities)
  for at, mode in @modes {
    invariant every earlier in @modes[..at] {
      passes(as_checked(@modes, @priorities, next, earlier))
    }

    tasks = shared.arrange(with_margin(mode.tasks, next))
    prove tasks == as_checked(@modes, @priorities, next, mode)
    if find_limit(tasks, 0, tasks.size) is some(limit) { return (mode.name, limit) }
  }

  none
}

fn overloaded_modes(modes: Modes, margin: Margin) -> List<Name> {
  require can_increase_all(modes, margin)
  claim terminates
  claim result
    == modes.filter(mode => overloads(with_margin(mode.tasks, margin))).map(mode => mode.name)
  claim result.is_empty() == every mode in modes { not overloads(with_margin(mode.tasks, margin)) }
  claim result.is_empty() or is_ruled_out(modes, margin)

  var names = List<Name>()
  for at, mode in modes {
    invariant names == modes[..at]
      .filter(each => overloads(with_margin(each.tasks, margin)))
      .map(each => each.name)
    invariant names.is_empty()
      == every each in modes[..at] { not overloads(with_margin(each.tasks, margin)) }
    invariant names.is_empty() or is_ruled_out(modes, margin)

    if Load.of(with_margin(mode.tasks, margin)).is_overloaded() {
      proof overload_rules_out(modes, at, margin)
      names.push(mode.name)
    }
  }

  names
}
