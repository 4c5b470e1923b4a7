// Finds the largest margin at which some table passes in every mode, by bisection. It goes a step
// at a time, so that a search that runs out of time still has a table to give.
import ./check { Verdict, check_task, task_passes }
import ./load { Load }
import ./margin { can_increase_all, with_margin }
import ./model { Margin, Mode, Modes, Name, max_margin }
import ./placement { find_table, has_conflict }
import ./table { Table }

// The best table so far. No table was found for the margin `too_much`.
pub type Plan {
  pub readonly modes: Frozen<Modes>,
  pub readonly priorities: List<Name>,
  pub readonly margin: Margin,
  too_much: Int,
}

pub type Start =
  | found(Plan)
  | overloaded(List<Name>)  // These are modes.
  | impossible(List<Name>)
  | undecided(List<Name>)

// Searches with no margin.
pub fn start(modes: Frozen<Modes>) -> Start {
  overloaded = overloaded_modes(modes, 0)
  if not overloaded.is_empty() { return :overloaded(overloaded) }
  match find_table(modes, 0) {
    :found(priorities) => :found(Plan { modes, priorities, margin: 0, too_much: max_margin + 1 })
    :impossible(conflict) => :impossible(conflict)
    :undecided(conflict) => :undecided(conflict)
  }
}

pub fn Plan.is_final(self) -> Bool { @margin + 1 >= @too_much }

// Tries the margin in the middle of those that are left.
pub fn Plan.narrowed(self) -> Plan {
  require not @is_final()

  margin = (@margin + @too_much) / 2
  if is_within_limits(@modes, margin) and find_table(@modes, margin) is :found(priorities) {
    Plan { ..self, priorities, margin }
  } else {
    Plan { ..self, too_much: margin }
  }
}

// Whether every larger margin is ruled out. Otherwise the limit on effort leaves the next one open.
pub fn Plan.is_exact(self) -> Bool {
  next = Margin.of(@margin + 1) else return true
  not is_within_limits(@modes, next) or has_conflict(@modes, next)
}

// The task that stands in the way of one more percent.
pub data Limit { mode: Name, task: Name, verdict: Verdict }

// Returns none if a check with one percent more would pass, or be refused.
pub fn Plan.find_limit(self) -> Limit? {
  next = try Margin.of(@margin + 1)
  if not can_increase_all(@modes, next) { return none }
  shared = Table(@modes, @priorities)
  for mode in @modes {
    tasks = shared.arrange(with_margin(mode.tasks, next))
    for rank in reverse 0..tasks.size {
      if task_passes(tasks, rank) { continue }
      report = check_task(tasks, rank, Load.of(tasks[..=rank]).is_overloaded())
      return Limit { mode: mode.name, task: report.task, verdict: report.verdict }
    }
  }

  none
}

// Whether a check would accept this margin, and find no mode overloaded.
fn is_within_limits(modes: [Mode], margin: Margin) -> Bool {
  can_increase_all(modes, margin) and overloaded_modes(modes, margin).is_empty()
}

fn overloaded_modes(modes: [Mode], margin: Margin) -> List<Name> {
  require can_increase_all(modes, margin)

  var names = List<Name>()
  for mode in modes {
    if Load.of(with_margin(mode.tasks, margin)).is_overloaded() { names.push(mode.name) }
  }

  names
}
