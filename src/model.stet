// What an engineer submits, and what the analysis assumes about it.
import json { Json }

pub const assumptions: List<Text> = [
  "One processor runs the most urgent task that is ready, and switches at once.",
  "Priorities are fixed and distinct. A mode lists its tasks from the most urgent to the least.",
  "A task's jobs are released at least a period apart, at any offset, and run in that order.",
  "A job is ready when it is released, never suspends itself, and needs at most its running time.",
  "A running time includes the time spent holding resources, and overhead such as task switches.",
  "A deadline counts from the job's release, and may be shorter or longer than the period.",
  "Resources use the immediate priority ceiling protocol, and holds that overlap are nested.",
  "A hold is the longest that a task keeps a resource at a time, including holds nested in it.",
  "Each mode is judged alone. Changes from one mode to another are not analyzed.",
  "A resource's ceiling is the priority of its most urgent user in that mode and that order.",
  "A priority table changes that: it ranks every mode's tasks, however the mode lists them.",
  "With a table, a resource's ceiling is the priority of its most urgent user in any mode.",
  "That ceiling is kept even in a mode where that task is absent or doesn't hold the resource.",
  "Only a mode's own tasks preempt or block, with or without a table.",
  "A margin increases every running time and hold by that percentage, rounded up to a whole tick.",
]

// These limits are the server's. A day of nanoseconds is 8.64e13 ticks.
pub const max_ticks = 1_000_000_000_000_000
pub const max_tasks = 256
pub const max_modes = 32
pub const max_holds = 32
const max_name_size = 64
pub const max_margin = 1000

pub type Ticks = Int where 1 <= it <= max_ticks
pub type Name = Text where 1 <= it.size <= max_name_size
pub type Margin = Int where 0 <= it <= max_margin  // in percent

// A position in a priority table, where 0 is the most urgent. It's a byte, since every hold has
// one.
pub type Place = u8

// The longest that a task keeps a shared resource at a time.
pub data Hold {
  resource: Name,
  ticks: Ticks,
  ceiling: Place? = none,  // the one that a table has fixed for the resource
}

pub type Holds = List<Hold> where it.size <= max_holds

pub data Task {
  name: Name,
  period: Ticks,
  running_time: Ticks,
  deadline: Ticks,
  holds: Holds = [],
  place: Place = 0,  // in a table, to compare with the ceilings that it has fixed
}
  where every hold in holds { hold.ticks <= running_time },
    "has a hold that is longer than its running time"

// A task's rank in the list is its priority, and the first is the most urgent.
pub type Tasks = List<Task> where it.size <= max_tasks

// The tasks can take megabytes, so a search shares them and doesn't copy them.
pub data Mode { name: Name, tasks: Frozen<Tasks> }
  where Set.of(tasks.map(task => task.name)).size == tasks.size, "has two tasks with the same name"

pub type Modes = List<Mode> where 1 <= it.size <= max_modes

pub fn have_different_names(modes: [Mode]) -> Bool {
  Set.of(modes.map(mode => mode.name)).size == modes.size
}

pub data System { modes: Modes }
  where have_different_names(modes), "has two modes with the same name"

// A caller can't send places or ceilings. They come from a table.
pub Task is Json { skip place }
pub Hold is Json { skip ceiling }
