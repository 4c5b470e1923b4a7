// Finds how far one task's running time can grow before its mode fails the check.
part proofs/growth

import ./blocking { blocking_at }
import ./check { Verdict, check_task, passes, task_passes, test_deadline }
import ./load { Load }
import ./model { Name, Task, Tasks, Ticks, max_tasks }
import ./response { Blocking }

// A task that wouldn't pass after one more tick of growth.
pub data Limit { task: Name, verdict: Verdict }

pub data Room { task: Name, spare_ticks: Size, max_running_time: Ticks, limited_by: Limit }

pub fn grown(tasks: [Task], rank: Size, running_time: Ticks) -> List<Task> {
  require rank < tasks.size, running_time >= tasks[rank].running_time
  claim result == tasks.with_item_at(rank, Task { ..tasks[rank], running_time })

  var changed = copy tasks
  changed[rank] = Task { ..tasks[rank], running_time }
  changed
}

// Tasks that pass the check, and how long each can be blocked, which growth doesn't change.
pub type Baseline { pub readonly tasks: Tasks, blockings: List<Blocking> }
  claim passes(@tasks)
  claim @blockings.size == @tasks.size
  claim every rank in 0..@tasks.size { @blockings[rank] == blocking_at(@tasks, rank) }

pub fn Baseline.of(tasks: Tasks) -> Baseline? {
  claim terminates
  claim (result is not none) == passes(tasks)
  claim if result is some(baseline) { baseline.tasks == tasks }

  blockings = List.filled_by(tasks.size, rank => blocking_at(tasks, rank))
  if lowest_failure(tasks, 0, blockings) is none { Baseline { tasks, blockings } } else { none }
}

pub fn Baseline.find_room(self, rank: Size) -> Room {
  require rank < @tasks.size
  claim terminates
  claim result.task == @tasks[rank].name
  claim result.max_running_time == @tasks[rank].running_time + result.spare_ticks
  claim passes(grown(@tasks, rank, result.max_running_time))
  claim result.max_running_time >= @tasks[rank].period
    or not passes(grown(@tasks, rank, result.max_running_time + 1))

  tasks = @tasks
  task = tasks[rank]

  // Bisects between a running time that passes and one that doesn't.
  var enough = task.running_time, too_much = task.period + 1
  var failing: Size? = none
  var trial = copy tasks
  while enough + 1 < too_much {
    decreases too_much - enough
    invariant trial.size == tasks.size and trial.with_item_at(rank, task) == tasks
    invariant passes(grown(tasks, rank, enough))
    invariant too_much > task.period
      or enough < too_much and not passes(grown(tasks, rank, too_much))

    middle = (enough + too_much) / 2
    trial[rank] = Task { ..task, running_time: middle }
    proof growth_changes_little(tasks, trial, rank)
    if lowest_failure(trial, rank, @blockings) is some(at) {
      too_much = middle
      failing = at
    } else {
      enough = middle
    }
  }

  limited_by = match failing {
    some(at) => limit_at(grown(tasks, rank, too_much), at)
    none => Limit { task: task.name, verdict: :overloaded }  // It already fills its period.
  }

  Room {
    task: task.name,
    spare_ticks: enough - task.running_time,
    max_running_time: enough,
    limited_by,
  }
}

// Returns the least urgent task, from `first` down, that doesn't pass. Low tasks fail most often.
fn lowest_failure(tasks: [Task], first: Size, blockings: [Blocking]) -> Size? {
  require blockings.size == tasks.size <= max_tasks, first <= tasks.size
  proved require every rank in 0..tasks.size { blockings[rank] == blocking_at(tasks, rank) }
  claim terminates
  claim match result {
    some(rank) => rank < tasks.size and not task_passes(tasks, rank)
    none => every rank in first..tasks.size { task_passes(tasks, rank) }
  }

  for rank in reverse first..tasks.size {
    if test_deadline(tasks, rank, blockings[rank]) is not :bounded(_) { return rank }
  }

  none
}

fn limit_at(tasks: [Task], rank: Size) -> Limit {
  report = check_task(tasks, rank, Load.of(tasks[..=rank]).is_overloaded())
  Limit { task: report.task, verdict: report.verdict }
}
