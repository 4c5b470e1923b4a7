// Finds how far one task's running time can grow before its mode fails the check at some margin.
part proofs/growth

import ./blocking { blocking_at }
import ./check {
  check, is_decidable, meets_deadline, no_overload_passes, passes, passes_below, passes_with,
  task_passes,
}
import ./effort { draining_is_in_reach, drains_in, drains_soon, max_effort }
import ./limit { Limit, find_limit, is_limit, lowest_failure }
import ./load { common_span, overloads, overrunning_a_period_overloads }
import ./margin { before_margin, can_increase, increased, with_margin }
import ./model { Margin, Name, Task, Tasks, Ticks, max_tasks, max_ticks }
import ./proofs/heavier { heavier_has_more_work, is_heavier }
import ./response { Blocking, less_delay_responds }

// A shorter running time can take more effort to check, though seldom twice as much. So room is
// only offered as far as half of the check's effort is enough.
const trial_effort = max_effort / 2

// Its times are the caller's own, before any margin.
pub data Room {
  task: Name,
  spare_ticks: Size,
  max_running_time: Ticks,
  limited_by: Limit,
  exact: Bool,  // If it's false, effort is what limits the room, which is only a lower bound.
}

pub fn grown(tasks: [Task], rank: Size, running_time: Ticks) -> List<Task> {
  require rank < tasks.size, running_time >= tasks[rank].running_time
  claim result == tasks.with_item_at(rank, Task { ..tasks[rank], running_time })

  var changed = copy tasks
  changed[rank] = Task { ..tasks[rank], running_time }
  changed
}

// Growth by less than an amount that passes still meets every deadline. The check can then only
// pass or run out of effort, and it passes if the tasks drain soon after the larger growth.
pub proof fn less_growth_is_safe(tasks: [Task], rank: Size, less: Ticks, more: Ticks) {
  require rank < tasks.size <= max_tasks, tasks[rank].running_time <= less <= more
  require passes(grown(tasks, rank, more))
  claim every at in 0..tasks.size { meets_deadline(grown(tasks, rank, less), at) }
  claim check(grown(tasks, rank, less)).verdict is :passes | :undecided
  claim if drains_soon(grown(tasks, rank, more)) { passes(grown(tasks, rank, less)) }

  lighter_is_safe(grown(tasks, rank, less), grown(tasks, rank, more))
}

// Tasks that pass the check, and how long each can be blocked, which growth doesn't change.
pub type Baseline { pub readonly tasks: Frozen<Tasks>, blockings: List<Blocking> }
  claim passes(@tasks)
  claim @blockings.size == @tasks.size
  claim every rank in 0..@tasks.size { @blockings[rank] == blocking_at(@tasks, rank) }

pub fn Baseline.of(tasks: Frozen<Tasks>) -> Baseline? {
  claim terminates
  claim never panics
  claim (result is not none) == passes(tasks)
  claim if result is some(baseline) { baseline.tasks == tasks }

  blockings = List.filled_by(tasks.size, rank => blocking_at(tasks, rank))
  if lowest_failure(tasks, 0, tasks.size, blockings, max_effort) is none {
    Baseline { tasks, blockings }
  } else {
    none
  }
}

// A room ends at the check's own limit. If the tasks pass the check, it ends at one that takes over
// half of the check's effort.
pub spec fn ends_room(tasks: [Task], limit: Limit) -> Bool {
  if not passes(tasks) { return is_limit(tasks, limit) }
  limit.verdict is :undecided and any rank in 0..tasks.size {
    tasks[rank].name == limit.task and not is_decidable(tasks, rank, max_effort / 2)
  }
}

// The tasks already have their margin, and one of them grows to a time that doesn't have it yet.
pub spec fn grown_at(tasks: [Task], rank: Size, own_time: Ticks, margin: Margin) -> List<Task> {
  grown(tasks, rank, increased(own_time, margin))
}

// What's proved of a room is about the request that the caller would send next: growing a task that
// has its margin is the same as growing the task that was sent, and then adding the margin.
pub proof fn growth_commutes_with_margin(sent: Tasks, rank: Size, own_time: Ticks, margin: Margin) {
  require rank < sent.size, sent[rank].running_time <= own_time <= before_margin(max_ticks, margin)
  require every task in sent { can_increase(task, margin) }
  claim before_margin(with_margin(sent, margin)[rank].running_time, margin)
    == sent[rank].running_time
  claim grown_at(with_margin(sent, margin), rank, own_time, margin)
    == with_margin(grown(sent, rank, own_time), margin)
}

// A team that's given any running time up to one that keeps the margin can overrun by the whole
// margin, along with everyone else, and no deadline is missed.
pub proof fn less_growth_keeps_the_margin(
  sent: Tasks,
  rank: Size,
  less: Ticks,
  more: Ticks,
  margin: Margin,
) {
  require rank < sent.size,
    sent[rank].running_time <= less <= more <= before_margin(max_ticks, margin)
  require every task in sent { can_increase(task, margin) }
  require passes(grown_at(with_margin(sent, margin), rank, more, margin))

  spec checked = with_margin(grown(sent, rank, less), margin)
  claim every at in 0..sent.size { meets_deadline(checked, at) }
  claim check(checked).verdict is :passes | :undecided
  claim if drains_soon(with_margin(grown(sent, rank, more), margin)) { passes(checked) }

  growth_commutes_with_margin(sent, rank, less, margin)
  growth_commutes_with_margin(sent, rank, more, margin)
  less_growth_is_safe(
    with_margin(sent, margin),
    rank,
    increased(less, margin),
    increased(more, margin),
  )
}

// The baseline's times already have the margin.
pub fn Baseline.find_room(self, rank: Size, margin: Margin) -> Room {
  require rank < @tasks.size
  require increased(before_margin(@tasks[rank].running_time, margin), margin)
    == @tasks[rank].running_time
  claim terminates
  claim never panics except ["deep recursion"]  // The library of big numbers recurses.
  claim result.task == @tasks[rank].name
  claim result.max_running_time
    == before_margin(@tasks[rank].running_time, margin) + result.spare_ticks
  claim passes(grown_at(@tasks, rank, result.max_running_time, margin))

  spec can_send_more = result.max_running_time < before_margin(max_ticks, margin)
  claim if can_send_more {
    ends_room(grown_at(@tasks, rank, result.max_running_time + 1, margin), result.limited_by)
  } else {
    result.limited_by == Limit { task: @tasks[@tasks.size - 1].name, verdict: :overloaded }
  }

  claim if increased(result.max_running_time, margin) >= @tasks[rank].period {
    result.limited_by == Limit { task: result.task, verdict: :overloaded }
  }

  claim result.exact == (result.limited_by.verdict is not :undecided)
  claim if result.exact and can_send_more {
    not passes(grown_at(@tasks, rank, result.max_running_time + 1, margin))
  }

  Bisection { enough, failed } = @bisect(rank, margin)
  limited_by = match failed {
    some(trial) => @limit_of(trial, rank)

    // One more tick would outgrow the period, which overloads this task and all that are below it.
    none => Limit { task: @tasks[@tasks.size - 1].name, verdict: :overloaded }
  }

  proof filling_the_period_leaves_none_below(grown_at(@tasks, rank, enough, margin), rank)
  prove if failed is none and enough < before_margin(max_ticks, margin) {
    not passes(grown_at(@tasks, rank, enough + 1, margin))
      and is_limit(grown_at(@tasks, rank, enough + 1, margin), limited_by)
  } by {
    outgrowing_the_period_fails(grown_at(@tasks, rank, enough + 1, margin), rank)
  }

  Room {
    task: @tasks[rank].name,
    spare_ticks: enough - before_margin(@tasks[rank].running_time, margin),
    max_running_time: enough,
    limited_by,
    exact: limited_by.verdict is :misses | :overloaded,
  }
}

// A running time that passes, and the trial that failed with one tick more. There's no such trial
// if that tick would outgrow the period.
type Bisection { enough: Ticks, failed: Trial? }

// The tasks after some growth, and the least urgent of them that didn't pass its trial.
type Trial { tasks: List<Task>, failing: Size }

spec fn fails_trial(tasks: [Task], failing: Size) -> Bool {
  failing < tasks.size
    and not passes_with(tasks, failing, trial_effort)
    and passes_below(tasks, failing)
}

// The search is in the caller's own ticks, so that it only tries running times that a check with
// that margin could see.
fn Baseline.bisect(self, rank: Size, margin: Margin) -> Bisection {
  require rank < @tasks.size
  proved require increased(before_margin(@tasks[rank].running_time, margin), margin)
    == @tasks[rank].running_time
  claim terminates
  claim before_margin(@tasks[rank].running_time, margin) <= result.enough
  claim passes(grown_at(@tasks, rank, result.enough, margin))
  claim match result.failed {
    some(trial) => result.enough < before_margin(@tasks[rank].period, margin)
      and trial.tasks == grown_at(@tasks, rank, result.enough + 1, margin)
      and rank <= trial.failing
      and fails_trial(trial.tasks, trial.failing)
    none => result.enough == before_margin(@tasks[rank].period, margin)
  }

  tasks = @tasks
  task = tasks[rank]
  own_time = before_margin(task.running_time, margin)
  longest = before_margin(task.period, margin)
  var enough = own_time, too_much = longest + 1
  var failing: Size? = none
  var trial = copy tasks[..]
  while enough + 1 < too_much {
    decreases too_much - enough
    invariant own_time <= enough <= longest and too_much <= longest + 1
    invariant trial.size == tasks.size and trial.with_item_at(rank, task) == tasks
    invariant passes(grown_at(tasks, rank, enough, margin))  // So the room that's reported passes.
    invariant match failing {
      some(at) => enough < too_much <= longest
        and rank <= at
        and fails_trial(grown_at(tasks, rank, too_much, margin), at)
      none => too_much > longest
    }

    middle = (enough + too_much) / 2
    trial[rank] = Task { ..task, running_time: increased(middle, margin) }
    prove trial == grown_at(tasks, rank, middle, margin)
    proof growth_changes_little(tasks, trial, rank)
    if lowest_failure(trial, rank, trial.size, @blockings, trial_effort) is some(at) {
      too_much = middle
      failing = at
    } else {
      enough = middle
    }
  }

  at = failing else return Bisection { enough, failed: none }
  trial[rank] = Task { ..task, running_time: increased(too_much, margin) }
  Bisection { enough, failed: Trial { tasks: trial, failing: at } }
}

// Asks what the check itself would say of a trial that failed, since the check has more effort.
fn Baseline.limit_of(self, trial: Trial, rank: Size) -> Limit {
  require rank <= trial.failing < trial.tasks.size
  proved require same_holds(@tasks, trial.tasks) and trial.tasks[..rank] == @tasks[..rank]
  proved require fails_trial(trial.tasks, trial.failing)
  claim terminates
  claim ends_room(trial.tasks, result)

  Trial { tasks, failing } = trial
  proof growth_changes_little(@tasks, tasks, rank)
  find_limit(tasks, rank, failing + 1, @blockings)
    else Limit { task: tasks[failing].name, verdict: :undecided }
}
