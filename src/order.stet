// Searches for a priority order, by Audsley's method.
//
// A task's bound depends on which tasks are above and below it, and not on their order, and moving
// it up never makes it worse. So any task that passes at the lowest free rank can stay there, and
// if none passes there, no order exists.
part proofs/order

import ./blocking { blocking_at, is_contested, worst_blocker }
import ./check {
  is_decidable, meets_deadline, no_overload_passes, passes, task_passes, test_deadline,
}
import ./effort { draining_is_in_reach, drains_soon, is_in_reach, max_effort, only_demand_matters }
import ./load { Load, common_span, overloads }
import ./model { Name, Task, max_tasks }
import ./response { Span, interference, less_delay_responds, responds_within, work_in }

pub type Outcome =
  | found(List<Task>)
  | overloaded
  | impossible(List<Task>)  // Whichever of these tasks is the least urgent misses its deadline.
  | undecided(List<Task>)   // None of these could be shown to pass as the least urgent.

// Whether the least urgent of the tasks in `conflict` misses its deadline in this order.
pub spec fn last_of_them_misses(order: [Task], conflict: [Task]) -> Bool {
  order.find_last_where(task => conflict.has(task)) is some(rank)
    and not meets_deadline(order, rank)
}

// Whether the task at `candidate` would pass the check if it were moved down to `rank`.
pub spec fn passes_at(tasks: [Task], candidate: Int, rank: Size) -> Bool {
  task = tasks[candidate]
  higher = tasks[..rank + 1].without(candidate)
  blocking = blocking_at(tasks, rank)
  responds_within(task, higher, blocking, task.deadline)
    and is_in_reach(task, higher, blocking, max_effort)
}

// Whether this order begins with the tasks in `conflict`, and none would pass as the last of them.
pub spec fn is_dead_end(order: [Task], conflict: [Task]) -> Bool {
  0 < conflict.size <= order.size
    and is_permutation(conflict, order[..conflict.size])
    and every candidate in 0..conflict.size { not passes_at(order, candidate, conflict.size - 1) }
}

// An order that already passes is returned as it is.
pub fn find_order(tasks: [Task]) -> Outcome {
  require tasks.size <= max_tasks
  claim terminates
  claim never panics except ["deep recursion"]  // The library of big numbers recurses.
  claim if result is :found(order) { is_permutation(order, tasks) and passes(order) }
  claim if passes(tasks) { result is :found(order) and order == tasks }
  claim (result is :overloaded) == overloads(tasks)
  claim if result is :undecided(_) { not drains_soon(tasks) }
  claim if result is :impossible(conflict) | :undecided(conflict) {
    not conflict.is_empty() and every task in conflict { tasks.has(task) }
  }

  claim if result is :undecided(conflict) {
    any order: List<Task> {
      is_permutation(order, tasks) and is_dead_end(order, conflict)
    }
  }

  claim if result is :impossible(conflict) {
    every order: List<Task> {
      if is_permutation(order, tasks) { last_of_them_misses(order, conflict) and not passes(order) }
    }
  }

  prove if passes(tasks) { not overloads(tasks) } by {
    no_overload_passes(tasks, common_span(tasks))
  }

  if Load.of(tasks).is_overloaded() { return :overloaded }
  var order = copy tasks
  for rank in reverse 0..tasks.size {
    invariant is_permutation(order, tasks)  // No task is lost or changed.

    // The tasks that have been placed pass, however those above them are shuffled later.
    invariant every placed in rank..tasks.size { task_passes(order, placed) }

    spec before = order
    proof draining_ignores_order(tasks, order)
    match fill_rank(edit order, rank) {
      :filled => {
        prove every placed in rank + 1..tasks.size { task_passes(order, placed) } by {
          order_above_is_ignored(before, order, rank + 1, placed)
        }
      }
      :all_miss => {
        prove every other: List<Task> {
          if is_permutation(other, tasks) {
            last_of_them_misses(other, order[..rank + 1]) and not passes(other)
          }
        } by {
          no_order_helps(before, rank, order[..rank + 1], other)
        }

        return :impossible(copy order[..=rank])
      }
      :gave_up => return :undecided(copy order[..=rank])
    }
  }

  :found(order)
}

type Filling = filled | all_miss | gave_up

// Moves to `rank` the lowest task at or above it that passes there. The others keep their order.
fn fill_rank(edit order: List<Task>, rank: Size) -> Filling {
  require rank < order.size <= max_tasks
  claim terminates
  claim is_permutation(order, old order) and reorders_top(old order, order, rank + 1)
  claim if result is :filled { task_passes(order, rank) }
  claim if task_passes(old order, rank) { result is :filled and order == old order }
  claim if result is :all_miss {
    every candidate in 0..rank + 1 { misses_at(old order, candidate, rank) }
  }

  claim if result is :gave_up { not drains_soon(old order) }
  claim if result is :gave_up {
    every candidate in 0..rank + 1 { not passes_at(old order, candidate, rank) }
  }

  blocking = blocking_at(order, rank)  // It's the same for every candidate.
  var outcome = Filling.all_miss
  for candidate in reverse 0..rank + 1 {
    invariant is_permutation(order, old order) and reorders_top(old order, order, rank + 1)
    invariant if candidate > rank { order == old order } else { not task_passes(old order, rank) }
    invariant order[..min(candidate, rank)] == (old order)[..min(candidate, rank)]
    invariant every tried in candidate..rank + 1 { not passes_at(old order, tried, rank) }
    invariant if outcome is :all_miss {
      every tried in candidate..rank + 1 { misses_at(old order, tried, rank) }
    } else {
      outcome is :gave_up and not drains_soon(old order)
    }

    order.swap(candidate, rank)
    prove order[rank] == (old order)[candidate]
    proof blocking_ignores_order(old order, order, rank + 1, rank)
    match test_deadline(order, rank, blocking) {
      :bounded(_) => return :filled
      :over_limit(_) => {
        proof trial_misses(old order, order, candidate, rank)
      }
      :gave_up => {
        proof trial_gives_up(old order, order, candidate, rank)
        proof draining_ignores_order(old order, order)
        prove if drains_soon(order) { is_decidable(order, rank, max_effort) } by {
          draining_is_in_reach(order, rank)
        }

        outcome = :gave_up
      }
    }
  }

  outcome
}

pub fn names(tasks: [Task]) -> List<Name> { tasks.map(task => task.name) }
