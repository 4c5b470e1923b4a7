// Searches for a priority order, by Audsley's method.
//
// A task's bound depends on which tasks are above and below it, and not on their order, and moving
// it up never makes it worse. So any task that passes at the lowest free rank can stay there, and
// if none passes there, no order exists.
import ./blocking { blocking_at }
import ./check { passes, task_passes, test_deadline }
import ./load { Load }
import ./model { Name, Task, max_tasks }

pub type Outcome =
  | found(List<Task>)
  | overloaded
  | impossible(List<Name>)  // Whichever of these tasks is the least urgent misses its deadline.
  | undecided(List<Name>)   // None of these could be shown to pass as the least urgent.

// An order that already passes is returned as it is.
pub fn find_order(tasks: [Task]) -> Outcome {
  require tasks.size <= max_tasks
  claim terminates
  claim if result is :found(order) { is_permutation(order, tasks) and passes(order) }

  if Load.of(tasks).is_overloaded() { return :overloaded }
  var order = copy tasks
  for rank in reverse 0..tasks.size {
    match fill_rank(edit order, rank) {
      :filled => {}
      :all_miss => return :impossible(names(order[..=rank]).sorted())
      :gave_up => return :undecided(names(order[..=rank]).sorted())
    }
  }

  for rank in 0..order.size {
    if not task_passes(order, rank) { panic("the search found an order that fails the check") }
  }

  :found(order)
}

type Filling = filled | all_miss | gave_up

// Moves to `rank` the lowest task at or above it that passes there. The others keep their order.
fn fill_rank(edit order: List<Task>, rank: Size) -> Filling {
  require rank < order.size <= max_tasks
  claim terminates
  claim is_permutation(order, old order)

  blocking = blocking_at(order, rank)  // It's the same for every candidate.
  var outcome = Filling.all_miss
  for candidate in reverse 0..rank + 1 {
    order.swap(candidate, rank)
    match test_deadline(order, rank, blocking) {
      :bounded(_) => return :filled
      :over_limit => {}
      :gave_up => outcome = :gave_up
    }
  }

  outcome
}

pub fn names(tasks: [Task]) -> List<Name> { tasks.map(task => task.name) }
