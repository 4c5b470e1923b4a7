// How a task fares under a table, which depends only on which tasks are below it. Nothing here is
// built. These are the terms and the lemmas that the search for a table is proved by.
import ../blocking { blocking_at, is_contested }
import ../check { is_decidable, meets_deadline, task_passes }
import ../effort { is_in_reach, max_effort, only_demand_matters, same_demand }
import ../model { Mode, Name, Task, max_tasks }
import ../response { Blocking, Span, interference, less_delay_responds, responds_within, work_in }
import ../table { belong_to, ceilings_are_shared, is_arranged, is_table, is_user, times_of }
import ./heavier { is_heavier }

// The tasks of one mode that preempt the named one, if it's just above those in `below`.
pub spec fn rivals(tasks: [Task], below: [Name], name: Name) -> [Task] {
  tasks.filter(task => not below.has(task.name) and task.name != name)
}

pub spec fn is_used_above(modes: [Mode], below: [Name], resource: Name) -> Bool {
  any name: Name { not below.has(name) and is_user(modes, name, resource) }
}

// Whether this is the longest hold, by one mode's tasks in `below`, that blocks the tasks above.
pub spec fn is_blocking(ticks: Int, modes: [Mode], tasks: [Task], below: [Name]) -> Bool {
  covers_holds(ticks, modes, tasks, below)
    and (ticks == 0 or any task in tasks {
      below.has(task.name) and any hold in task.holds {
        hold.ticks == ticks and is_used_above(modes, below, hold.resource)
      }
    })
}

pub spec fn covers_holds(ticks: Int, modes: [Mode], tasks: [Task], below: [Name]) -> Bool {
  every task in tasks {
    every hold in task.holds {
      if below.has(task.name) and is_used_above(modes, below, hold.resource) { hold.ticks <= ticks }
    }
  }
}

// Whether the named task passes in one mode, just above those in `below`, if it's there at all.
pub spec fn passes_above(modes: [Mode], tasks: [Task], below: [Name], name: Name) -> Bool {
  every task in tasks {
    task.name != name or any blocking: Blocking {
      is_blocking(blocking, modes, tasks, below)
        and responds_within(task, rivals(tasks, below, name), blocking, task.deadline)
        and is_in_reach(task, rivals(tasks, below, name), blocking, max_effort)
    }
  }
}

pub spec fn misses_above(modes: [Mode], tasks: [Task], below: [Name], name: Name) -> Bool {
  any task in tasks {
    task.name == name and any blocking: Blocking {
      is_blocking(blocking, modes, tasks, below)
        and not responds_within(task, rivals(tasks, below, name), blocking, task.deadline)
    }
  }
}

pub spec fn is_too_hard_above(modes: [Mode], tasks: [Task], below: [Name], name: Name) -> Bool {
  any task in tasks {
    task.name == name and any blocking: Blocking {
      is_blocking(blocking, modes, tasks, below)
        and not is_in_reach(task, rivals(tasks, below, name), blocking, max_effort)
    }
  }
}

// The check of a mode under a table agrees with those terms.
pub proof fn check_follows_standing(
  arranged: [Task],
  tasks: [Task],
  modes: [Mode],
  priorities: [Name],
  rank: Size,
) {
  require is_table(modes, priorities), belong_to(tasks, modes)
  require is_arranged(arranged, tasks, modes, priorities), rank < arranged.size <= max_tasks
  claim arranged[rank].place < priorities.size
    and priorities[arranged[rank].place] == arranged[rank].name

  spec below = priorities[arranged[rank].place + 1..]
  claim is_blocking(blocking_at(arranged, rank), modes, tasks, below)
  claim if passes_above(modes, tasks, below, arranged[rank].name) { task_passes(arranged, rank) }
  claim if misses_above(modes, tasks, below, arranged[rank].name) {
    not meets_deadline(arranged, rank)
  }

  claim if is_too_hard_above(modes, tasks, below, arranged[rank].name) {
    not is_decidable(arranged, rank, max_effort)
  }

  name = arranged[rank].name
  lower_ranks_are_below(arranged, tasks, modes, priorities, rank)
  higher_ranks_are_rivals(arranged, tasks, below, rank)
  blocking_is_from_below(arranged, tasks, modes, priorities, rank)
  prove every blocking: Blocking {
    if is_blocking(blocking, modes, tasks, below) { blocking == blocking_at(arranged, rank) }
  }

  prove every task in tasks {
    if task.name == name {
      responds_within(task, rivals(tasks, below, name), blocking_at(arranged, rank), task.deadline)
          == meets_deadline(arranged, rank)
        and is_in_reach(task, rivals(tasks, below, name), blocking_at(arranged, rank), max_effort)
          == is_in_reach(arranged[rank], arranged[..rank], blocking_at(arranged, rank), max_effort)
    }
  } by {
    only_demand_matters(
      arranged[rank],
      arranged[..rank],
      task,
      rivals(tasks, below, name),
      blocking_at(arranged, rank),
    )
  }
}

proof fn lower_ranks_are_below(
  arranged: [Task],
  tasks: [Task],
  modes: [Mode],
  priorities: [Name],
  rank: Size,
) {
  require is_table(modes, priorities), belong_to(tasks, modes)
  require is_arranged(arranged, tasks, modes, priorities), rank < arranged.size
  claim every task in arranged {
    task.place < priorities.size and priorities[task.place] == task.name
  }

  claim arranged.all_distinct(task => task.name)
  claim every at, task in arranged {
    priorities[arranged[rank].place + 1..].has(task.name) == (at > rank)
  }

  permutation_distinct(
    arranged.map(task => times_of(task)),
    tasks.map(task => times_of(task)),
    task => task.name,
  )
}

proof fn higher_ranks_are_rivals(arranged: [Task], tasks: [Task], below: [Name], rank: Size) {
  require is_permutation(arranged.map(task => times_of(task)), tasks.map(task => times_of(task)))
  require rank < arranged.size, arranged.all_distinct(task => task.name)
  require every at, task in arranged { below.has(task.name) == (at > rank) }
  claim same_demand(arranged[..rank], rivals(tasks, below, arranged[rank].name))

  name = arranged[rank].name
  filter_all(arranged[..rank], task => not below.has(task.name) and task.name != name)

  // In the table's order, a task's rivals are just the tasks before it.
  prove rivals(arranged, below, name) == arranged[..rank]
  rivals_follow_times(arranged, tasks, below, name)
}

proof fn rivals_follow_times(these: [Task], those: [Task], below: [Name], name: Name) {
  require is_permutation(these.map(task => times_of(task)), those.map(task => times_of(task)))
  claim same_demand(rivals(these, below, name), rivals(those, below, name))

  rivals_ignore_holds(these, below, name)
  rivals_ignore_holds(those, below, name)
  permutation_filter(
    these.map(task => times_of(task)),
    those.map(task => times_of(task)),
    task => not below.has(task.name) and task.name != name,
  )
}

pub proof fn rivals_ignore_holds(tasks: [Task], below: [Name], name: Name) {
  claim same_demand(
    rivals(tasks, below, name),
    rivals(tasks.map(task => times_of(task)), below, name),
  )
}

proof fn blocking_is_from_below(
  arranged: [Task],
  tasks: [Task],
  modes: [Mode],
  priorities: [Name],
  rank: Size,
) {
  require is_table(modes, priorities), belong_to(tasks, modes)
  require is_arranged(arranged, tasks, modes, priorities), rank < arranged.size <= max_tasks
  require arranged[rank].place < priorities.size

  spec below = priorities[arranged[rank].place + 1..]
  claim is_blocking(blocking_at(arranged, rank), modes, tasks, below)

  lower_ranks_are_below(arranged, tasks, modes, priorities, rank)
  ceilings_are_shared(arranged, tasks, modes, priorities, rank)
  prove every task in arranged {
    every hold in task.holds {
      is_contested(hold, arranged[..rank + 1]) == is_used_above(modes, below, hold.resource)
    }
  } by {
    users_above(modes, priorities, arranged[rank].place, hold.resource)
  }

  blocking_ignores_marks(blocking_at(arranged, rank), arranged, tasks, modes, priorities, below)
}

proof fn users_above(modes: [Mode], priorities: [Name], place: Size, resource: Name) {
  require is_table(modes, priorities), place < priorities.size
  claim is_used_above(modes, priorities[place + 1..], resource)
    == any above in 0..place + 1 { is_user(modes, priorities[above], resource) }
}

proof fn blocking_ignores_marks(
  ticks: Int,
  arranged: [Task],
  tasks: [Task],
  modes: [Mode],
  priorities: [Name],
  below: [Name],
) {
  require is_arranged(arranged, tasks, modes, priorities),
    is_blocking(ticks, modes, arranged, below)
  claim is_blocking(ticks, modes, tasks, below)
}

// A task that misses still does if the times grow, or if some tasks move from below it to above it.
pub proof fn miss_stays(
  modes: [Mode],
  light: [Task],
  below: [Name],
  heavy: [Task],
  fewer: [Name],
  longer: Blocking,
  name: Name,
) {
  require misses_above(modes, light, below, name), not below.has(name)
  require is_heavier(heavy, light), is_blocking(longer, modes, heavy, fewer)
  require every lower in fewer { below.has(lower) }
  claim misses_above(modes, heavy, fewer, name)

  prove every at in 0..light.size, blocking: Blocking {
    if is_blocking(blocking, modes, light, below)
        and responds_within(heavy[at], rivals(heavy, fewer, name), longer, light[at].deadline) {
      responds_within(light[at], rivals(light, below, name), blocking, light[at].deadline)
    }
  } by {
    prove every window: Span {
      if window.ticks > 0 {
        blocking + interference(rivals(light, below, name), window.ticks)
          <= longer + interference(rivals(heavy, fewer, name), window.ticks)
      }
    } by {
      delay_only_grows(modes, light, below, blocking, heavy, fewer, longer, name, window.ticks)
    }

    less_delay_responds(
      heavy[at],
      rivals(heavy, fewer, name),
      longer,
      light[at],
      rivals(light, below, name),
      blocking,
      light[at].deadline,
    )
  }
}

// The hold that blocked the task either still blocks it, or its task now preempts it.
proof fn delay_only_grows(
  modes: [Mode],
  light: [Task],
  below: [Name],
  blocking: Blocking,
  heavy: [Task],
  fewer: [Name],
  longer: Blocking,
  name: Name,
  window: Int,
) {
  require is_blocking(blocking, modes, light, below), not below.has(name), window > 0
  require is_heavier(heavy, light), is_blocking(longer, modes, heavy, fewer)
  require every lower in fewer { below.has(lower) }
  claim blocking + interference(rivals(light, below, name), window)
    <= longer + interference(rivals(heavy, fewer, name), window)

  work_only_grows(light, below, heavy, fewer, name, window)
  prove every at, task in light {
    every k, hold in task.holds {
      if below.has(task.name) and is_used_above(modes, below, hold.resource) {
        hold.ticks + interference(rivals(light, below, name), window)
          <= longer + interference(rivals(heavy, fewer, name), window)
      }
    }
  } by {
    if fewer.has(task.name) {
      prove is_used_above(modes, fewer, heavy[at].holds[k].resource)
    } else {
      prove hold.ticks <= task.running_time  // So a preemption costs at least as much as the hold.
    }
  }
}

proof fn work_only_grows(
  light: [Task],
  below: [Name],
  heavy: [Task],
  fewer: [Name],
  name: Name,
  window: Int,
) {
  require is_heavier(heavy, light), window > 0, not below.has(name)
  require every lower in fewer { below.has(lower) }

  spec before = interference(rivals(light, below, name), window)
  spec after = interference(rivals(heavy, fewer, name), window)
  claim before <= after
  claim every task in light {
    if below.has(task.name) and not fewer.has(task.name) { before + task.running_time <= after }
  }

  decreases light.size

  if not light.is_empty() {
    last = light.size - 1
    work_only_grows(light[..last], below, heavy[..last], fewer, name, window)
    prove 0
      < light[last].running_time
      <= work_in(light[last], window)
      <= work_in(heavy[last], window)
    last_rival(heavy, fewer, name, window)
  }
}

proof fn last_rival(tasks: [Task], below: [Name], name: Name, window: Int) {
  require tasks.size > 0

  spec last = tasks[tasks.size - 1]
  claim interference(rivals(tasks, below, name), window)
    == interference(rivals(tasks[..tasks.size - 1], below, name), window)
      + if below.has(last.name) or last.name == name { 0 } else { work_in(last, window) }
}
