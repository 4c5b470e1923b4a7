part of placement

spec fn holds_among(tasks: [Task], name: Name, resource: Name) -> Int {
  claim result >= 0
  claim (result > 0) == any task in tasks {
    task.name == name and any hold in task.holds { hold.resource == resource }
  }

  tasks.sum(task => if task.name == name {
    task.holds.count(hold => hold.resource == resource)
  } else {
    0
  })
}

spec fn holds_on(modes: [Mode], name: Name, resource: Name) -> Int {
  claim result >= 0
  claim (result > 0) == is_user(modes, name, resource)

  modes.sum(mode => holds_among(mode.tasks, name, resource))
}

spec fn count_in(counts: Map<Name, Int>, resource: Name) -> Int { counts.get(resource) else 0 }

spec fn counts_holds(counts: Map<Name, Int>, modes: [Mode], names: [Name]) -> Bool {
  every resource: Name {
    count_in(counts, resource) == names.sum(name => holds_on(modes, name, resource))
  }
}

proof fn counts_show_use(counts: Map<Name, Int>, modes: [Mode], unplaced: [Name], placed: [Name]) {
  require is_table(modes, unplaced + placed), counts_holds(counts, modes, unplaced)
  claim every resource: Name {
    (count_in(counts, resource) > 0) == is_used_above(modes, placed, resource)
  }

  prove every resource: Name {
    (count_in(counts, resource) > 0) == any name in unplaced { holds_on(modes, name, resource) > 0 }
  }
}

proof fn placing_keeps_table(modes: [Mode], unplaced: [Name], placed: [Name], at: Size) {
  require is_table(modes, unplaced + placed), at < unplaced.size
  claim is_table(modes, unplaced.without(at) + ([unplaced[at]] + placed))
  claim not placed.has(unplaced[at])
}

spec fn timing(task: Task, margin: Margin) -> Task {
  if not can_increase(task, margin) { return task }
  Task { ..times_of(task), running_time: increased(task.running_time, margin) }
}

spec fn is_longest(ticks: Int, tasks: [Task], placed: Set<Name>, counts: Map<Name, Int>) -> Bool {
  (every task in tasks {
    every hold in task.holds {
      if placed.has(task.name) and count_in(counts, hold.resource) > 0 { hold.ticks <= ticks }
    }
  })
    and (ticks == 0 or any task in tasks {
      placed.has(task.name)
        and any hold in task.holds { hold.ticks == ticks and count_in(counts, hold.resource) > 0 }
    })
}

spec fn is_level(level: Level, modes: [Mode], mode: Mode, margin: Margin, placed: [Name]) -> Bool {
  level.tasks
      == mode.tasks.filter(task => not placed.has(task.name)).map(task => timing(task, margin))
    and any longest: Blocking {
      level.blocking == increased(longest, margin)
        and is_blocking(longest, modes, mode.tasks, placed)
    }
}

spec fn all_pass(modes: Modes, margin: Margin, placed: [Name]) -> Bool {
  can_increase_all(modes, margin) and every place, name in placed {
    every mode in modes {
      passes_above(modes, with_margin(mode.tasks, margin), placed[place + 1..], name)
    }
  }
}

pub spec fn are_increased(after: [Task], before: [Task], margin: Margin) -> Bool {
  after.size == before.size and every at, task in before { is_increased(after[at], task, margin) }
}

proof fn level_shows_standing(
  level: Level,
  modes: [Mode],
  mode: Mode,
  margin: Margin,
  tasks: [Task],
  placed: [Name],
  name: Name,
) {
  require is_level(level, modes, mode, margin, placed), are_increased(tasks, mode.tasks, margin)
  require not placed.has(name)
  claim if level.admits(name, :passes) { passes_above(modes, tasks, placed, name) }
  claim if not level.admits(name, :may_pass) { misses_above(modes, tasks, placed, name) }
  claim if level.admits(name, :may_pass) and not level.admits(name, :passes) {
    is_too_hard_above(modes, tasks, placed, name)
  }

  others = level.tasks.filter(other => other.name != name)
  level_has_times(mode.tasks, tasks, margin, placed)
  prove level.tasks == tasks.filter(task => not placed.has(task.name)).map(task => times_of(task))
  others_are_rivals(tasks, placed, name)
  prove every longest: Blocking {
    if is_blocking(longest, modes, mode.tasks, placed) {
      is_blocking(increased(longest, margin), modes, tasks, placed)
    }
  } by {
    blocking_is_increased(longest, modes, mode.tasks, tasks, margin, placed)
  }

  prove is_blocking(level.blocking, modes, tasks, placed)
  prove tasks.all_distinct(task => task.name)
  prove every twin in level.tasks {
    any task in tasks { twin == times_of(task) }
  }

  prove every task in tasks {
    responds_within(times_of(task), others, level.blocking, task.deadline)
        == responds_within(task, rivals(tasks, placed, name), level.blocking, task.deadline)
      and is_in_reach(times_of(task), others, level.blocking, max_effort)
        == is_in_reach(task, rivals(tasks, placed, name), level.blocking, max_effort)
  } by {
    only_demand_matters(times_of(task), others, task, rivals(tasks, placed, name), level.blocking)
  }
}

proof fn level_has_times(before: [Task], after: [Task], margin: Margin, placed: [Name]) {
  require are_increased(after, before, margin)
  claim before.filter(task => not placed.has(task.name)).map(task => timing(task, margin))
    == after.filter(task => not placed.has(task.name)).map(task => times_of(task))
  decreases before.size

  if not before.is_empty() {
    last = before.size - 1
    level_has_times(before[..last], after[..last], margin, placed)
    prove timing(before[last], margin) == times_of(after[last])
  }
}

proof fn others_are_rivals(tasks: [Task], placed: [Name], name: Name) {
  spec times = tasks.filter(task => not placed.has(task.name)).map(task => times_of(task))
  claim same_demand(times.filter(other => other.name != name), rivals(tasks, placed, name))

  filters_combine(tasks, placed, name)
  rivals_ignore_holds(tasks, placed, name)
}

proof fn filters_combine(tasks: [Task], placed: [Name], name: Name) {
  spec times = tasks.filter(task => not placed.has(task.name)).map(task => times_of(task))
  claim times.filter(other => other.name != name)
    == rivals(tasks.map(task => times_of(task)), placed, name)

  decreases tasks.size

  if not tasks.is_empty() { filters_combine(tasks[..tasks.size - 1], placed, name) }
}

proof fn blocking_is_increased(
  longest: Blocking,
  modes: [Mode],
  before: [Task],
  after: [Task],
  margin: Margin,
  placed: [Name],
) {
  require are_increased(after, before, margin), is_blocking(longest, modes, before, placed)
  claim is_blocking(increased(longest, margin), modes, after, placed)
}

proof fn admitted_task_passes(
  levels: [Level],
  modes: Modes,
  margin: Margin,
  placed: [Name],
  name: Name,
) {
  require all_pass(modes, margin, placed), not placed.has(name), levels.size == modes.size
  require every at, mode in modes { is_level(levels[at], modes, mode, margin, placed) }
  require every level in levels { level.admits(name, :passes) }
  claim all_pass(modes, margin, [name] + placed)

  prove every at, mode in modes {
    passes_above(modes, with_margin(mode.tasks, margin), placed, name)
  } by {
    level_shows_standing(
      levels[at],
      modes,
      mode,
      margin,
      with_margin(mode.tasks, margin),
      placed,
      name,
    )
  }
}

proof fn increased_tasks_belong(modes: [Mode], at: Size, tasks: [Task], margin: Margin) {
  require at < modes.size, are_increased(tasks, modes[at].tasks, margin)
  claim belong_to(tasks, modes)
}

proof fn placed_tasks_pass(modes: Modes, priorities: [Name], margin: Margin) {
  require is_table(modes, priorities), all_pass(modes, margin, priorities)
  claim passes_everywhere(modes, priorities, margin)

  prove every at, mode in modes { passes(as_checked(modes, priorities, margin, mode)) } by {
    increased_tasks_belong(modes, at, with_margin(mode.tasks, margin), margin)
    mode_passes(
      as_checked(modes, priorities, margin, mode),
      with_margin(mode.tasks, margin),
      modes,
      priorities,
    )
  }
}

proof fn mode_passes(arranged: Tasks, tasks: [Task], modes: [Mode], priorities: [Name]) {
  require is_table(modes, priorities), belong_to(tasks, modes)
  require is_arranged(arranged, tasks, modes, priorities)
  require every place, name in priorities {
    passes_above(modes, tasks, priorities[place + 1..], name)
  }

  claim passes(arranged)

  prove every rank in 0..arranged.size { task_passes(arranged, rank) } by {
    check_follows_standing(arranged, tasks, modes, priorities, rank)
  }
}

proof fn dead_end_is_conflict(
  levels: [Level],
  modes: Modes,
  margin: Margin,
  unplaced: [Name],
  placed: [Name],
) {
  require is_table(modes, unplaced + placed), unplaced.size > 0, can_increase_all(modes, margin)
  require levels.size == modes.size
  require every at, mode in modes { is_level(levels[at], modes, mode, margin, placed) }
  require every name in unplaced {
    any level in levels { not level.admits(name, :may_pass) }
  }

  claim is_conflict(modes, unplaced, margin) and is_ruled_out(modes, margin)

  prove every name in unplaced { not placed.has(name) }
  prove every name in unplaced {
    every at, mode in modes {
      if not levels[at].admits(name, :may_pass) {
        misses_above(modes, with_margin(mode.tasks, margin), placed, name)
      }
    }
  } by {
    level_shows_standing(
      levels[at],
      modes,
      mode,
      margin,
      with_margin(mode.tasks, margin),
      placed,
      name,
    )
  }

  prove every priorities: List<Name>, more: Margin {
    if more >= margin and is_accepted(modes, priorities, more) {
      priorities.find_last_where(name => unplaced.has(name)) is some(place) and any mode in modes {
        is_late(as_checked(modes, priorities, more, mode), priorities[place])
      }
    }
  } by {
    no_table_helps(modes, margin, unplaced, placed, priorities, more)
  }

  conflict_rules_out(modes, unplaced, margin)
}

proof fn conflict_rules_out(modes: Modes, conflict: [Name], least: Margin) {
  require is_conflict(modes, conflict, least)
  claim is_ruled_out(modes, least)
}

// In any table, the last of the unplaced tasks has no more below it than it had at the dead end.
proof fn no_table_helps(
  modes: Modes,
  margin: Margin,
  unplaced: [Name],
  placed: [Name],
  priorities: [Name],
  more: Margin,
) {
  require is_table(modes, unplaced + placed), unplaced.size > 0, can_increase_all(modes, margin)
  require every name in unplaced {
    not placed.has(name) and any mode in modes {
      misses_above(modes, with_margin(mode.tasks, margin), placed, name)
    }
  }

  require more >= margin, is_accepted(modes, priorities, more)
  claim priorities.find_last_where(name => unplaced.has(name)) is some(place)
    and any mode in modes {
      is_late(as_checked(modes, priorities, more, mode), priorities[place])
    }

  prove (unplaced + placed).has(unplaced[0]) and priorities.has(unplaced[0])

  if priorities.find_last_where(name => unplaced.has(name)) is some(place) {
    prove every lower in priorities[place + 1..] { placed.has(lower) } by {
      prove priorities.has(lower) and (unplaced + placed).has(lower)
    }

    prove every at, mode in modes {
      if misses_above(modes, with_margin(mode.tasks, margin), placed, priorities[place]) {
        is_late(as_checked(modes, priorities, more, mode), priorities[place])
      }
    } by {
      increased_tasks_belong(modes, at, with_margin(mode.tasks, more), more)
      more_margin_is_heavier(
        mode.tasks,
        with_margin(mode.tasks, margin),
        margin,
        with_margin(mode.tasks, more),
        more,
      )
      mode_misses(
        as_checked(modes, priorities, more, mode),
        with_margin(mode.tasks, more),
        modes,
        priorities,
        place,
        with_margin(mode.tasks, margin),
        placed,
      )
    }
  }
}

pub proof fn more_margin_is_heavier(
  tasks: [Task],
  light: [Task],
  margin: Margin,
  heavy: [Task],
  more: Margin,
) {
  require are_increased(light, tasks, margin), are_increased(heavy, tasks, more), more >= margin
  claim is_heavier(heavy, light)
}

proof fn mode_misses(
  arranged: Tasks,
  heavy: [Task],
  modes: [Mode],
  priorities: [Name],
  place: Size,
  light: [Task],
  placed: [Name],
) {
  require is_table(modes, priorities), belong_to(heavy, modes), place < priorities.size
  require is_arranged(arranged, heavy, modes, priorities), is_heavier(heavy, light)
  require misses_above(modes, light, placed, priorities[place]), not placed.has(priorities[place])
  require every lower in priorities[place + 1..] { placed.has(lower) }
  claim is_late(arranged, priorities[place])

  name = priorities[place]
  if arranged.find_where(task => task.name == name) is some(rank) {
    check_follows_standing(arranged, heavy, modes, priorities, rank)
    prove arranged[rank].place == place
    miss_stays(
      modes,
      light,
      placed,
      heavy,
      priorities[place + 1..],
      blocking_at(arranged, rank),
      name,
    )
  }
}

proof fn dead_end_is_too_hard(
  levels: [Level],
  modes: Modes,
  margin: Margin,
  unplaced: [Name],
  placed: [Name],
) {
  require is_table(modes, unplaced + placed), can_increase_all(modes, margin)
  require levels.size == modes.size
  require every at, mode in modes { is_level(levels[at], modes, mode, margin, placed) }
  require every name in unplaced {
    any level in levels { not level.admits(name, :passes) }
  }

  require any name in unplaced {
    every level in levels { level.admits(name, :may_pass) }
  }

  claim runs_out_of_effort(modes, margin)

  prove every place, name in unplaced {
    every at, level in levels {
      if level.admits(name, :may_pass) and not level.admits(name, :passes) {
        runs_out_of_effort(modes, margin)
      }
    }
  } by {
    placing_keeps_table(modes, unplaced, placed, place)
    level_shows_standing(
      level,
      modes,
      modes[at],
      margin,
      with_margin(modes[at].tasks, margin),
      placed,
      name,
    )
    priorities = unplaced.without(place) + ([name] + placed)
    prove priorities[unplaced.size..] == placed and priorities[unplaced.size - 1] == name
    table_is_too_hard(modes, at, priorities, unplaced.size - 1, margin)
  }
}

proof fn table_is_too_hard(
  modes: Modes,
  at: Size,
  priorities: List<Name>,
  place: Size,
  margin: Margin,
) {
  require is_accepted(modes, priorities, margin), at < modes.size, place < priorities.size

  spec tasks = with_margin(modes[at].tasks, margin)
  spec arranged = as_checked(modes, priorities, margin, modes[at])

  require is_too_hard_above(modes, tasks, priorities[place + 1..], priorities[place])

  claim runs_out_of_effort(modes, margin)

  increased_tasks_belong(modes, at, tasks, margin)
  prove any task in arranged { task.name == priorities[place] }
  if arranged.find_where(task => task.name == priorities[place]) is some(rank) {
    check_follows_standing(arranged, tasks, modes, priorities, rank)
    prove arranged[rank].place == place
    prove is_too_hard(arranged)
  }
}
