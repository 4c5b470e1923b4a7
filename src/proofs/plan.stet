part of plan

proof fn no_margin_changes_nothing(modes: Modes) {
  claim can_increase_all(modes, 0)
  claim every mode in modes { with_margin(mode.tasks, 0) == mode.tasks }
  claim modes.filter(mode => overloads(with_margin(mode.tasks, 0)))
    == modes.filter(mode => overloads(mode.tasks))
}

// A time that's too long with one margin is too long with more.
proof fn refusal_stays(modes: Modes, least: Margin) {
  claim can_increase_all(modes, least) or is_ruled_out(modes, least)
}

proof fn overload_rules_out(modes: Modes, at: Size, least: Margin) {
  require can_increase_all(modes, least), at < modes.size

  spec light = with_margin(modes[at].tasks, least)

  require overloads(light)

  claim is_ruled_out(modes, least)

  prove every priorities: List<Name>, margin: Margin {
    if margin >= least and is_accepted(modes, priorities, margin) {
      not passes(as_checked(modes, priorities, margin, modes[at]))
    }
  } by {
    more_margin_is_heavier(
      modes[at].tasks,
      light,
      least,
      with_margin(modes[at].tasks, margin),
      margin,
    )
    heavier_fails(
      as_checked(modes, priorities, margin, modes[at]),
      with_margin(modes[at].tasks, margin),
      light,
    )
  }
}

proof fn heavier_fails(arranged: [Task], heavy: [Task], light: [Task]) {
  require overloads(light), is_heavier(heavy, light)
  require is_permutation(arranged.map(task => times_of(task)), heavy.map(task => times_of(task)))
  claim not passes(arranged)

  span = common_span(light)
  heavier_has_more_work(heavy, light, span)
  work_ignores_holds(arranged, span)
  work_ignores_holds(heavy, span)
  if passes(arranged) { no_overload_passes(arranged, span) }
}

proof fn work_ignores_holds(tasks: [Task], span: Int) {
  claim work_due(tasks.map(task => times_of(task)), span) == work_due(tasks, span)
}
