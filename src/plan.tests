import ./helpers { all_orders, check_with, craft, mode, random_modes, task }
import ./model { max_ticks }
import ./table { task_names }

fn passes_check(modes: [Mode], priorities: [Name], margin: Margin) -> Bool {
  check_with(modes, priorities, margin).all(report => report.verdict is :passes)
}

// The search may run out of time after any step, so each step's table has to pass.
fn finish(take plan: Plan) -> Plan {
  loop {
    expect passes_check(plan.modes, plan.priorities, plan.margin)
    if plan.is_final() { return plan }
    plan = plan.narrowed()
  }
}

fn plan_of(modes: Modes) -> Plan {
  :found(first) = start(Frozen.of(modes)) else panic("there's no table")
  finish(first)
}

test "the table with the most margin isn't always in order of deadline" {
  modes = [mode("m", [task("a", 1000, 400, 1100), task("b", 1400, 400, 1540)])]
  plan = plan_of(copy modes)
  expect plan.priorities == ["b", "a"] and plan.margin == 31 and plan.is_exact()
  expect plan.limited_by() == ("m", Limit { task: "a", verdict: :misses })
  expect passes_check(modes, ["a", "b"], 28) and not passes_check(modes, ["a", "b"], 29)
}

test "the limit is in the first mode that fails" {
  expect plan_of(craft()).limited_by() == ("cruise", Limit { task: "gyro", verdict: :misses })
  expect plan_of(craft().reversed()).limited_by()?.0 == "safe"
}

test "a margin that a check would refuse is ruled out, and has no limit" {
  half = task("a", max_ticks, max_ticks / 2)
  (modes, margin): (Modes, Int) = each(
    ([mode("m", [])], 1000),
    ([mode("m", [task("a", 100, 1)])], 1000),
    ([mode("m", [half])], 100),
    ([mode("m", [task("a", max_ticks, max_ticks)])], 0),
    ([mode("misses", [task("b", 1000, 100, 200)]), mode("refused", [half])], 100),
  )

  plan = plan_of(modes)
  expect plan.margin == margin and plan.is_exact() and plan.limited_by() is none
}

test "an overload rules out a margin, however long a miss would take to show" {
  plan = plan_of([mode("m", [task("a", 1_009_999, 1_000_000, max_ticks)])])
  expect plan.margin == 0 and plan.is_exact()
  expect plan.limited_by() == ("m", Limit { task: "a", verdict: :overloaded })
}

// With one percent more, the load is exactly 100%, and neither order can be decided.
fn nearly_too_close() -> Mode {
  mode("close", [
    task("a", 2_020_000_202, 1_000_000_100, max_ticks),
    task("b", 2_020_000_000, 1_000_000_000, max_ticks),
  ])
}

test "a margin that's limited by effort isn't exact" {
  plan = plan_of([nearly_too_close()])
  expect plan.margin == 0 and not plan.is_exact()
  expect plan.limited_by() == ("close", Limit { task: "b", verdict: :undecided })
}

test "it's exact if another task would plainly miss" {
  plan = plan_of([nearly_too_close(), mode("tight", [task("c", 1000, 100, 100)])])
  expect plan.margin == 0 and plan.is_exact()
}

test "no table passes with more margin than a plan, whose limit is the check's" {
  var found = 0, overloaded = 0, impossible = 0
  for seed in 0..500 {
    modes = random_modes(seed)
    tables = all_orders(task_names(modes).keys())
    match start(Frozen.of(modes)) {
      :found(first) => {
        plan = finish(first)
        expect plan.is_exact()
        next = Margin.of(plan.margin + 1) else continue
        expect not tables.any(other => passes_check(modes, other, next))

        reports = check_with(modes, plan.priorities, next)
        at = reports.find_where(report => report.verdict is not :passes) else panic("it passes")
        last = reports[at].tasks.last_where(each => each.verdict is not :passes) else panic("none")
        expect plan.limited_by()
          == (modes[at].name, Limit { task: last.task, verdict: last.verdict })
        found += 1
      }
      :overloaded(names) => {
        expect names
          == modes
            .filter(each => each.tasks.sum(task => 120 / task.period * task.running_time) > 120)
            .map(each => each.name)
        overloaded += 1
      }
      :impossible(_) => {
        for other in tables {
          verdicts = check_with(modes, other, 0).map(report => report.verdict)
          expect verdicts.has(:misses) and not verdicts.has(:overloaded)
        }

        impossible += 1
      }
      :undecided(_) => panic("seed {seed} is small enough to decide")
    }
  }

  expect found >= 200 and overloaded >= 5 and impossible >= 20
}
