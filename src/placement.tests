import ./helpers {
  all_orders, check_with, craft, holding, mode, random_modes, task, too_close_to_call,
}
import ./model { max_ticks }
import ./table { task_names }

test "a hold from below blocks if its resource has an unplaced user in any mode" {
  expect find_table(craft(), 42) == :found(["gyro", "valve", "camera"])
  expect find_table(craft(), 43) == :impossible(["gyro"])

  // Gyro is only late in safe, where it doesn't use the bus.
  camera = holding(task("camera", 500, 90), "bus", 40)
  safe = mode("safe", [camera, task("gyro", 100, 30, 69)])
  expect find_table([safe], 0) == :found(["gyro", "camera"])
  expect find_table([safe, mode("test", [holding(task("gyro", 100, 1), "bus", 1)])], 0)
    == :impossible(["gyro"])
}

test "ties go by a task's shortest deadline in any mode, and then by the bytes of its name" {
  first = mode("x", ["a", "é", "B", "z"].map(name => task(name, 100, 1)))
  expect find_table([first], 0) == :found(["B", "a", "z", "é"])
  second = mode("y", [task("z", 100, 1, 99), task("B", 100, 1, 500)])
  expect find_table([first, second], 0) == :found(["z", "B", "a", "é"])
}

// Neither task can be decided as the least urgent.
fn close_mode() -> Mode { mode("close", too_close_to_call(first_deadline: max_ticks)) }

test "a search that gave up doesn't say that no table exists" {
  expect find_table([close_mode()], 0) == :undecided(["a", "b"])
  expect not has_conflict([close_mode()], 0)
}

test "a miss in any mode outweighs being undecided in another" {
  tight = mode("tight", [task("a", 10, 2, 3), task("b", 10, 2, 3)])
  modes = each([close_mode(), tight], [tight, close_mode()])
  expect find_table(modes, 0) == :impossible(["a", "b"])
}

test "a conflict is seen even above tasks that are undecided" {
  modes = [close_mode(), mode("late", [task("c", 10, 2, 1)])]
  expect find_table(modes, 0) == :undecided(["c", "a", "b"])
  expect has_conflict(modes, 0)
}

// Of two tables, the one for which this is greater wins the tie.
fn preference(modes: [Mode], priorities: [Name]) -> List<(Int, Name)> {
  tasks = modes.flat_map(mode => copy mode.tasks)
  priorities.reversed().map(name => {
    deadlines = tasks.filter(task => task.name == name).map(task => Int(task.deadline))
    (deadlines.min() else panic("it's in no mode"), copy name)
  })
}

test "the search finds the best of all the tables that pass, and else a true conflict" {
  var out_of_deadline_order = 0, impossible = 0
  for seed in 0..1500 {
    modes = random_modes(seed)
    margin = Margin(seed % 60)
    tables = all_orders(task_names(modes).keys())
    match find_table(modes, margin) {
      :found(priorities) => {
        passing = tables.filter(other => {
          check_with(modes, other, margin).all(report => report.verdict is :passes)
        })

        expect passing.max_by(other => preference(modes, other)) == priorities
        expect not has_conflict(modes, margin)
        if priorities != by_deadline(modes) { out_of_deadline_order += 1 }
      }
      :impossible(conflict) => {
        for other in tables {
          last = other.last_where(name => conflict.has(name)) else panic("no conflict")
          expect check_with(modes, other, margin).any(report => {
            report.tasks.any(each => each.task == last and each.verdict is :misses | :overloaded)
          })
        }

        expect has_conflict(modes, margin)
        impossible += 1
      }
      :undecided(_) => panic("seed {seed} is small enough to decide")
    }
  }

  expect out_of_deadline_order >= 20 and impossible >= 20
}
