import ./check { Verdict, check, test_deadline }
import ./helpers { check_with, holding, mode, random_modes, random_tasks, task, too_close_to_call }
import ./margin { with_margin }
import ./model { max_ticks }
import ./table { Table, task_names }

fn find_room(tasks: [Task], rank: Size, margin: Margin = 0) -> Room {
  baseline =
    Baseline.of(Frozen.of(with_margin(copy tasks, margin))) else panic("the tasks don't pass")
  baseline.find_room(rank, margin)
}

test "a task's room may be limited by its own deadline, or by a less urgent task's" {
  tasks = [task("a", 10, 2, 3), task("b", 20, 3), task("c", 100, 10, 30)]
  expect find_room(tasks, 0) == Room {
    task: "a",
    spare_ticks: 1,
    max_running_time: 3,
    limited_by: Limit { task: "a", verdict: :misses },
    exact: true,
  }

  expect find_room(tasks, 1) == Room {
    task: "b",
    spare_ticks: 4,
    max_running_time: 7,
    limited_by: Limit { task: "c", verdict: :misses },
    exact: true,
  }
}

test "blocking uses up room" {
  tasks = [holding(task("a", 100, 2, 10), "bus", 1), holding(task("b", 100, 9), "bus", 8)]
  expect find_room(tasks, 0).spare_ticks == 0
}

test "a lone task can grow to fill the longest period" {
  room = find_room([task("a", max_ticks, 1)], 0)
  expect room.max_running_time == max_ticks
  expect room.limited_by == Limit { task: "a", verdict: :overloaded }
  expect room.exact
}

test "a task that fills its period has exactly no room" {
  expect find_room([task("a", 10, 10)], 0) == Room {
    task: "a",
    spare_ticks: 0,
    max_running_time: 10,
    limited_by: Limit { task: "a", verdict: :overloaded },
    exact: true,
  }
}

test "room that can't be shown to be safe isn't offered" {
  close = too_close_to_call()
  room = find_room([close[0], Task { ..close[1], running_time: 1 }], 1)
  expect 1_000_000_000 <= room.max_running_time < close[1].running_time
  expect room.limited_by == Limit { task: "b", verdict: :undecided }
  expect not room.exact
}

test "all growth up to the room passes, and one more tick fails for the reason given" {
  var tried = 0
  for seed in 0..300 {
    tasks = random_tasks(seed)
    if check(tasks).verdict is not :passes { continue }
    for rank, each in tasks {
      room = find_room(tasks, rank)
      for running_time in each.running_time..=room.max_running_time {
        expect check(grown(tasks, rank, running_time)).verdict is :passes
      }

      expect room.limited_by.verdict is :misses | :overloaded and room.exact
      expect check(grown(tasks, rank, room.max_running_time + 1)).tasks
        .any(report => Limit { task: report.task, verdict: report.verdict } == room.limited_by)
      tried += 1
    }
  }

  expect tried >= 200
}

test "with a table, a check of the grown request passes at the room, and fails one tick past it" {
  margin = each(0, 10, 25)
  var tried = 0
  for seed in 0..300 {
    modes = random_modes(seed)
    priorities = task_names(modes).keys().sorted()
    sent = modes[0].tasks
    tasks = Table(modes, priorities).arrange(sent)
    if check_with(modes, priorities, margin)[0].verdict is not :passes { continue }
    for rank, each in tasks {
      room = find_room(tasks, rank, margin)
      at = sent.find_where(other => other.name == each.name) else panic("it wasn't sent")
      for extra in 0..2 {
        changed = [mode("grown", grown(sent, at, room.max_running_time + extra))] + modes[1..]
        expect (check_with(changed, priorities, margin)[0].verdict is :passes) == (extra == 0)
      }

      expect room.exact
      tried += 1
    }
  }

  expect tried >= 200
}

test "a margin applies to the added time, and the room is in ticks before it" {
  // With the margin, 6 ticks become 9 and 7 become 11.
  expect find_room([task("a", 100, 3, 10)], 0, 50) == Room {
    task: "a",
    spare_ticks: 3,
    max_running_time: 6,
    limited_by: Limit { task: "a", verdict: :misses },
    exact: true,
  }
}

test "a hold has the margin, but doesn't grow with its task" {
  tasks = [holding(task("a", 100, 1, 20), "bus", 1), holding(task("b", 100, 9), "bus", 9)]
  expect find_room(tasks, 0, 100).spare_ticks == 0
  expect find_room(tasks, 1, 100).max_running_time == 49
}

// With no margin, only a lone task can get that far. With one, a tick can be a step of eleven.
test "a tick that outgrows the period is limited by the least urgent task" {
  expect find_room([task("a", 100, 1), task("b", 100_000, 1)], 0, 1000) == Room {
    task: "a",
    spare_ticks: 8,
    max_running_time: 9,
    limited_by: Limit { task: "b", verdict: :overloaded },
    exact: true,
  }
}

test "a room stops where its margin would take it past the largest time" {
  (margin, most) = each((1, 990_099_009_900_990), (100, max_ticks / 2), (1000, 90_909_090_909_090))
  expect find_room([task("a", max_ticks, 1)], 0, margin) == Room {
    task: "a",
    spare_ticks: most - 1,
    max_running_time: most,
    limited_by: Limit { task: "a", verdict: :overloaded },
    exact: true,
  }
}

// This is what the engineer used to do: try one check after another, until one fails.
fn room_by_checks(tasks: [Task], rank: Size, margin: Margin) -> Room {
  sent = tasks[rank]
  var most = sent.running_time
  loop {
    reports = check(with_margin(grown(tasks, rank, most + 1), margin)).tasks
    if reports.last_where(report => report.verdict is not :passes) is some(failure) {
      return Room {
        task: sent.name,
        spare_ticks: most - sent.running_time,
        max_running_time: most,
        limited_by: Limit { task: failure.task, verdict: failure.verdict },
        exact: true,
      }
    }

    most += 1
  }
}

test "at any margin, a room is what one check after another would find" {
  margin = each(0, 1, 25, 99, 150, 333, 1000)
  slower = 1 + margin / 50
  var tried = 0
  for seed in 0..300 {
    tasks = random_tasks(seed)
      .map(each => Task { ..each, period: each.period * slower, deadline: each.deadline * slower })

    if check(with_margin(tasks, margin)).verdict is not :passes { continue }
    for rank in 0..tasks.size {
      expect find_room(tasks, rank, margin) == room_by_checks(tasks, rank, margin)
      tried += 1
    }
  }

  expect tried >= 50
}

// A shorter running time can take more effort to check. These were once given room up to 882,908
// and 92,393 ticks, though the check was undecided at 671,081 and 84,085, and at many others.
test "growth by less than the room passes, even where effort is what limits it" {
  hog = task("hog", 1_000_000_000, 1)
  rank = each(0, 1)
  tasks: List<Task> = if rank == 0 {
    [hog, task("a", 5, 1, max_ticks), task("b", 15, 8, max_ticks)]
  } else {
    [task("a", 14, 7), hog, task("b", 4, 1, max_ticks), task("c", 32, 7, max_ticks)]
  }

  room = find_room(tasks, rank)
  expect room.limited_by == Limit { task: tasks[tasks.size - 1].name, verdict: :undecided }
  expect room.spare_ticks > 35_000
  for less in 0..8 {
    expect check(grown(tasks, rank, room.max_running_time - less)).verdict is :passes
  }
}

// This is the same question on many more sets, with a thousandth of the effort.
test "whatever passes a trial still passes the check when its first task shrinks" {
  var uneven = 0
  for seed in 0..300 {
    rest = random_tasks(seed).map(each => Task { ..each, deadline: max_ticks })
    var has_failed = false, is_uneven = false
    for running_time in 1..400 {
      tasks = [task("hog", 1_000_000, running_time)] + rest
      last = rest.size
      if test_deadline(tasks, last, 0, max_effort / 1000) is not :bounded(_) {
        has_failed = true
      } else if has_failed {
        is_uneven = true
        expect test_deadline(tasks, last, 0, trial_effort / 1000) is :gave_up
      }
    }

    if is_uneven { uneven += 1 }
  }

  expect uneven >= 10
}

// Every job of "low" ends at the same point in the others' cycle, and the hog decides whether
// finding it takes 6 rounds or 14.
fn uneven_tasks() -> List<Task> {
  periodic = [(90, 12), (60, 2), (144, 27), (720, 114), (40, 8)].map(
    ((period, running_time)) => task("every {period}", period, running_time, max_ticks)
  )
  [task("hog", 1_000_000_000_000, 100)] + periodic + [task("low", 721, 207, max_ticks)]
}

test "each room in a mode says for itself whether it's exact" {
  tasks = uneven_tasks()
  expect find_room(tasks, 0) == Room {
    task: "hog",
    spare_ticks: 6524,
    max_running_time: 6624,
    limited_by: Limit { task: "low", verdict: :undecided },
    exact: false,
  }

  for rank in 1..tasks.size {
    room = find_room(tasks, rank)
    expect room.spare_ticks == 0 and room.exact
    expect room.limited_by == Limit { task: "low", verdict: :overloaded }
  }
}

test "a room that effort limits still passes the check at its margin" {
  tasks = [task("hog", 1_000_000_000, 1), task("b", 4, 1, max_ticks)]
  margin = each(25, 100)
  room = find_room(tasks, 0, margin)
  expect room.limited_by == Limit { task: "b", verdict: :undecided } and not room.exact
  expect room.spare_ticks > 100_000
  expect check(with_margin(grown(tasks, 0, room.max_running_time), margin)).verdict is :passes
}

// The reserve of effort isn't always enough.
test "growth by less than the room can be undecided, but never fails outright" {
  tasks = uneven_tasks()
  expect find_room(tasks, 0).max_running_time == 6624
  (running_time, verdict) = each(
    (5797, Verdict.passes),
    (5798, Verdict.undecided),
    (5799, Verdict.passes),
    (6624, Verdict.passes),
  )
  expect check(grown(tasks, 0, running_time)).verdict == verdict
}
