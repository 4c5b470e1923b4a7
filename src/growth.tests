import ./check { check }
import ./helpers { holding, random_tasks, task }
import ./model { max_ticks }

fn find_room(tasks: [Task], rank: Size) -> Room {
  (Baseline.of(copy tasks) else panic("the tasks don't pass")).find_room(rank)
}

test "a task's room may be limited by its own deadline, or by a less urgent task's" {
  tasks = [task("a", 10, 2, 3), task("b", 20, 3), task("c", 100, 10, 30)]
  expect find_room(tasks, 0) == Room {
    task: "a",
    spare_ticks: 1,
    max_running_time: 3,
    limited_by: Limit { task: "a", verdict: :misses },
  }

  expect find_room(tasks, 1) == Room {
    task: "b",
    spare_ticks: 4,
    max_running_time: 7,
    limited_by: Limit { task: "c", verdict: :misses },
  }
}

test "blocking uses up room" {
  tasks = [holding(task("a", 100, 2, 10), "bus", 1), holding(task("b", 100, 9), "bus", 8)]
  expect find_room(tasks, 0).spare_ticks == 0
}

test "a lone task can grow to fill the longest period" {
  room = find_room([task("a", max_ticks, 1)], 0)
  expect room.max_running_time == max_ticks
  expect room.limited_by == Limit { task: "a", verdict: :overloaded }
}

test "room that can't be shown to be safe isn't offered" {
  tasks = [task("a", 2_000_000_014, 1_000_000_007), task("b", 2_000_000_018, 1, max_ticks)]
  room = find_room(tasks, 1)
  expect 1_000_000_000 <= room.max_running_time < 1_000_000_009
  expect room.limited_by == Limit { task: "b", verdict: :undecided }
}

test "all growth up to the room passes, and one more tick fails for the reason given" {
  var tried = 0
  for seed in 0..300 {
    tasks = random_tasks(seed)
    if check(tasks).verdict is not :passes { continue }
    for rank, each in tasks {
      room = find_room(tasks, rank)
      for running_time in each.running_time..=room.max_running_time {
        expect check(grown(tasks, rank, running_time)).verdict is :passes
      }

      expect room.limited_by.verdict is :misses | :overloaded
      expect check(grown(tasks, rank, room.max_running_time + 1)).tasks
        .any(report => Limit { task: report.task, verdict: report.verdict } == room.limited_by)
      tried += 1
    }
  }

  expect tried >= 200
}
