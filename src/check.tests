import random
import ./helpers { holding, random_tasks, task, too_close_to_call }

fn outline(tasks: [Task]) -> List<(Verdict, Int?)> {
  check(tasks).tasks.map(report => (report.verdict, report.bound.map(bound => Int(bound.ticks))))
}

expect check([]) == Report { verdict: :passes, load: "0.00%", tasks: [] }

test "a mode passes when every bound is within its deadline" {
  tasks = [task("a", 7, 3), task("b", 12, 3), task("c", 20, 5)]
  expect check(tasks).verdict is :passes and check(tasks).load == "92.86%"
  expect outline(tasks) == [(:passes, 3), (:passes, 6), (:passes, 20)]
}

test "a task that misses still gets its bound, and the tasks below it are judged too" {
  tasks = [holding(task("a", 10, 3, 5), "bus", 1), holding(task("b", 50, 9), "bus", 4)]
  expect check(tasks).verdict is :misses
  expect outline(tasks) == [(:misses, 7), (:passes, 15)]
}

test "an overload starts with the task that takes the load over 100%" {
  tasks = [task("a", 4, 2), task("b", 4, 2), task("c", 100, 1, max_ticks), task("d", 100, 1)]
  expect check(tasks).verdict is :overloaded and check(tasks).load == "102.00%"
  expect outline(tasks) == [(:passes, 2), (:passes, 4), (:overloaded, none), (:overloaded, none)]
}

test "an overload that would take ages to miss a deadline is still named" {
  tasks = [task("a", 1_000_001, 1_000_000), task("b", 1_000_000, 1, max_ticks)]
  expect outline(tasks) == [(:passes, 1_000_000), (:overloaded, none)]
}

test "a set that's too close to call is undecided" {
  tasks = too_close_to_call()
  expect check(tasks).verdict is :undecided and verdict_of(tasks) is :undecided
  expect outline(tasks) == [(:passes, 1_000_000_007), (:undecided, none)]
}

test "a miss outweighs an undecided task, and an overload outweighs both" {
  tasks = too_close_to_call(first_deadline: 1)
  expect outline(tasks) == [(:misses, 1_000_000_007), (:undecided, none)]
  expect check(tasks).verdict is :misses and verdict_of(tasks) is :misses
  expect check(tasks + [task("c", max_ticks, 1)]).verdict is :overloaded
}

test "a plain miss isn't undecided just because its bound is too much effort" {
  tasks = [task("hog", max_ticks, 1_000_000_000), task("frequent", 10, 1)]
  expect outline(tasks) == [(:passes, 1_000_000_000), (:misses, none)]
}

test "a bound that's over the largest number of ticks is left out" {
  half = max_ticks / 2
  tasks = [
    holding(task("a", max_ticks, half + 1), "bus", 1),
    holding(task("b", max_ticks, half), "bus", half),
  ]
  expect outline(tasks) == [(:misses, none), (:overloaded, none)]
  expect check(tasks).tasks.map(report => report.at_least?.ticks) == [some(max_ticks + 1), none]
}

test "in shuffled modes with periods from a millisecond to an hour, every miss is explained" {
  periods = [1000, 20_000, 1_000_000, 60_000_000, 3_600_000_000]
  var rng = random.new(1), unbounded = 0
  for _ in 0..3 {
    tasks = List.filled_by(30, number => {
      period = periods[rng.below(periods.size)]
      task("t{number}", period, 1 + rng.below(period / 25), period * (1 + rng.below(3)))
    })

    for rank, report in check(tasks).tasks {
      expect (report.at_least is not none) == (report.verdict is :misses and report.bound is none)
      at_least = report.at_least else continue
      own = tasks[rank]
      expect at_least.causes.backlog is none and at_least.ticks > own.deadline
      expect at_least.ticks
        == own.running_time
          + tasks[..rank].sum(other => own.deadline.ceil_div(other.period) * other.running_time)
      unbounded += 1
    }
  }

  expect unbounded >= 10
}

test "a mode's verdict is the same without its reports" {
  for seed in 0..300 {
    expect verdict_of(random_tasks(seed)) == check(random_tasks(seed)).verdict
  }
}
