import ./helpers { task }

fn bound(subject: Task, higher: [Task], blocking: Blocking = 0) -> Int? {
  if worst_case(subject, higher, blocking, max_ticks) is :bounded(job) {
    job.response
  } else {
    none
  }
}

test "the textbook set of Burns and Wellings has bounds of 3, 6 and 20" {
  tasks = [task("a", 7, 3), task("b", 12, 3), task("c", 20, 5)]
  expect bound(tasks[0], []) == 3
  expect bound(tasks[1], tasks[..1]) == 6
  expect bound(tasks[2], tasks[..2]) == 20
}

test "a response may equal its limit, but not exceed it" {
  higher = [task("a", 7, 3), task("b", 12, 3)]
  expect worst_case(task("c", 20, 5), higher, 0, 20) is :bounded(_)
  expect worst_case(task("c", 20, 5), higher, 0, 19) == :over_limit(0)
}

test "one tick into a period lets in a whole release" {
  expect bound(task("b", 100, 6), [task("a", 10, 4)]) == 10
  expect bound(task("b", 100, 6), [task("a", 10, 4)], blocking: 1) == 15
}

test "in Lehoczky's example, the fifth job is the slowest" {
  expect worst_case(task("b", 100, 62), [task("a", 70, 26)], 0, 200)
    == :bounded(Job { earlier_jobs: 4, finish: 518, response: 118 })
}

test "the first job that's over the limit needn't be the slowest" {
  // Their responses are 114, 102, 116, 104 and 118.
  expect worst_case(task("b", 100, 62), [task("a", 70, 26)], 0, 115) == :over_limit(2)
}

test "a blocked task has a bound at a load of exactly 100%, though it never catches up" {
  expect bound(task("b", 6, 3), [task("a", 4, 2)], blocking: 1) == 9
}

test "an overloaded task gets no bound, however slowly it falls behind" {
  expect bound(task("b", 100, 1), [task("a", 1, 1)]) is none
  expect bound(task("a", 1_000_000, 1_000_001), []) is none
  expect bound(task("a", max_ticks - 1, max_ticks), []) is none
}

test "the largest numbers don't overflow" {
  expect bound(task("a", max_ticks, max_ticks), []) == max_ticks
  higher = List.filled(max_tasks - 1, task("a", 1, max_ticks))
  expect worst_case(task("b", max_ticks, max_ticks), higher, 0, max_ticks) == :over_limit(0)
}
