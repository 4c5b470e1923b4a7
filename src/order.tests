import ./check { check }
import ./helpers { all_orders, holding, random_tasks, task, too_close_to_call }
import ./model { max_ticks }

test "the shortest deadline isn't always the most urgent" {
  // This is Lehoczky's example of deadlines that are longer than their periods.
  tasks = [task("a", 100, 52, 110), task("b", 140, 52, 154)]
  expect check(tasks).verdict is :misses
  expect find_order(tasks) == :found([tasks[1], tasks[0]])
}

test "tasks that needn't move keep their order" {
  tasks = [task("c", 100, 1), task("a", 90, 1), task("b", 80, 1), task("urgent", 10, 2, 2)]
  :found(order) = find_order(tasks) else panic("no order")
  expect names(order) == ["urgent", "c", "a", "b"]
}

test "a failure names the tasks that conflict" {
  tasks = [task("b", 10, 3, 4), task("idle", 100, 1), task("a", 10, 3, 5)]
  expect find_order(tasks) is :impossible(conflict) and names(conflict).sorted() == ["a", "b"]
}

test "blocking alone can rule out every order" {
  tasks = [holding(task("a", 10, 2, 5), "bus", 1), holding(task("b", 100, 9), "bus", 4)]
  expect find_order(tasks) == :impossible([tasks[0]])
}

expect find_order([]) == :found([])
expect find_order([task("a", 4, 3), task("b", 4, 2)]) is :overloaded

test "a search that gave up doesn't say that no order exists" {
  expect find_order(too_close_to_call()) is :undecided(conflict)
    and names(conflict).sorted() == ["a", "b"]
}

test "a search that gave up names only the tasks that it couldn't place" {
  hog = task("hog", max_ticks, 1_000_000_000, 1_000_000_000)
  tasks = [hog, task("idle", max_ticks, 1), task("frequent", 10, 1, max_ticks)]
  expect find_order(tasks) is :undecided(conflict)
    and names(conflict).sorted() == ["frequent", "hog"]
}

test "the search finds an order just when trying them all does, and else a true conflict" {
  var reordered = 0, impossible = 0
  for seed in 0..1000 {
    tasks = random_tasks(seed)
    match find_order(tasks) {
      :found(order) => {
        expect check(order).verdict is :passes
        expect (order == tasks) == (check(tasks).verdict is :passes)
        if order != tasks { reordered += 1 }
      }
      :impossible(conflict) => {
        for order in all_orders(tasks) {
          report = check(order)
          last = order.find_last_where(each => conflict.has(each)) else panic("no conflict")
          expect report.verdict is :misses and report.tasks[last].verdict is :misses
        }

        impossible += 1
      }
      :overloaded => expect check(tasks).verdict is :overloaded
      :undecided(_) => panic("seed {seed} is small enough to decide")
    }
  }

  expect reordered >= 20 and impossible >= 20
}
