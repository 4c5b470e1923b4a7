import ./helpers { task }
import ./model { max_ticks }

expect Load.of([]).percent() == "0.00%"
expect Load.of([task("a", 4, 1), task("b", 8, 1)]).percent() == "37.50%"
expect Load.of([task("a", 3, 1)]).percent() == "33.34%"
expect Load.of([task("a", max_ticks, 1)]).percent() == "0.01%"
expect Load.of([task("a", 1, max_ticks)]).percent() == "100000000000000000.00%"

test "three thirds are exactly 100%" {
  load = Load.of([task("a", 3, 1), task("b", 6, 2), task("c", 9, 3)])
  expect load.percent() == "100.00%" and not load.is_overloaded()
}

test "one tick too many in 10^30 is an overload" {
  load = Load.of([task("a", max_ticks, max_ticks - 1), task("b", max_ticks - 1, 1)])
  expect load.percent() == "100.01%" and load.is_overloaded()
}

type Small = Int where 1 <= it <= 10

test "the load matches a count of the work in a common multiple of the periods" (
  timings: List<(Small, Small)>,
) {
  span = 2520
  tasks = timings.map(((period, running_time)) => task("t", period, running_time))
  work = tasks.sum(each => span / each.period * each.running_time)
  hundredths = (work * 10_000).ceil_div(span)
  expect Load.of(tasks).is_overloaded() == (work > span)
  expect Load.of(tasks).percent() == "{hundredths / 100}.{(hundredths % 100).zero_pad(2)}%"
}
