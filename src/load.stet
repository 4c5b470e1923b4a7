// The share of the processor that some tasks need. It's an exact fraction, since a set that needs
// one tick too many in 10^30 is still overloaded.
import big { Nat }
import ./model { Task }

// The tasks need `work` ticks of every `span`.
pub type Load { work: Nat, span: Nat }

pub fn Load.of(tasks: [Task]) -> Load {
  var load = Load { work: Nat.zero(), span: natural(1) }
  for task in tasks { load.add(task) }
  load
}

pub fn Load.add(edit self, task: Task) {
  period = natural(task.period)
  @work = @work.mul(period).add(@span.mul(natural(task.running_time)))
  @span = @span.mul(period)
}

pub fn Load.is_overloaded(self) -> Bool { @work.compare(@span) > 0 }

// Rounds up to two places, so it shows more than 100.00% just when the tasks are overloaded.
pub fn Load.percent(self) -> Text {
  division = @work.mul(natural(10_000)).div_rem(@span) else panic("a period is never 0")
  hundredths = division.quotient.add(natural(if division.remainder.is_zero() { 0 } else { 1 }))
  digits = hundredths.decimal().pad_start(3, '0')
  "{digits[..digits.size - 2]}.{digits[digits.size - 2..]}%"
}

fn natural(number: Size) -> Nat { Nat.from_u64(u64(number)) }
