// The share of the processor that some tasks need. It's an exact fraction, since a set that needs
// one tick too many in 10^30 is still overloaded.
part proofs/load

import big { Nat }
import ./model { Task }

// A span of time that is a whole number of every task's periods.
pub spec fn common_span(tasks: [Task]) -> Int {
  claim result > 0

  last = tasks.last() else return 1
  common_span(tasks[..tasks.size - 1]) * last.period
}

// The work of all the periods that fit in a span of time.
pub spec fn work_due(tasks: [Task], span: Int) -> Int {
  tasks.sum(task => span / task.period * task.running_time)
}

// Whether the load is over 100%.
pub spec fn overloads(tasks: [Task]) -> Bool {
  work_due(tasks, common_span(tasks)) > common_span(tasks)
}

// The load in hundredths of a percent, rounded up.
pub spec fn hundredths_of(tasks: [Task]) -> Int {
  claim (result - 1) * common_span(tasks) < 10_000 * work_due(tasks, common_span(tasks))
  claim 10_000 * work_due(tasks, common_span(tasks)) <= result * common_span(tasks)
  claim (result > 10_000) == overloads(tasks)

  (10_000 * work_due(tasks, common_span(tasks))).ceil_div(common_span(tasks))
}

pub spec fn as_percent(hundredths: Int) -> [u8] {
  decimal(hundredths / 100)
    + ['.']
    + decimal(hundredths / 10 % 10)
    + decimal(hundredths % 10)
    + ['%']
}

// The tasks need `work` ticks of every `span`.
pub type Load { work: Nat, span: Nat, pub readonly tasks: ProofOnly<List<Task>> }
  claim @span.value() == common_span(@tasks)
  claim @work.value() == work_due(@tasks, common_span(@tasks))

pub fn Load.of(tasks: [Task]) -> Load {
  claim result.tasks == tasks

  var load = Load { work: Nat.zero(), span: natural(1), tasks: proof_only([]) }
  for task in tasks { load.add(task) }
  load
}

pub fn Load.add(edit self, task: Task) {
  claim @tasks == old @tasks + [task]

  proof adding_a_task(@tasks, task)
  period = natural(task.period)
  @work = @work.mul(period).add(@span.mul(natural(task.running_time)))
  @span = @span.mul(period)
  @tasks = proof_only(@tasks + [task])
}

pub fn Load.is_overloaded(self) -> Bool {
  claim result == overloads(@tasks)

  @work.compare(@span) > 0
}

// Rounds up to two places, so it shows more than 100.00% just when the tasks are overloaded.
pub fn Load.percent(self) -> Text {
  claim result == as_percent(hundredths_of(@tasks))

  division = @work.mul(natural(10_000)).div_rem(@span) else panic("a period is never 0")
  hundredths = division.quotient.add(natural(if division.remainder.is_zero() { 0 } else { 1 }))
  prove hundredths.value() == hundredths_of(@tasks)
  digits = hundredths.decimal().pad_start(3, '0')
  "{digits[..digits.size - 2]}.{digits[digits.size - 2..]}%"
}

fn natural(number: Size) -> Nat { Nat.from_u64(u64(number)) }
