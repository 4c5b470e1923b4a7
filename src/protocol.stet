// The messages on the wire. Each is one JSON object on a line of its own.
import format { Flat }
import json { Json }
import ./check { Report, TaskReport, Verdict }
import ./growth { Room }
import ./limit { Limit }
import ./margin { can_increase, with_margin }
import ./model {
  Margin, Mode, Modes, Name, System, have_different_names, max_modes, max_tasks, max_ticks,
}
import ./table { Ceiling, Table, find_fault, task_names }

pub const max_line_size = 8 << 20
const write_piece_size = 16 << 10

// A request as it's sent.
type Call =
  | model(NoArguments)
  | check(CheckArguments)
  | order(System)
  | growth(CheckArguments)
  | plan(System)

Call is Json { tag = :member("call") }

data NoArguments {}

// This is as many tasks as a request can have, and more than a table can, so that the refusal of a
// table that's too long can still name a task.
type Priorities = List<Name> where it.size <= max_modes * max_tasks

// `growth` takes these too, so it judges the same tasks as `check`, and refuses the same requests.
data CheckArguments { modes: Modes, priorities: Priorities? = none, margin_percent: Margin = 0 }
  where have_different_names(modes), "has two modes with the same name"

// A null table may be a client's mistake, and going without it would shorten the bounds.
CheckArguments is Json { null_is_none = false }

// A request as it's answered, whose modes have had any margin and table applied.
pub type Request = model | check(Modes) | order(Modes) | growth(Modes, Margin) | plan(Frozen<Modes>)

// A reply is any number of events, of which the last is `done` or `error`.
pub type Event =
  | model(Model)
  | task(InMode<TaskReport>)
  | checked(Summary)
  | order(Ordering)
  | room(InMode<Room>)
  | growth(Summary)
  | plan(Planning)
  | timed_out(Unfinished)
  | working
  | done
  | error(Problem)

pub Event is Json { tag = :member("event") }

pub data Model { assumptions: List<Text> }

pub data InMode<T> { mode: Name, body: Flat<T> }
pub data Summary { mode: Name, verdict: Verdict, load: Text }

// A mode whose search ran out of time. A `growth` may already have known its verdict and load.
pub data Unfinished { mode: Name, verdict: Verdict?, load: Text? }

pub type OrderResult = found | overloaded | impossible | undecided

pub data Ordering {
  mode: Name,
  result: OrderResult,
  order: List<Name>? = none,
  conflict: List<Name>? = none,
}

pub type PlanResult = found | overloaded | impossible | undecided | timed_out

pub data Planning {
  result: PlanResult,
  margin_percent: Margin? = none,
  priorities: List<Name>? = none,
  ceilings: Frozen<List<Ceiling>>? = none,  // They can take megabytes, so they aren't copied.
  exact: Bool? = none,
  limited_by: InMode<Limit>? = none,
  modes: List<Name>? = none,
  conflict: List<Name>? = none,
}

pub type ProblemCode = not_json | invalid | too_long | too_slow | full | shutting_down
pub data Problem { code: ProblemCode, message: Text }

pub fn parse_request(line: [u8]) -> Request {
  call = json.decode_strict<Call>(line) catch e {
    fail Problem { code: if e.cause is :not_json { :not_json } else { :invalid }, message: "{e}" }
  }

  match take call {
    :model(_) => :model
    :check(arguments) => :check(arguments.into_modes())
    :order(System { modes }) => :order(modes)
    :growth(arguments) => {
      margin = arguments.margin_percent
      :growth(arguments.into_modes(), margin)
    }
    :plan(System { modes }) => {
      if task_names(modes).size > max_tasks {
        fail invalid("modes", "must have at most {max_tasks} different task names")
      }

      :plan(Frozen.of(modes))
    }
  }
}

fn CheckArguments.into_modes(take self) -> Modes {
  CheckArguments { modes, priorities, margin_percent } = take self
  apply_table(apply_margin(modes, margin_percent), priorities)
}

// The modes are replaced one at a time, since a copy of them all can take megabytes.
fn apply_margin(take modes: Modes, margin: Margin) -> Modes {
  if margin == 0 { return modes }
  for edit mode in modes {
    if mode.tasks.first_where(task => not can_increase(task, margin)) is some(task) {
      fail invalid("margin_percent", "takes {json.quote(task.name)} over {max_ticks} ticks")
    }

    mode.tasks = Frozen.of(with_margin(mode.tasks, margin))
  }

  modes
}

fn apply_table(take modes: Modes, priorities: Priorities?) -> Modes {
  names = priorities else return modes
  if find_fault(modes, names) is some(fault) {
    task = json.quote(fault.task)
    fail invalid("priorities", match fault.flaw {
      :repeated => "has {task} twice"
      :unknown => "has {task}, which is in no mode"
      :past_the_limit => "has {task} after {max_tasks} other tasks, which is the most"
      :left_out => "leaves out {task}"
    })
  }

  shared = Table(modes, names)
  for edit mode in modes { mode.tasks = Frozen.of(shared.arrange(mode.tasks)) }
  modes
}

fn invalid(field: Str, reason: Str) -> Problem {
  Problem { code: :invalid, message: "\"{field}\": {reason}" }
}

pub fn Event.line(self) -> Text { json.encode(self) + "\n" }

// Passes on the event's line in pieces. A plan's ceilings repeat the tasks' names, so its whole
// line can be many times the size of its request.
pub fn Event.write<E>(self, write_piece: fn(Str) fails E) {
  :plan(planning) = self else return write_piece(@line())
  ceilings = planning.ceilings else return write_piece(@line())

  // A name's quotes are escaped, so no name can be mistaken for the field.
  field = `"ceilings":[`
  frame = Event.plan(Planning { ..planning, ceilings: Frozen.of([]) }).line()
  (before, after) = frame.cut_text(field)
  var piece = before + field
  for at, ceiling in ceilings {
    if at > 0 { piece.push(',') }
    json.encode_to(ceiling, edit piece)
    if piece.size >= write_piece_size {
      write_piece(piece)
      piece.clear()
    }
  }

  write_piece(piece + (after else panic("the frame has that field")))
}

pub fn in_mode<T: Copy>(mode: Name, take body: T) -> InMode<T> { InMode { mode, body: Flat(body) } }

pub fn summarize(mode: Mode, report: Report) -> Summary {
  Summary { mode: mode.name, verdict: report.verdict, load: report.load }
}
