// The messages on the wire. Each is one JSON object on a line of its own.
import format { Flat }
import json { Json }
import ./check { Report, TaskReport, Verdict }
import ./growth { Room }
import ./margin { can_increase, with_margin }
import ./model { Margin, Mode, Modes, Name, System, have_different_names, max_ticks }

pub const max_line_size = 8 << 20

// A request as it's sent.
type Call = model(NoArguments) | check(CheckArguments) | order(System) | growth(System)
Call is Json { tag = :member("call") }

data NoArguments {}

data CheckArguments { modes: Modes, margin_percent: Margin = 0 }
  where have_different_names(modes), "has two modes with the same name"

// A request as it's answered, whose modes have had any margin applied.
pub type Request = model | check(Modes) | order(Modes) | growth(Modes)

// A reply is any number of events, of which the last is `done` or `error`.
pub type Event =
  | model(Model)
  | task(InMode<TaskReport>)
  | checked(Summary)
  | order(Ordering)
  | room(InMode<Room>)
  | growth(Summary)
  | timed_out(ModeName)
  | working
  | done
  | error(Problem)

pub Event is Json { tag = :member("event") }

pub data Model { assumptions: List<Text> }

pub data InMode<T> { mode: Name, body: Flat<T> }
pub data Summary { mode: Name, verdict: Verdict, load: Text }
pub data ModeName { mode: Name }

pub type OrderResult = found | overloaded | impossible | undecided

pub data Ordering {
  mode: Name,
  result: OrderResult,
  order: List<Name>? = none,
  conflict: List<Name>? = none,
}

pub type ProblemCode = not_json | invalid | too_long | full | shutting_down
pub data Problem { code: ProblemCode, message: Text }

pub fn parse_request(line: [u8]) -> Request {
  call = json.decode_strict<Call>(line) catch e {
    fail Problem { code: if e.cause is :not_json { :not_json } else { :invalid }, message: "{e}" }
  }

  match take call {
    :model(_) => :model
    :check(CheckArguments { modes, margin_percent }) => :check(apply_margin(modes, margin_percent))
    :order(System { modes }) => :order(modes)
    :growth(System { modes }) => :growth(modes)
  }
}

// The modes are replaced one at a time, since a copy of them all can take megabytes.
fn apply_margin(take modes: Modes, margin: Margin) -> Modes {
  if margin == 0 { return modes }
  for edit mode in modes {
    if mode.tasks.first_where(task => not can_increase(task, margin)) is some(task) {
      fail invalid("margin_percent", "takes {json.quote(task.name)} over {max_ticks} ticks")
    }

    mode.tasks = with_margin(mode.tasks, margin)
  }

  modes
}

fn invalid(field: Str, reason: Str) -> Problem {
  Problem { code: :invalid, message: "\"{field}\": {reason}" }
}

pub fn Event.line(self) -> Text { json.encode(self) + "\n" }

pub fn in_mode<T: Copy>(mode: Mode, take body: T) -> InMode<T> {
  InMode { mode: mode.name, body: Flat(body) }
}

pub fn summarize(mode: Mode, report: Report) -> Summary {
  Summary { mode: mode.name, verdict: report.verdict, load: report.load }
}
