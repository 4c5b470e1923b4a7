// The messages on the wire. Each is one JSON object on a line of its own.
import format { Flat }
import json { Json }
import ./check { Report, TaskReport, Verdict }
import ./growth { Room }
import ./model { Mode, Name, System }

pub const max_line_size = 8 << 20

pub type Request = model(NoArguments) | check(System) | order(System) | growth(System)
pub Request is Json { tag = :member("call") }

pub data NoArguments {}

// A reply is any number of events, of which the last is `done` or `error`.
pub type Event =
  | model(Model)
  | task(InMode<TaskReport>)
  | checked(Summary)
  | order(Ordering)
  | room(InMode<Room>)
  | growth(Summary)
  | timed_out(ModeName)
  | working
  | done
  | error(Problem)

pub Event is Json { tag = :member("event") }

pub data Model { assumptions: List<Text> }

pub data InMode<T> { mode: Name, body: Flat<T> }
pub data Summary { mode: Name, verdict: Verdict, load: Text }
pub data ModeName { mode: Name }

pub type OrderResult = found | overloaded | impossible | undecided

pub data Ordering {
  mode: Name,
  result: OrderResult,
  order: List<Name>? = none,
  conflict: List<Name>? = none,
}

pub type ProblemCode = not_json | invalid | too_long | full | shutting_down
pub data Problem { code: ProblemCode, message: Text }

pub fn parse_request(line: [u8]) -> Request {
  json.decode_strict<Request>(line) catch e {
    fail Problem { code: if e.cause is :not_json { :not_json } else { :invalid }, message: "{e}" }
  }
}

pub fn Event.line(self) -> Text { json.encode(self) + "\n" }

pub fn in_mode<T: Copy>(mode: Mode, take body: T) -> InMode<T> {
  InMode { mode: mode.name, body: Flat(body) }
}

pub fn summarize(mode: Mode, report: Report) -> Summary {
  Summary { mode: mode.name, verdict: report.verdict, load: report.load }
}
