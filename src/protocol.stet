// The messages on the wire. Each is one JSON object on a line of its own.
import format { Flat }
import json { Json }
import ./check { Report, TaskReport, Verdict }
import ./growth { Room }
import ./limit { Limit }
import ./model { Margin, Mode, Modes, Name, System, have_different_names, max_modes, max_tasks }
import ./table { Ceiling }

pub const max_line_size = 8 << 20
const write_piece_size = 16 << 10

// A request as it's sent, which request.stet turns into the one that's answered.
pub type Call =
  | model(NoArguments)
  | check(CheckArguments)
  | order(System)
  | growth(CheckArguments)
  | plan(System)

pub Call is Json { tag = :member("call") }

pub data NoArguments {}

// This is as many tasks as a request can have, and more than a table can, so that the refusal of a
// table that's too long can still name a task.
pub type Priorities = List<Name> where it.size <= max_modes * max_tasks

// `growth` takes these too, so it judges the same tasks as `check`, and refuses the same requests.
pub data CheckArguments { modes: Modes, priorities: Priorities? = none, margin_percent: Margin = 0 }
  where have_different_names(modes), "has two modes with the same name"

// A null table may be a client's mistake, and going without it would shorten the bounds.
pub CheckArguments is Json { null_is_none = false }

// A reply is any number of events, of which the last is `done` or `error`.
pub type Event =
  | model(Model)
  | task(InMode<TaskReport>)
  | checked(Summary)
  | order(Ordering)
  | room(InMode<Room>)
  | growth(Summary)
  | plan(Planning)
  | timed_out(Unfinished)
  | working
  | done
  | error(Problem)

pub Event is Json { tag = :member("event") }

pub data Model { assumptions: List<Text> }

pub data InMode<T> { mode: Name, body: Flat<T> }

pub InMode<T: Json> is Json

pub data Summary { mode: Name, verdict: Verdict, load: Text }

// A mode whose search ran out of time. A `growth` may already have known its verdict and load.
pub data Unfinished { mode: Name, verdict: Verdict?, load: Text? }

pub type OrderResult = found | overloaded | impossible | undecided

pub data Ordering {
  mode: Name,
  result: OrderResult,
  order: List<Name>? = none,
  conflict: List<Name>? = none,
}

pub type PlanResult = found | overloaded | impossible | undecided | timed_out

// `Planning.write` lists these fields too.
pub data Planning {
  result: PlanResult,
  margin_percent: Margin? = none,
  priorities: List<Name>? = none,
  ceilings: Frozen<List<Ceiling>>? = none,  // They can take megabytes, so they aren't copied.
  exact: Bool? = none,
  limited_by: InMode<Limit>? = none,
  modes: List<Name>? = none,
  conflict: List<Name>? = none,
}

pub type ProblemCode = not_json | invalid | too_long | too_slow | full | shutting_down
pub data Problem { code: ProblemCode, message: Text }

pub fn Event.line(self) -> Text { json.encode(self) + "\n" }

// Passes on the event's line, in pieces if it can be too large to hold.
pub fn Event.write<E>(self, write_piece: fn(Str) fails E) {
  if self is :plan(planning) { planning.write(write_piece) } else { write_piece(@line()) }
}

// A plan's ceilings repeat the tasks' names, so its line can be many times the size of its request.
fn Planning.write<E>(self, write_piece: fn(Str) fails E) {
  var piece = `{"event":"plan","result":` + json.quote(@result.name)
  add_field(edit piece, "margin_percent", @margin_percent)
  add_field(edit piece, "priorities", @priorities)
  if @ceilings is some(ceilings) {
    piece.add(`,"ceilings":[`)
    for at, ceiling in ceilings {
      if at > 0 { piece.push(',') }
      json.encode_to(ceiling, edit piece)
      if piece.size >= write_piece_size {
        write_piece(piece)
        piece.clear()
      }
    }

    piece.push(']')
  }

  add_field(edit piece, "exact", @exact)
  add_field(edit piece, "limited_by", @limited_by)
  add_field(edit piece, "modes", @modes)
  add_field(edit piece, "conflict", @conflict)
  write_piece(piece + "}\n")
}

fn add_field<T: Json>(edit line: Text, name: Str, value: T?) {
  present = value else return
  line.add(",\"{name}\":")
  json.encode_to(present, edit line)
}

pub fn in_mode<T: Copy>(mode: Name, take body: T) -> InMode<T> { InMode { mode, body: Flat(body) } }

pub fn summarize(mode: Mode, report: Report) -> Summary {
  Summary { mode: mode.name, verdict: report.verdict, load: report.load }
}
