// Turns a line into the request that's answered, by applying its margin and its table.
import json
import ./margin { can_increase, with_margin }
import ./model { Margin, Modes, System, max_tasks, max_ticks }
import ./protocol { Call, CheckArguments, Priorities, Problem }
import ./table { Table, find_fault, task_names }

// A request as it's answered, whose modes have had any margin and table applied.
pub type Request = model | check(Modes) | order(Modes) | growth(Modes, Margin) | plan(Frozen<Modes>)

pub fn parse_request(line: [u8]) -> Request {
  call = json.decode_strict<Call>(line) catch e {
    fail Problem { code: if e.cause is :not_json { :not_json } else { :invalid }, message: "{e}" }
  }

  match take call {
    :model(_) => :model
    :check(arguments) => :check(prepare_modes(arguments))
    :order(System { modes }) => :order(modes)
    :growth(arguments) => {
      margin = arguments.margin_percent
      :growth(prepare_modes(arguments), margin)
    }
    :plan(System { modes }) => {
      if task_names(modes).size > max_tasks {
        fail invalid("modes", "must have at most {max_tasks} different task names")
      }

      :plan(Frozen.of(modes))
    }
  }
}

fn prepare_modes(take arguments: CheckArguments) -> Modes {
  CheckArguments { modes, priorities, margin_percent } = take arguments
  apply_table(apply_margin(modes, margin_percent), priorities)
}

// The modes are replaced one at a time, since a copy of them all can take megabytes.
fn apply_margin(take modes: Modes, margin: Margin) -> Modes {
  if margin == 0 { return modes }
  for edit mode in modes {
    if mode.tasks.first_where(task => not can_increase(task, margin)) is some(task) {
      fail invalid("margin_percent", "takes {json.quote(task.name)} over {max_ticks} ticks")
    }

    mode.tasks = Frozen.of(with_margin(mode.tasks, margin))
  }

  modes
}

fn apply_table(take modes: Modes, priorities: Priorities?) -> Modes {
  names = priorities else return modes
  if find_fault(modes, names) is some(fault) {
    task = json.quote(fault.task)
    fail invalid("priorities", match fault.flaw {
      :repeated => "has {task} twice"
      :unknown => "has {task}, which is in no mode"
      :past_the_limit => "has {task} after {max_tasks} other tasks, which is the most"
      :left_out => "leaves out {task}"
    })
  }

  shared = Table(modes, names)
  for edit mode in modes { mode.tasks = Frozen.of(shared.arrange(mode.tasks)) }
  modes
}

fn invalid(field: Str, reason: Str) -> Problem {
  Problem { code: :invalid, message: "\"{field}\": {reason}" }
}
