import random
import ./helpers { mode }
import ./model { max_modes, max_tasks }
import ./protocol { max_line_size }

// Each call, with as many modes as it can have.
fn every_call() -> List<Request> {
  modes = List.filled_by(max_modes, number => mode("m{number}", []))
  [:model, :check(modes), :order(modes), :growth(modes, 0), :plan(Frozen.of(modes))]
}

// A call that asks for its memory a step at a time, as a connection does.
type Caller { holder: Holder, line_size: Size, request: Request, steps_done: Size = 0 }

const step_count = 4

fn Caller.new(line_size: Size, take request: Request) -> Caller {
  Caller { holder: for_request(), line_size, request }
}

// Returns false if it's refused.
fn Caller.step(edit self) -> Bool {
  @steps_done += 1
  if @steps_done >= step_count { return @holder.fit_call(@line_size, @request) }
  @holder.fit_request(@line_size * @steps_done / (step_count - 1))
}

test "with 100 MB or more, a request of 4 KB and any other call both fit, in any order" {
  calls = every_call()
  var rng = random.new(1)
  for _ in 0..2000 {
    with Memory = Budgets.new(100_000_000 + [0, rng.below(200_000_000)][rng.below(2)]) {
      var callers = [4096, max_line_size].map(most => {
        Caller([most, rng.below(most), rng.below(4096)][rng.below(3)], calls[rng.below(calls.size)])
      })

      while callers.any(caller => caller.steps_done < step_count) {
        expect callers[rng.below(2)].step()
      }
    }
  }
}

test "with 100 MB, the report on a request of 4 KB and any other both fit"
    with Memory = Budgets.new(100_000_000) {
  most_tasks = 4096 / `{"name":"a","period":1,"running_time":1,"deadline":1}`.size
  (first, second) = each((most_tasks, max_tasks), (max_tasks, most_tasks))
  held = wait_for_report(first)
  expect wait_for_report(second) is not none and held is not none
}
