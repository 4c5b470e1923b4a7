// Runs a search for each mode, all at once, and streams their results as they come. A plan is one
// search for all the modes.
import cores
import queue
import tasks
import server/listener { Connection, EndReason }
import ./check { verdict_of }
import ./growth { Baseline }
import ./limit { Limit }
import ./load { Load }
import ./model { Margin, Mode, Modes, Task }
import ./order { find_order, names }
import ./plan { Plan, start }
import ./protocol { Event, InMode, OrderResult, Ordering, Planning, Summary, Unfinished, in_mode }
import ./reply
import ./table { Table }

// The searches pause when this many events are waiting for a slow client.
const max_unsent = 64

// Only the connection's own task writes to it, so lines never mix.
shared port Outbox = queue.Queue<Event> { handle }

fn outbox(take request: queue.Request<Event>) -> queue.Response<Event> { Outbox.handle(request) }

pub type Search = order | growth(Margin)  // The modes' times already have that margin.

// If the connection fails, the searches are canceled.
pub fn run(edit connection: Connection, search: Search, modes: [Mode], time_limit: Duration) {
  with Outbox = queue.Queue<Event>.new(max_unsent) {
    _ = tasks.all(
      () => send_events(edit connection),
      () => {
        tasks.each_index(modes.size, at => search_mode(search, modes[at], time_limit))
        queue.close(outbox)
      },
    )
  }
}

fn send_events(edit connection: Connection) {
  loop {
    // A wait starts a task, which is worth avoiding when thousands of events come quickly.
    var next = queue.try_pop(outbox)
    if next is :not_yet { next = reply.wait(edit connection, () => queue.pop(outbox)) }
    if tasks.is_canceled() { fail EndReason.aborted }  // The searches may not have finished.
    :ok(event) = next else return
    reply.send(edit connection, event)
  }
}

// Every mode ends with one event, which is its result or else `timed_out`.
fn search_mode(search: Search, mode: Mode, time_limit: Duration) {
  var known: Summary? = none
  result = cancel_after(time_limit, () => match search {
    :order => search_order(mode)
    :growth(margin) => search_growth(mode, margin, edit known)
  })

  unfinished = Unfinished { mode: mode.name, verdict: known?.verdict, load: known?.load }
  _ = queue.put(outbox, result else Event.timed_out(unfinished))
}

// This is a timer and not a deadline, so that a busy `cores.compute` waits and doesn't refuse.
fn cancel_after<R: Owned>(time_limit: Duration, work: fn() -> R) -> R {
  tasks.cancel_when(work, () => { _ = tasks.sleep(time_limit) })
}

// Returns none if it's canceled.
fn search_order(mode: Mode) -> Event? {
  Event.order(match try cores.compute(() => find_order(mode.tasks)) {
    :found(found) => Ordering { mode: mode.name, result: :found, order: names(found) }
    :overloaded => Ordering { mode: mode.name, result: :overloaded }
    :impossible(conflict) => no_order(mode, :impossible, conflict)
    :undecided(conflict) => no_order(mode, :undecided, conflict)
  })
}

fn no_order(mode: Mode, outcome: OrderResult, conflict: [Task]) -> Ordering {
  Ordering { mode: mode.name, result: outcome, conflict: names(conflict).sorted() }
}

// Keeps the verdict and load in `known`, and then sends each task's room as soon as it's found.
// Returns none if it's canceled.
fn search_growth(mode: Mode, margin: Margin, edit known: Summary?) -> Event? {
  summary = try cores.compute(() => Summary {
    mode: mode.name,
    verdict: verdict_of(mode.tasks),
    load: Load.of(mode.tasks).percent(),
  })

  known = copy summary
  if (try cores.compute(() => Baseline.of(mode.tasks))) is some(baseline) {
    for rank in 0..baseline.tasks.size {
      room = try cores.compute(() => baseline.find_room(rank, margin))
      if not queue.put(outbox, Event.room(in_mode(mode.name, room))) { return none }
    }
  }

  Event.growth(summary)
}

pub fn run_plan(edit connection: Connection, modes: Frozen<Modes>, time_limit: Duration) {
  planning = reply.wait(edit connection, () => plan_in_time(modes, time_limit))
  reply.send(edit connection, :plan(planning else fail EndReason.aborted))
}

// Once the search has a table, the answer has the best one so far, even if time runs out. Returns
// none if the whole call is canceled.
fn plan_in_time(modes: Frozen<Modes>, time_limit: Duration) -> Planning? {
  began = Clock.monotonic()
  first = cancel_after(time_limit, () => cores.compute(() => start(modes)))
  if tasks.is_canceled() { return none }
  var plan = match take first {
    some(:found(found)) => found
    some(:overloaded(over)) => return Planning { result: :overloaded, modes: over }
    some(:impossible(stuck)) => return Planning { result: :impossible, conflict: stuck.sorted() }
    some(:undecided(stuck)) => return Planning { result: :undecided, conflict: stuck.sorted() }
    none => return Planning { result: :timed_out }
  }

  time_left = max(time_limit - (Clock.monotonic() - began), 0s)
  ending = cancel_after(time_left, () => finish_plan(edit plan))
  Planning {
    result: if ending is none { :timed_out } else { :found },
    margin_percent: plan.margin,
    priorities: plan.priorities,
    ceilings: try cores.compute(() => Frozen.of(Table(modes, plan.priorities).into_ceilings())),
    exact: ending?.is_exact else false,
    limited_by: ending?.limited_by,
  }
}

// What's only known of a plan once its search has finished.
type Ending { is_exact: Bool, limited_by: InMode<Limit>? }

// Returns none if it's canceled, and then the plan is the best so far.
fn finish_plan(edit plan: Plan) -> Ending? {
  while not plan.is_final() { plan = try cores.compute(() => plan.narrowed()) }
  cores.compute(() => Ending {
    is_exact: plan.is_exact(),
    limited_by: plan.limited_by().map(((mode, limit)) => in_mode(mode, limit)),
  })
}
