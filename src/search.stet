// Runs a search for each mode, all at once, and streams their results as they come. A plan is one
// search for all the modes.
import cores
import queue
import tasks
import server/listener { Connection, EndReason }
import ./check { verdict_of }
import ./growth { Baseline }
import ./load { Load }
import ./model { Margin, Mode, Modes }
import ./order { find_order, names }
import ./plan { Plan, start }
import ./protocol { Event, Ordering, Planning, Summary, Unfinished, in_mode }
import ./reply
import ./table { Table }

// The searches pause when this many events are waiting for a slow client.
const max_unsent = 64

// Only the connection's own task writes to it, so lines never mix.
shared port Outbox = queue.Queue<Event> { handle }

fn outbox(take request: queue.Request<Event>) -> queue.Response<Event> { Outbox.handle(request) }

pub type Search = order | growth(Margin)  // The modes' times already have that margin.

// If the connection fails, the searches are canceled.
pub fn run(edit connection: Connection, search: Search, modes: [Mode], time_limit: Duration) {
  with Outbox = queue.Queue<Event>.new(max_unsent) {
    _ = tasks.all(
      () => send_events(edit connection),
      () => {
        tasks.each_index(modes.size, at => search_mode(search, modes[at], time_limit))
        queue.close(outbox)
      },
    )
  }
}

fn send_events(edit connection: Connection) {
  loop {
    // A wait starts a task, which is worth avoiding when thousands of events come quickly.
    var next = queue.try_pop(outbox)
    if next is :not_yet { next = reply.wait(edit connection, () => queue.pop(outbox)) }
    if tasks.is_canceled() { fail EndReason.aborted }  // The searches may not have finished.
    :ok(event) = next else return
    reply.send(edit connection, event)
  }
}

// Every mode ends with one event, which is its result or else `timed_out`.
fn search_mode(search: Search, mode: Mode, time_limit: Duration) {
  var known: Summary? = none
  result = cancel_after(time_limit, () => match search {
    :order => search_order(mode)
    :growth(margin) => search_growth(mode, margin, edit known)
  })

  unfinished = Unfinished { mode: mode.name, verdict: known?.verdict, load: known?.load }
  _ = queue.put(outbox, result else Event.timed_out(unfinished))
}

// This is a timer and not a deadline, so that a busy `cores.compute` waits and doesn't refuse.
fn cancel_after<R: Owned>(time_limit: Duration, work: fn() -> R) -> R {
  tasks.cancel_when(work, () => { _ = tasks.sleep(time_limit) })
}

// Returns none if it's canceled.
fn search_order(mode: Mode) -> Event? {
  ordering = match try cores.compute(() => find_order(mode.tasks)) {
    :found(found) => Ordering { mode: mode.name, result: :found, order: names(found) }
    :overloaded => Ordering { mode: mode.name, result: :overloaded }
    :impossible(conflict) => Ordering {
      mode: mode.name,
      result: :impossible,
      conflict: names(conflict).sorted(),
    }
    :undecided(conflict) => Ordering {
      mode: mode.name,
      result: :undecided,
      conflict: names(conflict).sorted(),
    }
  }

  Event.order(ordering)
}

// Keeps the verdict and load in `known`, and then sends each task's room as soon as it's found.
// Returns none if it's canceled.
fn search_growth(mode: Mode, margin: Margin, edit known: Summary?) -> Event? {
  summary = try cores.compute(() => Summary {
    mode: mode.name,
    verdict: verdict_of(mode.tasks),
    load: Load.of(mode.tasks).percent(),
  })

  known = copy summary
  if (try cores.compute(() => Baseline.of(mode.tasks))) is some(baseline) {
    for rank in 0..baseline.tasks.size {
      room = try cores.compute(() => baseline.find_room(rank, margin))
      if not queue.put(outbox, Event.room(in_mode(mode, room))) { return none }
    }
  }

  Event.growth(summary)
}

pub fn run_plan(edit connection: Connection, modes: Frozen<Modes>, time_limit: Duration) {
  planning = reply.wait(edit connection, () => plan_in_time(modes, time_limit))
  reply.send(edit connection, :plan(planning else fail EndReason.aborted))
}

// Whether or not the search ends in time, its result has the best table that it found. Returns none
// if the whole call is canceled.
fn plan_in_time(modes: Frozen<Modes>, time_limit: Duration) -> Planning? {
  var best: Plan? = none
  ending = cancel_after(time_limit, () => search_plan(modes, edit best))
  if tasks.is_canceled() { return none }
  plan = best else return ending else Planning { result: :timed_out }
  ceilings = try cores.compute(() => Frozen.of(Table(modes, plan.priorities).into_ceilings()))
  Planning {
    ..ending else Planning { result: :timed_out, exact: false },
    margin_percent: plan.margin,
    priorities: plan.priorities,
    ceilings,
  }
}

// Keeps the best table so far in `best`, and returns the rest of the result, or none if it's
// canceled.
fn search_plan(modes: Frozen<Modes>, edit best: Plan?) -> Planning? {
  var plan = match try cores.compute(() => start(modes)) {
    :found(first) => first
    :overloaded(overloaded) => return Planning { result: :overloaded, modes: overloaded }
    :impossible(conflict) => return Planning { result: :impossible, conflict: conflict.sorted() }
    :undecided(conflict) => return Planning { result: :undecided, conflict: conflict.sorted() }
  }

  loop {
    best = copy plan
    if plan.is_final() { break }
    plan = try cores.compute(() => plan.narrowed())
  }

  cores.compute(() => Planning {
    result: :found,
    exact: plan.is_exact(),
    limited_by: plan.find_limit(),
  })
}
