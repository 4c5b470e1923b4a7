// Sends a call's events, and ends the call at a shutdown so that its client gets `shutting_down`.
// The listener doesn't do that. It resets the connections that are busy when its time runs out.
import tasks
import server/listener { Connection, EndReason }
import ./protocol { Event }

// An event goes out at once, even if more requests are waiting.
pub fn send(edit connection: Connection, event: Event) {
  stop_at_shutdown(edit connection)
  event.write(piece => connection.send(piece))
  connection.flush()
}

// Runs work that sends no events meanwhile, and cancels it at a shutdown.
pub fn wait<R: Owned>(edit connection: Connection, work: fn() -> R) -> R {
  result =
    tasks.cancel_when(work, () => while tasks.sleep(1s) is :woke and not listener.is_draining() {})

  stop_at_shutdown(edit connection)
  result
}

// Ends the call with `full`.
pub fn refuse(edit connection: Connection) -> never {
  connection.mark_idle()  // The listener would reset a connection that's partway through a reply.
  fail EndReason.full
}

fn stop_at_shutdown(edit connection: Connection) {
  if listener.is_draining() {
    connection.mark_idle()
    fail EndReason.draining
  }
}
