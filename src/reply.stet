// Sends a call's events, and ends the call at a shutdown so that its client gets `shutting_down`.
// The listener doesn't do that. It resets the connections that are busy when its time runs out.
import tasks
import server/listener { Connection, EndReason }
import ./protocol { Event }

// A write is the only way to tell a client that has left from one that only closed its sending
// side.
const heartbeat = 1s

// An event goes out at once, even if more requests are waiting.
pub fn send(edit connection: Connection, event: Event) {
  stop_at_shutdown(edit connection)
  event.write(piece => connection.send(piece))
  connection.flush()
}

// Every call waits for its next events here. This runs the work, and sends `working` after each
// quiet second. If that fails, because the client has left or the server is shutting down, the work
// is canceled.
pub fn wait<R: Owned>(
  edit connection: Connection,
  work: concurrent fn() -> R fails EndReason,
) -> R {
  finished = tasks.Notify.new()

  // This isn't a race, since canceling a write could leave half of a line.
  (_, result) = finished.watch(
    watch => tasks.all(
      () => while watch.wait(heartbeat) is :timed_out { send(edit connection, :working) },
      () => {
        outcome = work()
        finished.wake_all()
        outcome
      },
    )
  )

  result
}

// Ends the call with `full`.
pub fn refuse(edit connection: Connection) -> never {
  connection.mark_idle()  // The listener would reset a connection that's partway through a reply.
  fail EndReason.full
}

fn stop_at_shutdown(edit connection: Connection) {
  if listener.is_draining() {
    connection.mark_idle()
    fail EndReason.draining
  }
}
