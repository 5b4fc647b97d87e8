// How a signal stops a run.
import sockets
import tasks
import unix

// Keeps SIGINT, SIGTERM and SIGHUP from ending the program until `work` is done, however long that
// takes, so that the final list gets out. Only a second Ctrl-C doesn't wait for that. Also returns
// the signal that the program should then end by, if any came.
pub fn catch_signals<R>(work: fn() -> R) -> (R, unix.SignalKind?) { until_signal(forever, work) }

const shutdown_grace = 10s

// Cancels the event loop at one of those signals. If the loop can't notice that within
// `shutdown_grace`, as during a very slow save, the signal ends the program after all. This goes
// inside `catch_signals`, so that what follows the loop has no such limit.
pub fn cancel_at_signal(event_loop: fn()) { _ = until_signal(shutdown_grace, event_loop) }

// SIGINT has a handler of its own, or it would count as a second Ctrl-C after any other signal.
fn until_signal<R>(grace: Duration, work: fn() -> R) -> (R, unix.SignalKind?) {
  ((result, term_or_hup), ctrl_c) =
    sockets.until_signal([:int], grace, () => sockets.until_signal([:term, :hup], grace, work))

  // If several came, SIGTERM goes before SIGINT, and that before SIGHUP.
  (result, if term_or_hup is some(:term) { term_or_hup } else { ctrl_c else term_or_hup })
}

// Whether a signal has canceled the event loop. The claims can't name `tasks.is_canceled` itself.
pub fn has_been_interrupted() -> Bool { tasks.is_canceled() }

// What's known of a signal while one batch of exits is taken in. A shutdown signals the children
// too, so their exits can be seen up to `signal_lag` before it is. A batch waits that long once.
pub type Interruption = not_awaited | awaited | certain

const signal_lag = 20ms

pub fn Interruption.has_come(edit self) -> Bool {
  if self is :certain { return true }
  if self is :not_awaited {
    _ = tasks.sleep(signal_lag)
    self = :awaited
  }

  has_been_interrupted()
}
