// How a signal stops a run.
import tasks

// Whether a signal has canceled the event loop. The claims can't name `tasks.is_canceled` itself.
pub fn has_been_interrupted() -> Bool { tasks.is_canceled() }

// What's known of a signal while one batch of exits is taken in. A shutdown signals the children
// too, so their exits can be seen up to `signal_lag` before it is. A batch waits that long once.
pub type Interruption = not_awaited | awaited | certain

const signal_lag = 20ms

pub fn Interruption.has_come(edit self) -> Bool {
  if self is :certain { return true }
  if self is :not_awaited {
    _ = tasks.sleep(signal_lag)
    self = :awaited
  }

  has_been_interrupted()
}
