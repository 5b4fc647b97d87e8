// The run's clock. It also tells when this program has been held up, as by Ctrl-Z, a slow save or a
// log that nobody reads.

// A round of the event loop runs from one read of the children's pipes to the next. Whatever it
// takes beyond `longest_round` is a holdup. Its wait is kept shorter, or that could hide one.
const longest_round = 100ms
pub const longest_wait = 50ms

// A wait that runs out before it's answered hears nothing.
pub const shortest_wait = 10ms

pub type Stopwatch {
  began: MonotonicTime,
  pub readonly now: Duration = 0s,  // The time since the run began, as of the latest `update`.
  round_began: Duration = 0s,
}

pub fn Stopwatch.new() -> Stopwatch { Stopwatch { began: Clock.monotonic() } }

pub fn Stopwatch.update(edit self) { @now = Clock.monotonic() - @began }

// Returns how long the round was held up for, if it was.
pub fn Stopwatch.end_round(edit self) -> Duration? {
  length = @now - @round_began
  @round_began = @now
  if length > longest_round { length - longest_round } else { none }
}
