// Providers that slow the event loop or hold it up, for its tests.
import net
import sim
import system

// Slows the event loop, so that it can't keep up with a child that prints every millisecond.
pub data SlowClock {}

pub SlowClock is Clock {
  fn monotonic(self) -> MonotonicTime {
    Sim.delay(2)
    Clock.monotonic()
  }

  forward now, monotonic_micros
}

// Holds the event loop up just after one of its looks at the clock, while the children carry on.
// The looks are counted from `after` the first one.
pub shared type PausingClock {
  pub reads_before: Int,
  pub pause: Duration,
  pub after: Duration = 0s,
  pub began: MonotonicTime? = none,
}

pub PausingClock is Clock {
  fn monotonic(edit self) -> MonotonicTime {
    now = Clock.monotonic()
    began = @began else now
    @began = began
    if now - began < @after { return now }
    if @reads_before == 0 { Sim.delay(@pause.ms()) }
    @reads_before -= 1
    now
  }

  forward now, monotonic_micros
}

// A real wait only reads from so many children, about 128. With this, it reads from one, since the
// ten reads that follow any output find nothing.
pub data NarrowReads { skips: Int = 0 }

pub NarrowReads is Net {
  fn read_some(edit self, c: net.Conn, edit into: List<u8>, max_bytes: Int) -> Net.read_some {
    @skips -= 1
    if @skips >= 0 { return :ok(0) }
    answer = Net.read_some(c, edit into, max_bytes)
    if answer is :ok(size) and size > 0 { @skips = 10 }
    answer
  }

  forward listen,
    listen_as,
    accept,
    connect,
    connect_public,
    read,
    write,
    write_pieces,
    write_counted,
    peek,
    write_some,
    wait_for_any,
    wait_for_close,
    bytes_written,
    unacked_bytes,
    peer_key,
    cancel_on_close,
    shutdown,
    cancel_holder,
    close,
    reset_on_close,
    is_open,
    keep_open,
    attach_to_task
}

// Holds the event loop up as it logs the first surge, as a full pipe would.
pub shared type BlockingLog { pub has_blocked: Bool = false }

pub BlockingLog is Log {
  fn record(edit self, record: system.LogRecord) {
    if record.message == "surge" and not @has_blocked {
      @has_blocked = true
      Sim.delay(5000)
    }
  }

  forward line, is_enabled
}
