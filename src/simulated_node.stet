// The stress child of a simulated node. It does no real work, but behaves as any stress program has
// to: it keeps printing while it's healthy, and exits with 0 at SIGTERM.
import io
import sockets
import ./faults { Fault }

pub fn stress(name: Str, heartbeat: Duration, fault: Fault?) -> u8 {
  sockets.receive_signals([:term], signals => {
    began = Clock.monotonic()
    loop {
      io.write_stdout("{name} is alive\n") catch e { return io.report(1, "burn-in: {e}") }
      var pause = heartbeat
      if fault is some(planned) {
        left = planned.after - (Clock.monotonic() - began)
        if left <= 0s { return go_wrong(planned, signals) }
        pause = min(pause, left)
      }

      if signals.next(pause) is not none { return 0 }
    }
  })
}

fn go_wrong(fault: Fault, signals: sockets.SignalQueue) -> u8 {
  match fault.kind {
    :crash => {}
    :hang => while signals.next() is not none {}  // Only a kill ends this.
  }

  io.report(1, "simulated {fault.kind.name}")
}
