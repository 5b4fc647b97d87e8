// These tests hold the event loop up, as Ctrl-Z or a full log would, while its children carry on.
import exec { FakeStreams, Script, ScriptStep, Scripts }
import sim
import system { FakeLog }
import tasks
import unix { FakeTerminal }
import ./burn_in { Server }
import ./child_scripts {
  Flood, Gaps, exits, flood, flooding_child, hangs, healthy, heartbeats, prints_after,
}
import ./fake_ports { BlockingLog, NarrowReads, PausingClock }
import ./nodes { Rules }
import ./power { Profile }
import ./scripted_runs {
  burn, burn_servers, healthy_children, plan, rules, self_exe, server, short_run, starts,
}

with Exec, Scripts = healthy_children(),
  Net = FakeStreams.new(),
  Log = FakeLog.new(),
  Terminal = FakeTerminal { attached: false }

type Tenths = u8 where it <= 30
type Reads = u8 where it <= 8

// --- A holdup fails no healthy child ---

test "a pause while the children are being started doesn't make one look hung" {
  sim.set_max_delay(0ms)  // Otherwise a script begins late, and the pause would hold it up too.

  // These take a second to begin.
  Exec.register(self_exe, Script { ..healthy(), steps: [ScriptStep.sleep(1s)] + heartbeats(60) })
  with Clock = PausingClock { after: 1s * each(0..4), reads_before: each(0..20), pause: 4s } {
    nodes = tasks.limit_waits(9s, () => burn(["a", "b"], 5000))

    // Both had been heard, and were still at work when the run was canceled.
    expect starts() == "a b" and Log.lines.count(line => line.starts_with("info: surge")) == 2
    expect Exec.signals == [:kill, :kill] and not Log.lines.any(line => line.starts_with("warn"))
    expect nodes.all(node => node.phase is :waiting and node.attempts == [])
  }
}

test "a second pause doesn't fail the children that haven't been heard since the first" {
  set_time_limit(120s)
  Exec.register(self_exe, exits(100, 0))
  (after, at) = (1s * each(0..3), each(0..60))
  with Net = NarrowReads {}, Clock = PausingClock { after, reads_before: at, pause: 4s } {
    with Clock = PausingClock { after, reads_before: at + each(1..8), pause: 2s } {
      _ = burn(["a", "b", "c", "d", "e"], 5000, Rules { ..rules, duration: 3s, restarts: 0 })
    }
  }

  expect Exec.signals == [:term, :term, :term, :term, :term]
}

test "a child that keeps printing is asked to exit, wherever a pause falls" {
  plan("a", [exits(100, 0)])
  after = 1s * each(0..5)
  with Clock = PausingClock { after, reads_before: each(0..20), pause: each(1s, 4s, 1m) } {
    [a] = burn(["a"], 500, short_run) else panic("there's one")
    expect Exec.signals == [:term] and a.attempts[0].ending == :full_duration
  }
}

test "no pause makes a child that fills a pipe look hung, wherever it falls" (
  at: Tenths,
  reads_before: Reads,
  tenths_paused: u8,
) {
  sim.set_max_delay(0ms)
  when = each(Flood.all)
  plan("a", [flooding_child(when)])
  duration = if when is :summary | :summary_of_errors { 50ms } else { 3s }
  with Clock = PausingClock { after: 100ms * at, reads_before, pause: 100ms * tenths_paused } {
    [a] = burn(["a"], 500, Rules { ..rules, duration, restarts: 0 }) else panic("there's one")
    expect not Exec.signals.has(:kill) and a.attempts[0].ending != :hung
  }
}

test "children that fill their pipes during a pause get the time back, even if they're read late" {
  Exec.register(self_exe, flooding_child(:between_outputs))
  with Net = NarrowReads {},
      Clock = PausingClock { after: 300ms, reads_before: each(0..8), pause: 4s } {
    _ = burn(["a", "b", "c"], 5000, Rules { ..rules, restarts: 0 })
  }

  expect Exec.signals == [:term, :term, :term]
}

// --- Nor does it save one that has hung ---

test "a child that hangs early on is never taken to have finished, wherever a pause falls" {
  // Only a child whose time is up gets SIGTERM.
  plan("a", [hangs(each(1, 2, 4))])
  after = 1s * each(0..5)
  with Clock = PausingClock { after, reads_before: each(0..16), pause: each(2s, 5s, 10s, 1m) } {
    [a] = burn(["a"], 500) else panic("there's one")
    expect a.attempts[0].ending == :hung and Exec.signals[0] == :kill
  }
}

test "output from before the end of the duration never counts, wherever a pause falls" {
  set_time_limit(120s)
  sim.set_max_delay(0ms)
  cases: List<Gaps> = [[], [1], [7], [2, 5], [1, 1, 5]]
  plan("a", [prints_after(each(cases))])
  after = each(0s, 400ms, 800ms, 2800ms, 3s)
  with Clock = PausingClock { after, reads_before: each(0..20), pause: each(1s, 4s, 1m) } {
    [a] = burn(["a"], 500, short_run) else panic("there's one")
    expect Exec.signals == [:kill] and a.attempts[0].ending == :hung
  }
}

test "whatever a hung child writes to standard error, it's killed in time after a pause" (
  at: Tenths,
  reads_before: Reads,
  tenths_paused: u8,
) {
  sim.set_max_delay(0ms)
  var steps = heartbeats(each(0, 1))
  noise = each("", "retrying\n", flood())
  for _ in 0..60 { steps.extend([:stderr(noise), :sleep(500ms)]) }
  plan("a", [Script { steps: steps + [:sleep(1000h)] }])
  (began, pause) = (Clock.monotonic(), 100ms * tenths_paused)
  with Clock = PausingClock { after: 100ms * at, reads_before, pause } {
    [a] = burn(["a"], 500, Rules { ..rules, restarts: 0 }) else panic("there's one")
    expect Exec.signals == [:kill] and a.attempts[0].ending == :hung
  }

  expect Clock.monotonic() - began < pause + rules.hang_after + 100ms
}

test "a child that writes nothing during a pause gets no more time for it" {
  plan("a", [Script { steps: heartbeats(1) + [:sleep(4500ms)] + heartbeats(100) }])
  with Clock = PausingClock { after: 500ms, reads_before: each(0..8), pause: 4s } {
    [a] = burn(["a"], 500, Rules { ..rules, restarts: 0 }) else panic("there's one")
    expect Exec.signals == [:kill] and a.attempts[0].ending == :hung
  }
}

// --- A restart still goes first ---

// On 600 W, b fits once a's surge is over, and a then can't restart until b has finished.
const uneven_pair: List<Server> = [
  Server { name: "a", profile: server },
  Server { name: "b", profile: Profile { ..server, surge: 300 } },
]

test "a node that crashes while the log is blocked restarts ahead of a waiting one" {
  plan("a", [exits(2, 1)])
  with Log = BlockingLog {} { _ = burn_servers(uneven_pair, 600) }
  expect starts() == "a a b"
}

test "a node that crashes during its surge keeps that headroom, wherever a pause falls" {
  plan("a", [exits(each(0..4), 1)])
  after = 1s * each(0..4)
  with Clock = PausingClock { after, reads_before: each(0..16), pause: each(2s, 5s, 1m) } {
    _ = burn_servers(uneven_pair, 600)
    expect starts().starts_with("a a ") and starts().contains("b")
  }
}
