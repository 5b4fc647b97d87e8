// The event loop's tests, apart from those in holdups.tests.
import exec { FakeStreams, Script, ScriptStep, Scripts }
import sim
import system { FakeLog }
import unix { FakeTerminal }
import ./burn_in { Server }
import ./child_scripts { Gaps, chatters, exits, full_run, hangs, healthy, heartbeats, prints_after }
import ./fake_ports { PausingClock, SlowClock }
import ./nodes { Rules, Status }
import ./scripted_runs {
  burn, burn_servers, healthy_children, plan, rules, server, short_run, starts, statuses,
}

with Exec, Scripts = healthy_children(),
  Net = FakeStreams.new(),
  Log = FakeLog.new(),
  Terminal = FakeTerminal { attached: false }

// --- Whole runs ---

test "nodes run side by side, and their starts are staggered by the ramp" {
  began = Clock.monotonic()
  expect burn(["a", "b", "c"], 1100).all(node => node.phase is :passed and node.restarts() == 0)

  // Two can surge together, and the third waits for their ramp.
  expect (Clock.monotonic() - began).seconds() == 4 + 11
  expect Exec.signals == [:term, :term, :term]
}

test "a node that crashes and then hangs passes on its last restart, ahead of a waiting node" {
  plan("a", [exits(5, 3), hangs(2)])
  [a, b] = burn(["a", "b"], 600) else panic("there are two")
  expect starts() == "a a a b" and a.phase == :passed and b.phase == :passed
  expect statuses(a) == [:exited(3), :killed(9), :exited(0)]
  expect a.attempts.map(attempt => attempt.ending) == [:early, :hung, :full_duration]
}

test "a node that uses up its restarts fails, with every status" {
  plan("a", [exits(9, 0), healthy(code: 7), Script { steps: full_run() }])
  [a, b] = burn(["a", "b"], 5000) else panic("there are two")
  expect a.phase == :failed and statuses(a) == [:exited(0), :exited(7), :killed(15)]
  expect b.phase == :passed
}

test "the log has each start, surge window, failure and restart" {
  last_words: List<ScriptStep> = [:stderr("warming up\nbad "), :sleep(1s), :stderr("DIMM\n")]
  plan("a", [Script { steps: heartbeats(1) + last_words, code: 3 }, hangs(3), exits(5, 1)])
  _ = burn(["a", "b"], 600)
  expect Log.lines.join("\n") == """
    info: start at="0:00:00.0" node="a" rack_watts=600
    info: surge at="0:00:00.0" node="a" rack_watts=600 until="0:00:04.0"
    warn: failure at="0:00:02.0" node="a" rack_watts=200 child="ended early after 2s: exit code 3" said="bad DIMM"
    info: restart at="0:00:02.0" node="a" rack_watts=600 restart=1
    info: surge at="0:00:02.0" node="a" rack_watts=600 until="0:00:06.0"
    warn: hang at="0:00:07.0" node="a" rack_watts=400
    warn: failure at="0:00:07.0" node="a" rack_watts=200 child="hung after 5s: signal 9"
    info: restart at="0:00:07.0" node="a" rack_watts=600 restart=2
    info: surge at="0:00:07.0" node="a" rack_watts=600 until="0:00:11.0"
    error: failed at="0:00:12.0" node="a" rack_watts=200 child="ended early after 5s: exit code 1"
    info: start at="0:00:12.0" node="b" rack_watts=600
    info: surge at="0:00:12.0" node="b" rack_watts=600 until="0:00:16.0"
    info: passed at="0:00:23.0" node="b" rack_watts=200
    """
}

// --- Hangs ---

test "a child that won't exit when it's asked to is killed" {
  plan("a", [Script { steps: heartbeats(60), ignores_signals: true }])
  expect statuses(burn(["a"], 500)[0]) == [:killed(9), :exited(0)]
}

test "a child that exits just as it's killed keeps its exit code, and is restarted" {
  code = each(0, 5)
  plan("a", [Script { steps: heartbeats(1) + [:sleep(3s)], code }])
  Exec.signal.answer_next(:done)  // Its own exit comes before the kill takes effect.
  [a] = burn(["a"], 500) else panic("there's one")
  expect statuses(a) == [:exited(code), :exited(0)] and a.attempts[0].ending == :hung
}

test "a child that only prints errors has hung, though it would exit cleanly in time" {
  working = each(0, 2)
  var steps = heartbeats(working)
  for _ in working..11 { steps.extend([:stderr("retrying\n"), :sleep(1s)]) }
  plan("a", [Script { ..healthy(), steps }])
  [a] = burn(["a"], 500) else panic("there's one")
  expect statuses(a) == [:killed(9), :exited(0)] and a.attempts[0].ending == :hung
}

test "a child that prints one line and then nothing has hung, however short the duration" {
  plan("a", [hangs(1)])
  [a] = burn(["a"], 500, short_run) else panic("there's one")
  expect Exec.signals == [:kill] and a.phase == :failed
  expect a.attempts[0].ending == :hung and a.attempts[0].ran.seconds() == 30
}

test "a hung child is killed even if another never stops printing" {
  plan("a", [hangs(1)])
  plan("b", [chatters()])
  with Clock = SlowClock {} { _ = tasks.limit_waits(4500ms, () => burn(["a", "b"], 5000)) }
  expect starts() == "a b a"
}

// --- The end of the duration ---

test "a child is asked to exit at its first output after the duration, or else has hung" (
  gaps: Gaps,
) {
  sim.set_max_delay(0ms)
  plan("a", [prints_after(gaps)])
  printed_at = List.filled_by(gaps.size + 1, count => 400ms * gaps[..count].sum(gap => Int(gap)))
  (signal, due) = match printed_at.first_where(at => at > short_run.duration) {
    some(at) => (unix.SignalKind.term, at)
    none => (unix.SignalKind.kill, printed_at[gaps.size] + short_run.hang_after)
  }

  began = Clock.monotonic()
  _ = burn(["a"], 500, short_run)
  expect Exec.signals == [signal] and due <= Clock.monotonic() - began < due + 100ms
}

test "a child is asked to exit even if its pipe is never empty, and so is its quiet neighbor" {
  plan("a", [prints_after([8])])
  plan("b", [chatters()])
  with Clock = SlowClock {} {
    _ = tasks.limit_waits(3500ms, () => burn(["a", "b"], 5000, short_run))
  }

  expect Exec.signals == [:term, :term]
}

// None of these ends just as a child of `prints_after` prints.
table OwnDuration | length: Duration? {
  blank           | none
  tiny            | 1us
  shorter         | 1s
  longer          | 5s
  endless         | forever
}

test "each child is asked to exit at its first output after its own node's duration" (
  plans: [(OwnDuration, Gaps); 3],
) {
  sim.set_max_delay(0ms)
  var servers = List<Server>()
  for at, (own, gaps) in plans {
    plan("n{at}", [prints_after(gaps)])
    servers.push(Server { name: "n{at}", profile: server, duration: own.length })
  }

  for at, node in burn_servers(servers, 5000, short_run) {
    (own, gaps) = plans[at]
    printed_at = List.filled_by(gaps.size + 1, count => 400ms * gaps[..count].sum(gap => Int(gap)))
    [child] = node.attempts else panic("there are no restarts")
    if printed_at.first_where(time => time > (own.length else short_run.duration)) is some(due) {
      expect child.ending == :full_duration and child.status == :killed(15)
      ended = "error: failed at=\"{journal.clock_time(due)}\" node=\"{node.name}\""
      expect Log.lines.any(line => line.starts_with(ended))
    } else {
      expect child.ending == :hung
    }
  }
}

// --- Starts that fail ---

test "if a start fails with no child running, the run ends, and no attempt is used" {
  Exec.spawn.answer_next(each(:not_runnable, :failed(:missing)))
  nodes = burn(["a", "b"], 5000)
  expect Exec.spawn.calls.size == 1
  expect nodes.all(node => node.phase is :waiting and node.attempts == [])
}

test "a restart that can't be started waits for another child to end, and still goes first" {
  // c would fit once b's surge is over, but it has to wait with a until b has finished.
  plan("a", [exits(2, 3), Script { runnable: false }])
  began = Clock.monotonic()
  [a, b, c] = burn(["a", "b", "c"], 1100) else panic("there are three")
  expect starts() == "a b a a c" and (Clock.monotonic() - began).seconds() == 11 + 11
  expect [a, b, c].all(node => node.phase is :passed)
  expect statuses(a) == [:exited(3), :exited(0)] and a.restarts() == 1
}

type Start = refused | crashes
type Starts = List<Start> where it.size <= 4

test "whichever starts are refused, a node is judged by its own children alone" (
  plans: [Starts; 3],
  is_tight: Bool,
) {
  names: List<Text> = ["a", "b", "c"]
  for at, name in names {
    plan(name, plans[at].map(start => if start is :refused {
      Script { runnable: false }
    } else {
      exits(2, 1)
    }))
  }

  nodes = burn(names, if is_tight { 900 } else { 5000 })
  var was_last_refused = false
  for at, node in nodes {
    // Once its plan is used up, a node's next child is healthy.
    tries = Exec.calls.count(words => words.last() == node.name)
    crashes = plans[at].first_items(tries).count(start => start is :crashes)
    var expected = List.filled(crashes, Status.exited(1))
    if tries > plans[at].size { expected.push(:exited(0)) }
    expect statuses(node) == expected and node.restarts() == max(expected.size - 1, 0)
    expect (node.phase is :failed) == (crashes > rules.restarts)
    if starts().ends_with(node.name) { was_last_refused = plans[at].get(tries - 1) == :refused }
  }

  // The run only ends early at a start that's refused.
  expect was_last_refused or nodes.all(node => node.phase is :passed | :failed)
}

test "the log has the node and the reason for a failed start, and doesn't call it a restart" {
  plan("a", [exits(2, 3), Script { runnable: false }])
  [a] = burn(["a"], 500) else panic("there's one")
  expect a.phase == :restarting and a.restarts() == 0
  expect Log.lines[3..]
    == [`warn: not_started at="0:00:02.0" node="a" rack_watts=100 reason="it isn't a program"`]
}

// --- Children that outlive their kill ---

test "a child that outlives its kill keeps its power from the other nodes" {
  plan("a", [hangs(1)])
  Exec.signal.answer_next(:done)  // The kill has no effect.
  [a, b] = burn(["a", "b"], 600) else panic("there are two")
  expect a.phase == :stuck and statuses(a) == [:never_exited] and b.phase == :waiting
}

test "a killed child is looked for again if that fails, and is stuck if it can't be in 10 s" {
  failures = each(1, 2000)
  plan("a", [hangs(1)])
  for _ in 0..failures { Exec.take_adopted.answer_next(:failed(:other)) }
  [a] = burn(["a"], 500) else panic("there's one")
  expect statuses(a) == if failures == 1 { [:killed(9), :exited(0)] } else { [:never_exited] }
}

test "no child is started if this machine couldn't show that it had outlived its kill" {
  Exec.adopt_orphans.answer_next(:failed(:unsupported))
  [a] = burn(["a"], 500) else panic("there's one")
  expect Exec.calls == [] and a.phase == :waiting
}

// --- Interruptions ---

test "canceling the run kills the children, and passes nobody" {
  nodes = tasks.limit_waits(3s, () => burn(["a", "b", "c"], 1100))
  expect starts() == "a b" and Exec.signals == [:kill, :kill]
  expect nodes.all(node => node.phase is not :passed | :failed)
}

test "a start that's cut short by canceling the run doesn't use up an attempt" {
  // The second look at the clock is the last before the first child is started.
  with Clock = PausingClock { reads_before: 1, pause: 2s } {
    Exec.spawn.answer_next(:canceled)
    [a] = tasks.limit_waits(1s, () => burn(["a"], 500)) else panic("there's one")
    expect Exec.spawn.calls.size == 1 and a.attempts == [] and a.phase == :waiting
  }
}

// What a healthy child is doing when a shutdown ends it.
type Doing = starting | running | exiting
type Lead = u8 where 1 <= it < 20

test "a shutdown fails no node whose child it reaches up to 20 ms sooner" (
  children: [(Doing, Lead, u8); 3],
) {
  sim.set_max_delay(0ms)
  var servers = List<Server>()
  for at, (doing, lead, code) in children {
    seconds = if doing is :starting { 0 } else { 2 }
    steps = heartbeats(seconds) + [:sleep(2500ms - 1s * seconds - 1ms * lead)]
    plan("n{at}", [Script { steps, code, ignores_signals: true }])
    duration = if doing is :exiting { 500ms } else { 1h }
    servers.push(Server { name: "n{at}", profile: server, duration })
  }

  nodes =
    tasks.limit_waits(2500ms, () => burn_servers(servers, 5000, Rules { ..rules, restarts: 0 }))
  for at, node in nodes {
    // A script only reaches its exit when it's waited for, so the kill can get ahead of a pass.
    (doing, _, code) = children[at]
    has_earned_pass = doing is :exiting and code == 0
    expect node.attempts == [] or (has_earned_pass and node.phase is :passed)
  }
}
