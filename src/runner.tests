// These tests run the event loop on scripted children, in simulated time.
import exec { FakeExec, FakeStreams, Script, ScriptStep, Scripts }
import net
import sim
import system { FakeLog }
import unix { FakeTerminal }
import ./burn_in { Server }
import ./nodes { Rules }
import ./power { Profile, Watts }

const self_exe = "/proc/self/exe"
const server = Profile { idle: 100, surge: 500, stress: 300, ramp: 4s }
const rules = Rules { duration: 10s, restarts: 2, hang_after: 3s }

fn heartbeats(seconds: Int) -> List<ScriptStep> {
  var steps = List<ScriptStep>()
  for _ in 0..seconds { steps.extend([:stdout("alive\n"), :sleep(1s)]) }
  steps
}

// Runs for 11 seconds, and prints half a second after its duration.
fn full_run() -> List<ScriptStep> {
  heartbeats(10) + [:sleep(500ms), :stdout("alive\n"), :sleep(500ms)]
}

// A script can't handle SIGTERM, so this one ignores it, and exits by itself soon after.
fn healthy(code: Int = 0) -> Script { Script { steps: full_run(), ignores_signals: true, code } }

fn exits(seconds: Int, code: Int) -> Script { Script { steps: heartbeats(seconds), code } }

fn hangs(seconds: Int) -> Script {
  Script { steps: heartbeats(seconds) + [:sleep(1000h)], ignores_signals: true }
}

fn healthy_children() -> FakeExec {
  var fake = FakeExec.new()
  fake.register(self_exe, healthy())
  fake
}

with Exec, Scripts = healthy_children(),
  Net = FakeStreams.new(),
  Log = FakeLog.new(),
  Terminal = FakeTerminal { attached: false }

fn plan(node: Text, scripts: [Script]) {
  for script in scripts { Exec.register_once(self_exe, script, [node]) }
}

fn burn_servers(servers: [Server], breaker: Watts, limits: Rules = rules) -> List<Node> {
  var runner = Runner.new(BurnIn.new(servers, breaker, limits), :simulated(servers.map(_ => [])))
  runner.run()
  runner.finish()
}

fn burn(names: [Text], breaker: Watts, limits: Rules = rules) -> List<Node> {
  burn_servers(names.map(name => Server { name, profile: server }), breaker, limits)
}

fn starts() -> Text { Exec.calls.map(words => words[words.size - 1]).join(" ") }
fn statuses(node: Node) -> List<Status> { node.attempts.map(attempt => attempt.status) }

test "nodes run side by side, and their starts are staggered by the ramp" {
  began = Clock.monotonic()
  expect burn(["a", "b", "c"], 1100).all(node => node.phase is :passed and node.restarts() == 0)

  // Two can surge together, and the third waits for their ramp.
  expect (Clock.monotonic() - began).seconds() == 4 + 11
  expect Exec.signals == [:term, :term, :term]
}

test "a node that crashes and then hangs passes on its last restart, ahead of a waiting node" {
  plan("a", [exits(5, 3), hangs(2)])
  [a, b] = burn(["a", "b"], 600) else panic("there are two")
  expect starts() == "a a a b" and a.phase == :passed and b.phase == :passed
  expect statuses(a) == [:exited(3), :killed(9), :exited(0)]
  expect a.attempts.map(attempt => attempt.ending) == [:early, :hung, :full_duration]
}

test "a node that uses up its restarts fails, with every status" {
  plan("a", [exits(9, 0), healthy(code: 7), Script { steps: full_run() }])
  [a, b] = burn(["a", "b"], 5000) else panic("there are two")
  expect a.phase == :failed and statuses(a) == [:exited(0), :exited(7), :killed(15)]
  expect b.phase == :passed
}

test "a child that won't exit when it's asked to is killed" {
  plan("a", [Script { steps: heartbeats(60), ignores_signals: true }])
  expect statuses(burn(["a"], 500)[0]) == [:killed(9), :exited(0)]
}

test "a child that exits just as it's killed keeps its exit code, and is restarted" {
  code = each(0, 5)
  plan("a", [Script { steps: heartbeats(1) + [:sleep(3s)], code }])
  Exec.signal.answer_next(:done)  // Its own exit comes before the kill takes effect.
  [a] = burn(["a"], 500) else panic("there's one")
  expect statuses(a) == [:exited(code), :exited(0)] and a.attempts[0].ending == :hung
}

test "a child that only prints errors has hung, though it would exit cleanly in time" {
  working = each(0, 2)
  var steps = heartbeats(working)
  for _ in working..11 { steps.extend([:stderr("retrying\n"), :sleep(1s)]) }
  plan("a", [Script { ..healthy(), steps }])
  [a] = burn(["a"], 500) else panic("there's one")
  expect statuses(a) == [:killed(9), :exited(0)] and a.attempts[0].ending == :hung
}

// A child can be silent for all of this duration without missing its deadline.
const short_run = Rules { duration: 3s, restarts: 0, hang_after: 30s }

test "a child that prints one line and then nothing has hung, however short the duration" {
  plan("a", [hangs(1)])
  [a] = burn(["a"], 500, short_run) else panic("there's one")
  expect Exec.signals == [:kill] and a.phase == :failed
  expect a.attempts[0].ending == :hung and a.attempts[0].ran.seconds() == 30
}

// Slows the event loop, so that it can't keep up with a child that prints every millisecond.
data SlowClock {}

SlowClock is Clock {
  fn monotonic(self) -> MonotonicTime {
    Sim.delay(2)
    Clock.monotonic()
  }

  forward now, monotonic_micros
}

// Prints every millisecond for 6 seconds.
fn chatters() -> Script {
  var steps = List<ScriptStep>()
  for _ in 0..6000 { steps.extend([:stdout("alive\n"), :sleep(1ms)]) }
  Script { steps }
}

test "a child is asked to exit even if its pipe is never empty, and so is its quiet neighbor" {
  plan("a", [prints_after([8])])
  plan("b", [chatters()])
  with Clock = SlowClock {} {
    _ = tasks.limit_waits(3500ms, () => burn(["a", "b"], 5000, short_run))
  }

  expect Exec.signals == [:term, :term]
}

test "a hung child is killed even if another never stops printing" {
  plan("a", [hangs(1)])
  plan("b", [chatters()])
  with Clock = SlowClock {} { _ = tasks.limit_waits(4500ms, () => burn(["a", "b"], 5000)) }
  expect starts() == "a b a"
}

test "if a start fails with no child running, the run ends, and no attempt is used" {
  Exec.spawn.answer_next(each(:not_runnable, :failed(:missing)))
  nodes = burn(["a", "b"], 5000)
  expect Exec.spawn.calls.size == 1
  expect nodes.all(node => node.phase is :waiting and node.attempts == [])
}

test "a restart that can't be started waits for another child to end, and still goes first" {
  // c would fit once b's surge is over, but it has to wait with a until b has finished.
  plan("a", [exits(2, 3), Script { runnable: false }])
  began = Clock.monotonic()
  [a, b, c] = burn(["a", "b", "c"], 1100) else panic("there are three")
  expect starts() == "a b a a c" and (Clock.monotonic() - began).seconds() == 11 + 11
  expect [a, b, c].all(node => node.phase is :passed)
  expect statuses(a) == [:exited(3), :exited(0)] and a.restarts() == 1
}

type Start = refused | crashes
type Starts = List<Start> where it.size <= 4

test "whichever starts are refused, a node is judged by its own children alone" (
  plans: [Starts; 3],
  is_tight: Bool,
) {
  names: List<Text> = ["a", "b", "c"]
  for at, name in names {
    plan(name, plans[at].map(start => if start is :refused {
      Script { runnable: false }
    } else {
      exits(2, 1)
    }))
  }

  nodes = burn(names, if is_tight { 900 } else { 5000 })
  var was_last_refused = false
  for at, node in nodes {
    // Once its plan is used up, a node's next child is healthy.
    tries = Exec.calls.count(words => words.last() == node.name)
    crashes = plans[at].first_items(tries).count(start => start is :crashes)
    var expected = List.filled(crashes, Status.exited(1))
    if tries > plans[at].size { expected.push(:exited(0)) }
    expect statuses(node) == expected and node.restarts() == max(expected.size - 1, 0)
    expect (node.phase is :failed) == (crashes > rules.restarts)
    if starts().ends_with(node.name) { was_last_refused = plans[at].get(tries - 1) == :refused }
  }

  // The run only ends early at a start that's refused.
  expect was_last_refused or nodes.all(node => node.phase is :passed | :failed)
}

test "a child that outlives its kill keeps its power from the other nodes" {
  plan("a", [hangs(1)])
  Exec.signal.answer_next(:done)  // The kill has no effect.
  [a, b] = burn(["a", "b"], 600) else panic("there are two")
  expect a.phase == :stuck and statuses(a) == [:never_exited] and b.phase == :waiting
}

test "a killed child is looked for again if that fails, and is stuck if it can't be in 10 s" {
  failures = each(1, 2000)
  plan("a", [hangs(1)])
  for _ in 0..failures { Exec.take_adopted.answer_next(:failed(:other)) }
  [a] = burn(["a"], 500) else panic("there's one")
  expect statuses(a) == if failures == 1 { [:killed(9), :exited(0)] } else { [:never_exited] }
}

test "no child is started if this machine couldn't show that it had outlived its kill" {
  Exec.adopt_orphans.answer_next(:failed(:unsupported))
  [a] = burn(["a"], 500) else panic("there's one")
  expect Exec.calls == [] and a.phase == :waiting
}

test "canceling the run kills the children, and passes nobody" {
  nodes = tasks.limit_waits(3s, () => burn(["a", "b", "c"], 1100))
  expect starts() == "a b" and Exec.signals == [:kill, :kill]
  expect nodes.all(node => node.phase is not :passed | :failed)
}

// What a healthy child is doing when a shutdown ends it.
type Doing = starting | running | exiting
type Lead = u8 where 1 <= it < 20

test "a shutdown fails no node whose child it reaches up to 20 ms sooner" (
  children: [(Doing, Lead, u8); 3],
) {
  sim.set_max_delay(0ms)
  var servers = List<Server>()
  for at, (doing, lead, code) in children {
    seconds = if doing is :starting { 0 } else { 2 }
    steps = heartbeats(seconds) + [:sleep(2500ms - 1s * seconds - 1ms * lead)]
    plan("n{at}", [Script { steps, code, ignores_signals: true }])
    duration = if doing is :exiting { 500ms } else { 1h }
    servers.push(Server { name: "n{at}", profile: server, duration })
  }

  burn_in = BurnIn.new(servers, 5000, Rules { ..rules, restarts: 0 })
  var runner = Runner.new(burn_in, :simulated(servers.map(_ => [])))
  tasks.limit_waits(2500ms, () => runner.run())
  runner.wind_down()
  for at, node in runner.finish() {
    // A script only reaches its exit when it's waited for, so the kill can get ahead of a pass.
    (doing, _, code) = children[at]
    has_earned_pass = doing is :exiting and code == 0
    expect node.attempts == [] or (has_earned_pass and node.phase is :passed)
  }
}

// Holds the event loop up just after one of its looks at the clock, while the children carry on.
// The looks are counted from `after` the first one.
shared type PausingClock {
  reads_before: Int,
  pause: Duration,
  after: Duration = 0s,
  began: MonotonicTime? = none,
}

PausingClock is Clock {
  fn monotonic(edit self) -> MonotonicTime {
    now = Clock.monotonic()
    began = @began else now
    @began = began
    if now - began < @after { return now }
    if @reads_before == 0 { Sim.delay(@pause.ms()) }
    @reads_before -= 1
    now
  }

  forward now, monotonic_micros
}

test "a start that's cut short by canceling the run doesn't use up an attempt" {
  // The second look at the clock is the last before the first child is started.
  with Clock = PausingClock { reads_before: 1, pause: 2s } {
    Exec.spawn.answer_next(:canceled)
    [a] = tasks.limit_waits(1s, () => burn(["a"], 500)) else panic("there's one")
    expect Exec.spawn.calls.size == 1 and a.attempts == [] and a.phase == :waiting
  }
}

test "a pause while the children are being started doesn't make one look hung" {
  sim.set_max_delay(0ms)  // Otherwise a script begins late, and the pause would hold it up too.

  // These take a second to begin.
  Exec.register(self_exe, Script { ..healthy(), steps: [ScriptStep.sleep(1s)] + heartbeats(60) })
  with Clock = PausingClock { after: 1s * each(0..4), reads_before: each(0..20), pause: 4s } {
    nodes = tasks.limit_waits(9s, () => burn(["a", "b"], 5000))
    expect nodes.all(node => node.phase is :running(_, _, _) and node.attempts == [])
  }
}

test "a child that hangs early on is never taken to have finished, wherever a pause falls" {
  // Only a child whose time is up gets SIGTERM.
  plan("a", [hangs(each(1, 2, 4))])
  after = 1s * each(0..5)
  with Clock = PausingClock { after, reads_before: each(0..16), pause: each(2s, 5s, 10s, 1m) } {
    [a] = burn(["a"], 500) else panic("there's one")
    expect a.attempts[0].ending == :hung and Exec.signals[0] == :kill
  }
}

// A real wait only reads from so many children, about 128. With this, it reads from one, since the
// ten reads that follow any output find nothing.
type NarrowReads { skips: Int = 0 }

NarrowReads is Net {
  fn read_some(edit self, c: net.Conn, edit into: List<u8>, max_bytes: Int) -> Net.read_some {
    @skips -= 1
    if @skips >= 0 { return :ok(0) }
    answer = Net.read_some(c, edit into, max_bytes)
    if answer is :ok(size) and size > 0 { @skips = 10 }
    answer
  }

  forward listen,
    listen_as,
    accept,
    connect,
    connect_public,
    read,
    write,
    write_pieces,
    write_counted,
    peek,
    write_some,
    wait_for_any,
    wait_for_close,
    bytes_written,
    unacked_bytes,
    peer_key,
    cancel_on_close,
    shutdown,
    cancel_holder,
    close,
    reset_on_close,
    is_open,
    keep_open,
    attach_to_task
}

test "a second pause doesn't fail the children that haven't been heard since the first" {
  set_time_limit(120s)
  Exec.register(self_exe, exits(100, 0))
  (after, at) = (1s * each(0..3), each(0..60))
  with Net = NarrowReads {}, Clock = PausingClock { after, reads_before: at, pause: 4s } {
    with Clock = PausingClock { after, reads_before: at + each(1..8), pause: 2s } {
      _ = burn(["a", "b", "c", "d", "e"], 5000, Rules { ..rules, duration: 3s, restarts: 0 })
    }
  }

  expect Exec.signals == [:term, :term, :term, :term, :term]
}

// The time between two outputs, in steps of 400 ms, so that none falls just as `short_run` ends.
type Gap = u8 where 1 <= it <= 9
type Gaps = List<Gap> where it.size <= 4

// Prints at once and after each gap, and then hangs. Any signal ends it.
fn prints_after(gaps: Gaps) -> Script {
  var steps: List<ScriptStep> = [:stdout("alive\n")]
  for gap in gaps { steps.extend([:sleep(400ms * gap), :stdout("alive\n")]) }
  Script { steps: steps + [:sleep(1000h)] }
}

test "a child is asked to exit at its first output after the duration, or else has hung" (
  gaps: Gaps,
) {
  sim.set_max_delay(0ms)
  plan("a", [prints_after(gaps)])
  printed_at = List.filled_by(gaps.size + 1, count => 400ms * gaps[..count].sum(gap => Int(gap)))
  (signal, due) = match printed_at.first_where(at => at > short_run.duration) {
    some(at) => (unix.SignalKind.term, at)
    none => (unix.SignalKind.kill, printed_at[gaps.size] + short_run.hang_after)
  }

  began = Clock.monotonic()
  _ = burn(["a"], 500, short_run)
  expect Exec.signals == [signal] and due <= Clock.monotonic() - began < due + 100ms
}

// None of these ends just as a child of `prints_after` prints.
table OwnDuration | length: Duration? {
  blank           | none
  tiny            | 1us
  shorter         | 1s
  longer          | 5s
  endless         | forever
}

test "each child is asked to exit at its first output after its own node's duration" (
  plans: [(OwnDuration, Gaps); 3],
) {
  sim.set_max_delay(0ms)
  var servers = List<Server>()
  for at, (own, gaps) in plans {
    plan("n{at}", [prints_after(gaps)])
    servers.push(Server { name: "n{at}", profile: server, duration: own.length })
  }

  for at, node in burn_servers(servers, 5000, short_run) {
    (own, gaps) = plans[at]
    printed_at = List.filled_by(gaps.size + 1, count => 400ms * gaps[..count].sum(gap => Int(gap)))
    [child] = node.attempts else panic("there are no restarts")
    if printed_at.first_where(time => time > (own.length else short_run.duration)) is some(due) {
      expect child.ending == :full_duration and child.status == :killed(15)
      ended = "error: failed at=\"{journal.clock_time(due)}\" node=\"{node.name}\""
      expect Log.lines.any(line => line.starts_with(ended))
    } else {
      expect child.ending == :hung
    }
  }
}

test "output from before the end of the duration never counts, wherever a pause falls" {
  set_time_limit(120s)
  sim.set_max_delay(0ms)
  cases: List<Gaps> = [[], [1], [7], [2, 5], [1, 1, 5]]
  plan("a", [prints_after(each(cases))])
  after = each(0s, 400ms, 800ms, 2800ms, 3s)
  with Clock = PausingClock { after, reads_before: each(0..20), pause: each(1s, 4s, 1m) } {
    [a] = burn(["a"], 500, short_run) else panic("there's one")
    expect Exec.signals == [:kill] and a.attempts[0].ending == :hung
  }
}

test "a child that keeps printing is asked to exit, wherever a pause falls" {
  plan("a", [exits(100, 0)])
  after = 1s * each(0..5)
  with Clock = PausingClock { after, reads_before: each(0..20), pause: each(1s, 4s, 1m) } {
    [a] = burn(["a"], 500, short_run) else panic("there's one")
    expect Exec.signals == [:term] and a.attempts[0].ending == :full_duration
  }
}

// These are more than a pipe holds, so a child has to wait for them to be read.
fn flood() -> Text { "x".repeat(100_000) }

// A healthy child floods a pipe at one of these points, and then takes most of its time to respond.
type Flood = before_first_output | between_outputs | summary | summary_of_errors

fn flooding_child(when: Flood) -> Script {
  burst: List<ScriptStep> = [
    :sleep(500ms),
    if when is :summary { :stdout(flood()) } else { :stderr(flood()) },
    :sleep(2s),
  ]
  steps = match when {
    :before_first_output => burst + heartbeats(100)
    :between_outputs => heartbeats(1)[..1] + burst + heartbeats(100)
    :summary | :summary_of_errors =>
      [ScriptStep.stdout("alive\n"), :sleep(100ms), :stdout("alive\n")] + burst
  }

  Script { steps, ignores_signals: when is :summary | :summary_of_errors }
}

type Tenths = u8 where it <= 30
type Reads = u8 where it <= 8

test "no pause makes a child that fills a pipe look hung, wherever it falls" (
  at: Tenths,
  reads_before: Reads,
  tenths_paused: u8,
) {
  sim.set_max_delay(0ms)
  when = each(Flood.all)
  plan("a", [flooding_child(when)])
  duration = if when is :summary | :summary_of_errors { 50ms } else { 3s }
  with Clock = PausingClock { after: 100ms * at, reads_before, pause: 100ms * tenths_paused } {
    [a] = burn(["a"], 500, Rules { ..rules, duration, restarts: 0 }) else panic("there's one")
    expect not Exec.signals.has(:kill) and a.attempts[0].ending != :hung
  }
}

test "whatever a hung child writes to standard error, it's killed in time after a pause" (
  at: Tenths,
  reads_before: Reads,
  tenths_paused: u8,
) {
  sim.set_max_delay(0ms)
  var steps = heartbeats(each(0, 1))
  noise = each("", "retrying\n", flood())
  for _ in 0..60 { steps.extend([:stderr(noise), :sleep(500ms)]) }
  plan("a", [Script { steps: steps + [:sleep(1000h)] }])
  (began, pause) = (Clock.monotonic(), 100ms * tenths_paused)
  with Clock = PausingClock { after: 100ms * at, reads_before, pause } {
    [a] = burn(["a"], 500, Rules { ..rules, restarts: 0 }) else panic("there's one")
    expect Exec.signals == [:kill] and a.attempts[0].ending == :hung
  }

  expect Clock.monotonic() - began < pause + rules.hang_after + 100ms
}

test "a child that writes nothing during a pause gets no more time for it" {
  plan("a", [Script { steps: heartbeats(1) + [:sleep(4500ms)] + heartbeats(100) }])
  with Clock = PausingClock { after: 500ms, reads_before: each(0..8), pause: 4s } {
    [a] = burn(["a"], 500, Rules { ..rules, restarts: 0 }) else panic("there's one")
    expect Exec.signals == [:kill] and a.attempts[0].ending == :hung
  }
}

test "children that fill their pipes during a pause get the time back, even if they're read late" {
  Exec.register(self_exe, flooding_child(:between_outputs))
  with Net = NarrowReads {},
      Clock = PausingClock { after: 300ms, reads_before: each(0..8), pause: 4s } {
    _ = burn(["a", "b", "c"], 5000, Rules { ..rules, restarts: 0 })
  }

  expect Exec.signals == [:term, :term, :term]
}

// On 600 W, b fits once a's surge is over, and a then can't restart until b has finished.
const uneven_pair: List<Server> = [
  Server { name: "a", profile: server },
  Server { name: "b", profile: Profile { ..server, surge: 300 } },
]

// Holds the event loop up as it logs the first surge, as a full pipe would.
shared type BlockingLog { has_blocked: Bool = false }

BlockingLog is Log {
  fn record(edit self, record: system.LogRecord) {
    if record.message == "surge" and not @has_blocked {
      @has_blocked = true
      Sim.delay(5000)
    }
  }

  forward line, is_enabled
}

test "a node that crashes while the log is blocked restarts ahead of a waiting one" {
  plan("a", [exits(2, 1)])
  with Log = BlockingLog {} { _ = burn_servers(uneven_pair, 600) }
  expect starts() == "a a b"
}

test "a node that crashes during its surge keeps that headroom, wherever a pause falls" {
  plan("a", [exits(each(0..4), 1)])
  after = 1s * each(0..4)
  with Clock = PausingClock { after, reads_before: each(0..16), pause: each(2s, 5s, 1m) } {
    _ = burn_servers(uneven_pair, 600)
    expect starts().starts_with("a a ") and starts().contains("b")
  }
}

test "the log has the node and the reason for a failed start, and doesn't call it a restart" {
  plan("a", [exits(2, 3), Script { runnable: false }])
  [a] = burn(["a"], 500) else panic("there's one")
  expect a.phase == :restarting and a.restarts() == 0
  expect Log.lines[3..]
    == [`warn: not_started at="0:00:02.0" node="a" rack_watts=100 reason="it isn't a program"`]
}

test "the log has each start, surge window, failure and restart" {
  last_words: List<ScriptStep> = [:stderr("warming up\nbad "), :sleep(1s), :stderr("DIMM\n")]
  plan("a", [Script { steps: heartbeats(1) + last_words, code: 3 }, hangs(3), exits(5, 1)])
  _ = burn(["a", "b"], 600)
  expect Log.lines.join("\n") == """
    info: start at="0:00:00.0" node="a" rack_watts=600
    info: surge at="0:00:00.0" node="a" rack_watts=600 until="0:00:04.0"
    warn: failure at="0:00:02.0" node="a" rack_watts=200 child="ended early after 2s: exit code 3" said="bad DIMM"
    info: restart at="0:00:02.0" node="a" rack_watts=600 restart=1
    info: surge at="0:00:02.0" node="a" rack_watts=600 until="0:00:06.0"
    warn: hang at="0:00:07.0" node="a" rack_watts=400
    warn: failure at="0:00:07.0" node="a" rack_watts=200 child="hung after 5s: signal 9"
    info: restart at="0:00:07.0" node="a" rack_watts=600 restart=2
    info: surge at="0:00:07.0" node="a" rack_watts=600 until="0:00:11.0"
    error: failed at="0:00:12.0" node="a" rack_watts=200 child="ended early after 5s: exit code 1"
    info: start at="0:00:12.0" node="b" rack_watts=600
    info: surge at="0:00:12.0" node="b" rack_watts=600 until="0:00:16.0"
    info: passed at="0:00:23.0" node="b" rack_watts=200
    """
}
