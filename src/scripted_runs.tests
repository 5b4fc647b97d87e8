// Runs the event loop on scripted children, in simulated time.
import exec { FakeExec, Script, Scripts }
import tasks
import ./burn_in { BurnIn, Server }
import ./child_scripts { healthy }
import ./nodes { Node, Rules, Status }
import ./power { Profile, Watts }
import ./runner { Runner }

pub const self_exe = "/proc/self/exe"
pub const server = Profile { idle: 100, surge: 500, stress: 300, ramp: 4s }
pub const rules = Rules { duration: 10s, restarts: 2, hang_after: 3s }

// A child can be silent for all of this duration without missing its deadline.
pub const short_run = Rules { duration: 3s, restarts: 0, hang_after: 30s }

pub fn healthy_children() -> FakeExec {
  var fake = FakeExec.new()
  fake.register(self_exe, healthy())
  fake
}

// `plan` and `starts` reach into this fake. Each file of tests provides one of its own.
with Exec, Scripts = healthy_children()

pub fn plan(node: Text, scripts: [Script]) {
  for script in scripts { Exec.register_once(self_exe, script, [node]) }
}

// The run ends as main's does, even if the caller cancels it.
pub fn burn_servers(servers: [Server], breaker: Watts, limits: Rules = rules) -> List<Node> {
  var runner = Runner.new(BurnIn.new(servers, breaker, limits), :simulated(servers.map(_ => [])))
  runner.run()
  tasks.uncanceled(forever, () => runner.wind_down())
  results = runner.close()
  runner.finish()
  results
}

pub fn burn(names: [Text], breaker: Watts, limits: Rules = rules) -> List<Node> {
  burn_servers(names.map(name => Server { name, profile: server }), breaker, limits)
}

pub fn starts() -> Text { Exec.calls.map(words => words[words.size - 1]).join(" ") }
pub fn statuses(node: Node) -> List<Status> { node.attempts.map(attempt => attempt.status) }
