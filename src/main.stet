// burn-in stress NODE [--fault FAULT] [--heartbeat TIME]
import cli
import ./faults { Fault }
import ./simulated_node

// Burns in a simulated rack of servers without tripping its breaker.
type Action =
  | stress(node: Text, Stress)  // play one simulated node, as `run` has each child do

data Stress {
  fault: Fault?,           // how to go wrong: crash@TIME or hang@TIME
  heartbeat: Period = 1s,  // how often to print
}

Action is cli.Cli
Stress is cli.Cli { fault as "--fault FAULT", heartbeat as "--heartbeat TIME" }

type Period = Duration where it > 0s, "has to be above zero"

fn main() -> u8 {
  action = cli.read<Action>("burn-in") catch e { return cli.report(e) }
  match action {
    :stress(node, options) => simulated_node.stress(node, options.heartbeat, options.fault)
  }
}
