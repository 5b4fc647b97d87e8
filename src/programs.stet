// Which program each child runs.
import cli
import exec { any_argument }
import ./faults { Fault }
import ./nodes { Node }

pub type Program =
  | simulated(faults: List<List<Fault>>)  // Another copy of this program, with the rack's faults.
  | external(cli.Setting)

pub fn Program.as_typed(self) -> Text? {
  if self is :external(program) { program.text() } else { none }
}

// The command for the next child of `node`, which is at `position` in the rack.
pub fn Program.command(self, position: Size, node: Node) -> Command {
  name = any_argument(node.name)
  match self {
    :external(program) => "{program.setting()} {name} {node.attempts.size + 1}"
    :simulated(faults) => {
      fault = any_argument(faults[position].get(node.attempts.size).map(planned => "{planned}"))
      heartbeat = any_argument("{(node.rules.hang_after / 4).clamp(1ms, 1s)}")
      "/proc/self/exe stress --heartbeat={heartbeat} --fault={fault} {name}"
    }
  }
}
