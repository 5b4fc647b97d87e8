// A simulated machine with the real main and a small rack, for the tests of the whole command.
import server/scenarios
import ./main as tool

pub const header = "name,idle,surge,stress,ramp,faults\n"
pub const web = "web,100,500,300,2s,\n"
pub const cache = "cache,100,500,300,2s,crash@3s\n"
pub const db = "db,100,500,300,2s,hang@1s crash@2s crash@9s\n"

// That rack's final list, with --duration 10s and --hang-after 4s.
pub const whole_run = """
  NODE   RESULT  RESTARTS  CHILDREN
  web    passed         0  ran the full duration: exit code 0
  cache  passed         1  ended early after 3s: exit code 1
                           ran the full duration: exit code 0
  db     failed         2  hung after 5s: signal 9
                           ended early after 2s: exit code 1
                           ended early after 9s: exit code 1
  2 passed, 1 failed

  """

// The rack is in rack.csv, and the children are real copies of main too.
pub fn with_tool(scene: fn()) {
  files: [(Str, [u8])] = [("rack.csv", header + web + cache + db)]
  scenarios.run(tool.main, autostart: false, files: files, other_programs: _ => tool.main(), scene)
}
