// These tests put a meter on the rack while the real main runs. The meter knows nothing of the
// schedule: it goes by which child processes are alive, and for how long they have been.
import sim
import unix
import server/scenarios { HostProcess, process_with_pid, run_command, start_command, wait }
import ./main as tool

data Machine { name: Text, idle: Int, surge: Int, stress: Int, ramp_ms: Int, faults: Text }
data Child { name: Text, process: HostProcess, began_ms: Int }

port Meter {
  connect(child: Child)
  note_clean_exit(name: Text, lived_ms: Int)
  children() readonly -> List<Child>
}

shared type FakeMeter { connected: List<Child> = [], clean_exits: List<(Text, Int)> = [] }

FakeMeter is Meter {
  fn connect(edit self, child: Child) { @connected.push(child) }
  fn note_clean_exit(edit self, name: Text, lived_ms: Int) { @clean_exits.push((name, lived_ms)) }
  fn children(self) -> List<Child> { @connected }
}

fn metered_child() -> u8 {
  name = Env.args().last() else panic("a child is given its node's name")
  process = process_with_pid(Process.pid())
  began_ms = scenarios.now()
  Meter.connect(Child { name: "{name}", process, began_ms })
  code = tool.main()
  if code == 0 { Meter.note_clean_exit("{name}", scenarios.now() - began_ms) }
  code
}

fn live_children() -> List<Child> {
  Meter.children().filter(child => child.process.exit_code() is none)
}

fn metered_draw(rack: [Machine]) -> Int {
  var watts = rack.sum(machine => machine.idle)
  for child in live_children() {
    machine = rack.first_where(each => each.name == child.name) else panic("it's in the rack")
    is_ramping = scenarios.now() - child.began_ms < machine.ramp_ms
    watts += (if is_ramping { machine.surge } else { machine.stress }) - machine.idle
  }

  watts
}

fn with_rack(rack: [Machine], breaker: Int, scene: fn()) {
  var file = "name,idle,surge,stress,ramp,faults\n"
  for Machine { name, idle, surge, stress, ramp_ms, faults } in rack {
    file.add("{name},{idle},{surge},{stress},{ramp_ms}ms,{faults}\n")
  }

  scenarios.run(
    tool.main,
    autostart: false,
    files: [("rack.csv", file)],
    other_programs: _ => metered_child(),
    () => { always(() => metered_draw(rack) <= breaker, scene) },
  )
}

const tight_rack: List<Machine> = [
  Machine { name: "a", idle: 100, surge: 600, stress: 300, ramp_ms: 1500, faults: "crash@2s" },
  Machine { name: "b", idle: 100, surge: 500, stress: 300, ramp_ms: 1000, faults: "hang@0s" },
  Machine {
    name: "c",
    idle: 50,
    surge: 100,
    stress: 350,
    ramp_ms: 500,
    faults: "crash@0s crash@1s",
  },
]

test "the meter reads each surge" with scenarios, Meter = FakeMeter {} {
  with_rack(tight_rack, 950, () => {
    process = start_command("run rack.csv --breaker 950 --duration 4s --hang-after 2s --restarts 1")
    wait(1s)
    expect metered_draw(tight_rack) == 750
    expect process.wait_for_exit(1m) == 1
    expect Meter.children().size == 6 and metered_draw(tight_rack) == 250
  })
}

// The name, the result and the number of restarts from each node's line of the final list.
fn results(final_list: Str) -> List<Text> {
  final_list.lines()
    .filter(line => line[0].is_letter() and not line.starts_with("NODE"))
    .map(line => line.words().list().first_items(3).join(" "))
}

table Trouble   | fault: Text {
  crash_at_once | "crash@0s"
  crash_later   | "crash@1.2s"
  hang_at_once  | "hang@0s"
  hang_near_end | "hang@2.9s"
}

type Small = u8 where it <= 5
type Troubles = List<Trouble> where it.size <= 3
data Shape { surge: Small, stress: Small, ramp: Small, troubles: Troubles }

test "any rack stays under its breaker, and each node ends as its faults say" (
  shapes: [Shape; 4],
  spare: Small,
) with scenarios, Meter = FakeMeter {} {
  var rack = List<Machine>(), expected = List<Text>(), most = 0
  for at, shape in shapes {
    rack.push(Machine {
      name: "n{at}",
      idle: 10,
      surge: 10 + shape.surge,
      stress: 10 + shape.stress,
      ramp_ms: 700 * Int(shape.ramp),
      faults: shape.troubles.map(trouble => trouble.fault).join(" "),
    })

    most = max(most, max(shape.surge, shape.stress))
    failures = shape.troubles.size
    expected.push(if failures > 2 { "n{at} failed 2" } else { "n{at} passed {failures}" })
  }

  breaker = 40 + most + spare
  with_rack(rack, breaker, () => {
    result = run_command("run rack.csv --breaker {breaker} --duration 3s --hang-after 2s")
    expect results(result.stdout) == expected
  })
}

test "whatever is delayed or killed, the breaker holds and every pass is earned"
    with scenarios, Meter = FakeMeter {} {
  with_rack(tight_rack, 950, () => {
    result = simulate(() => run_command("run rack.csv --breaker 950 --duration 3s --hang-after 2s"))
    for machine in tight_rack {
      if results(result.stdout).any(line => line.starts_with("{machine.name} passed")) {
        expect Meter.clean_exits.any(
          ((name, lived_ms)) => name == machine.name and lived_ms >= 3000
        )
      }
    }

    expect live_children().is_empty()
  })
}

test "no child outlives a signal, whenever it comes" with scenarios, Meter = FakeMeter {} {
  delay = 700ms * each(0..10)
  signal = each(unix.SignalKind.term, :hup, :kill)
  with_rack(tight_rack, 950, () => {
    process = start_command("run rack.csv --breaker 950 --duration 4s --hang-after 2s")
    wait(delay)
    process.signal(signal)
    expect process.wait_for_exit(1s) == 128 + signal.number
    expect live_children().is_empty()
  })
}
