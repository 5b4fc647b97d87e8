// These tests put a meter on the rack while the real main runs. The meter knows nothing of the
// schedule: it goes by which child processes are alive, and for how long they have been.
import exec
import sim
import unix
import server/scenarios { HostProcess, process_with_pid, run_command, start_command, wait }
import ./main as tool

data Machine { name: Text, idle: Int, surge: Int, stress: Int, ramp_ms: Int, faults: Text }
data Child { name: Text, process: HostProcess, began_ms: Int }

port Meter {
  connect(child: Child)
  note_clean_exit(name: Text, lived_ms: Int)
  children() readonly -> List<Child>
}

shared type FakeMeter { connected: List<Child> = [], clean_exits: List<(Text, Int)> = [] }

FakeMeter is Meter {
  fn connect(edit self, child: Child) { @connected.push(child) }
  fn note_clean_exit(edit self, name: Text, lived_ms: Int) { @clean_exits.push((name, lived_ms)) }
  fn children(self) -> List<Child> { @connected }
}

with scenarios, Meter = FakeMeter {}

fn metered_child() -> u8 {
  name = Env.args().last() else panic("a child is given its node's name")
  process = process_with_pid(Process.pid())
  began_ms = scenarios.now()
  Meter.connect(Child { name: "{name}", process, began_ms })
  code = tool.main()
  if code == 0 { Meter.note_clean_exit("{name}", scenarios.now() - began_ms) }
  code
}

fn live_children() -> List<Child> {
  Meter.children().filter(child => child.process.exit_code() is none)
}

fn Child.draw(self, machine: Machine) -> Int {
  if scenarios.now() - @began_ms < machine.ramp_ms { machine.surge } else { machine.stress }
}

fn metered_draw(rack: [Machine]) -> Int {
  var watts = rack.sum(machine => machine.idle)
  for child in live_children() {
    machine = rack.first_where(each => each.name == child.name) else panic("it's in the rack")
    watts += child.draw(machine) - machine.idle
  }

  watts
}

// The draw, if every node that's partway through its burn-in drew at least its stress draw, even
// between a failed child and the next.
fn metered_need(rack: [Machine], restarts: Int) -> Int {
  children = Meter.children()
  rack.sum(machine => {
    latest = children.last_where(child => child.name == machine.name) else return machine.idle
    code = latest.process.exit_code() else return max(latest.draw(machine), machine.stress)

    // A fault can stop a child before it reaches the meter, and that still uses up an attempt. A
    // start that's made to fail doesn't, and isn't among these calls.
    attempts = Exec.calls.count(words => words.last() == machine.name)
    if code != 0 and attempts <= restarts { machine.stress } else { machine.idle }
  })
}

// The nodes that got a fresh start between another's failure and its restart. This goes by the log,
// since only that says when a failure was noticed.
fn queue_jumpers(log: [Text]) -> List<Text> {
  var starts = List<Text>(), starts_before_failure = Map<Text, Int>(), jumpers = List<Text>()
  for line in log {
    [_, event, _, node, ..] = line.words().list() else continue
    match event {
      "start" => starts.push(node)
      "hang" | "failure" => _ = starts_before_failure.get_or_insert(node, starts.size)
      "restart" => {
        earlier = starts_before_failure.swap_remove(node) else panic("a restart follows a failure")
        jumpers.extend(starts[earlier..])
      }
      else => {}
    }
  }

  jumpers
}

fn with_meter(rack: [Machine], scene: fn()) {
  var file = "name,idle,surge,stress,ramp,faults\n"
  for Machine { name, idle, surge, stress, ramp_ms, faults } in rack {
    file.add("{name},{idle},{surge},{stress},{ramp_ms}ms,{faults}\n")
  }

  scenarios.run(
    tool.main,
    autostart: false,
    files: [("rack.csv", file)],
    other_programs: _ => metered_child(),
    scene,
  )
}

// Runs the scene, and checks throughout that the breaker holds and no failed node loses its power.
fn with_rack(rack: [Machine], breaker: Int, restarts: Int, scene: fn()) {
  with_meter(rack, () => {
    began = scenarios.checkpoint()
    always(() => metered_draw(rack) <= breaker and metered_need(rack, restarts) <= breaker, scene)
    expect queue_jumpers(began.log_lines()) == []
  })
}

const tight_rack: List<Machine> = [
  Machine { name: "a", idle: 100, surge: 600, stress: 300, ramp_ms: 1500, faults: "crash@2s" },
  Machine { name: "b", idle: 100, surge: 500, stress: 300, ramp_ms: 1000, faults: "hang@0s" },
  Machine {
    name: "c",
    idle: 50,
    surge: 100,
    stress: 350,
    ramp_ms: 500,
    faults: "crash@0s crash@1s",
  },
]

// Only one of these can run at a time, so b would get a's power if a ever let go of it.
const full_rack: List<Machine> = [
  Machine { name: "a", idle: 100, surge: 300, stress: 300, ramp_ms: 0, faults: "crash@1s hang@0s" },
  Machine { name: "b", idle: 100, surge: 300, stress: 300, ramp_ms: 0, faults: "" },
]

test "a failed node's power waits for its restart, whatever is delayed or killed" {
  with_rack(full_rack, 400, restarts: 2, () => {
    _ = simulate(() => run_command("run rack.csv --breaker 400 --duration 3s --hang-after 2s"))
    expect Meter.children().map(child => child.name).is_sorted()
  })
}

test "the meter counts a failed node's power while its restart has to wait" {
  rack = [Machine { ..full_rack[0], surge: 400 }, full_rack[1]]
  with_rack(rack, 600, restarts: 2, () => {
    process = start_command("run rack.csv --breaker 600 --duration 3s --hang-after 2s")
    wait(2s)
    expect metered_draw(rack) == 400 and metered_need(rack, 2) == 600
    expect process.wait_for_exit(1m) == 0 and metered_need(rack, 2) == 200
  })
}

expect queue_jumpers([
  "warn: hang at=1 a",
  "info: start at=2 b",
  "warn: failure at=3 a",
  "info: restart at=4 a",
  "info: start at=5 c",
]) == ["b"]

test "the meter reads each surge" {
  with_rack(tight_rack, 950, restarts: 1, () => {
    process = start_command("run rack.csv --breaker 950 --duration 4s --hang-after 2s --restarts 1")
    wait(1s)
    expect metered_draw(tight_rack) == 750
    expect process.wait_for_exit(1m) == 1
    expect Meter.children().size == 6 and metered_draw(tight_rack) == 250
  })
}

// The name, the result and the number of restarts from each node's line of the final list.
fn results(final_list: Str) -> List<Text> {
  final_list.lines()
    .filter(line => line[0].is_letter() and not line.starts_with("NODE"))
    .map(line => line.words().list().first_items(3).join(" "))
}

table Trouble   | fault: Text {
  crash_at_once | "crash@0s"
  crash_later   | "crash@1.2s"
  hang_at_once  | "hang@0s"
  hang_near_end | "hang@2.9s"
}

type Small = u8 where it <= 5
type Troubles = List<Trouble> where it.size <= 3
data Shape { surge: Small, stress: Small, ramp: Small, troubles: Troubles }

test "any rack stays under its breaker, and each node ends as its faults say" (
  shapes: [Shape; 4],
  spare: Small,
) {
  var rack = List<Machine>(), expected = List<Text>(), most = 0
  for at, shape in shapes {
    rack.push(Machine {
      name: "n{at}",
      idle: 10,
      surge: 10 + shape.surge,
      stress: 10 + shape.stress,
      ramp_ms: 700 * Int(shape.ramp),
      faults: shape.troubles.map(trouble => trouble.fault).join(" "),
    })

    most = max(most, max(shape.surge, shape.stress))
    failures = shape.troubles.size
    expected.push(if failures > 2 { "n{at} failed 2" } else { "n{at} passed {failures}" })
  }

  breaker = 40 + most + spare
  with_rack(rack, breaker, restarts: 2, () => {
    result = run_command("run rack.csv --breaker {breaker} --duration 3s --hang-after 2s")
    expect results(result.stdout) == expected
  })
}

test "whatever is delayed or killed, the breaker holds and every pass is earned" {
  with_rack(tight_rack, 950, restarts: 2, () => {
    result = simulate(() => run_command("run rack.csv --breaker 950 --duration 3s --hang-after 2s"))
    for machine in tight_rack {
      if results(result.stdout).any(line => line.starts_with("{machine.name} passed")) {
        expect Meter.clean_exits.any(
          ((name, lived_ms)) => name == machine.name and lived_ms >= 3000
        )
      }
    }

    expect live_children().is_empty()
  })
}

test "a rack that's stopped and carried on stays under its breaker, and every pass is earned" {
  set_time_limit(120s)
  command = "run rack.csv --breaker 950 --duration 3s --hang-after 2s --record rec"
  with_meter(
    tight_rack,
    () => always(
      () => metered_draw(tight_rack) <= 950,
      () => {
        simulate(() => {
          process = start_command(command)
          wait(7s)
          process.signal(:int)
          _ = process.wait_for_exit(1m)
        })

        // A fault can make a kill fail, and nothing may start beside that child.
        is_stuck = run_command("report rec").stdout.contains("no exit was seen")
        result = run_command(command)
        expect (result.exit_code == 2) == is_stuck
        if is_stuck { return }

        listed = results(result.stdout)
        expect listed.size == 3 and not listed.any(line => line.contains("unfinished"))
        for machine in tight_rack {
          if listed.any(line => line.starts_with("{machine.name} passed")) {
            expect Meter.clean_exits.any(
              ((name, lived_ms)) => name == machine.name and lived_ms >= 3000
            )
          }
        }
      },
    ),
  )
}

test "the children are still heard after the machine has paused" {
  with_rack(tight_rack, 950, restarts: 2, () => {
    // In this run, a wait for the children takes a millisecond to be answered.
    simulate(replay: "random_fault(step, 0), dice(890641)", () => {
      process = start_command("run rack.csv --breaker 950 --duration 3s --hang-after 2s")
      wait(7s)
      expect process.stderr().contains("simulated crash")
      expect process.wait_for_exit(1m) == 0
    })
  })
}

test "no child outlives a signal, whenever it comes" {
  delay = 700ms * each(0..10)
  signal = each(unix.SignalKind.term, :hup, :kill)
  with_rack(tight_rack, 950, restarts: 2, () => {
    process = start_command("run rack.csv --breaker 950 --duration 4s --hang-after 2s")
    wait(delay)
    process.signal(signal)
    expect process.wait_for_exit(1s) == 128 + signal.number
    expect live_children().is_empty()
  })
}
