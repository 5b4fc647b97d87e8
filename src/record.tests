import ./nodes { Attempt }
import ./power { Profile }

const rules = Rules { duration: 20s, restarts: 1, hang_after: 15s }
const crash = Attempt { ending: :early, ran: 3s, status: :exited(1) }
const clean_run = Attempt { ending: :full_duration, ran: 20s, status: :exited(0) }

fn record_of(histories: [(Str, List<Attempt>)], program: Text? = none) -> Record {
  Record.of(
    histories.map(((name, attempts)) => Node.new(name, rules, History { attempts })),
    program,
  )
}

fn sample() -> Record {
  record_of([("a", [crash, clean_run]), ("b", [crash]), ("c", [crash, crash]), ("d", [])], "./burn")
}

test "a record reads back with each node's result" {
  read = decode(sample().encode())
  expect read == sample()
  expect read.nodes().map(node => node.phase) == [:passed, :resuming, :failed, :waiting]
}

test "a child that's still running leaves nothing in the record" {
  var node = Node.new("a", rules, History { attempts: [crash] })
  node.start(0s)
  expect Record.of([node], none) == record_of([("a", [crash])])
}

test "a record that's cut short anywhere, or has more at its end, is refused" {
  whole = sample().encode()
  for size in 0..whole.size { expect decode(whole[..size]) fails :damaged }
  expect decode(whole + [0]) fails :damaged
}

test "a record with any bit changed is refused" {
  whole = sample().encode()
  for at in 0..whole.size {
    for bit in 0..8 {
      var changed = copy whole
      changed[at] ^= u8(1 << bit)
      reason: Unusable = if at < heading.size { :not_a_record } else { :damaged }
      expect decode(changed) fails e and e == reason
    }
  }
}

fn rack_of(names: [Str]) -> List<Server> {
  names.map(name => Server { name, profile: Profile { idle: 1, surge: 3, stress: 2, ramp: 1s } })
}

test "nodes are matched by name, and a new one has no history" {
  rack = rack_of(["d", "new", "c", "b", "a"])
  servers = sample().carry_on(rack, Rules { ..rules, hang_after: 1h }, "./burn", [])
  expect servers.map(server => server.history.attempts)
    == [[], [], [crash, crash], [crash], [crash, clean_run]]
}

test "a node whose child outlived its kill has to be retested" {
  stuck = record_of([("a", [Attempt { ..crash, status: :never_exited }])])
  rack = rack_of(["a", "b"])
  expect stuck.carry_on(rack, rules, none, ["b"]) fails :stuck("a")
  expect stuck.carry_on(rack, rules, none, ["a"])[0].history
    == History { before_retest: stuck.entries[0].history.attempts }
}

data Forged is Bytes { rules: Rules, program: Text?, entries: List<Entry> }

fn with_checksum(attempts: List<Attempt>) -> List<u8> {
  entries = [Entry { name: "a", history: History { attempts } }]
  body = bytes.encode(Forged { rules, program: none, entries })
  concat([heading, crc.crc32(0, body).be_bytes(), body])
}

test "a history that no run could leave is refused, even with the right checksum" {
  expect decode(with_checksum([crash, clean_run])).nodes()[0].phase == :passed
  expect decode(with_checksum([crash, crash, clean_run])) fails :damaged
}

expect decode("name,idle,surge,stress,ramp\n") fails :not_a_record
