import codec
import ./nodes { Attempt }
import ./power { Profile }

const rules = Rules { duration: 20s, restarts: 1, hang_after: 15s }
const crash = Attempt { ending: :early, ran: 3s, status: :exited(1) }
const clean_run = Attempt { ending: :full_duration, ran: 20s, status: :exited(0) }

fn record_of(histories: [(Str, List<Attempt>)], program: Text? = none) -> Record {
  Record.of(
    rules,
    histories.map(((name, attempts)) => Node.new(name, rules, History { attempts })),
    program,
  )
}

fn sample() -> Record {
  record_of([("a", [crash, clean_run]), ("b", [crash]), ("c", [crash, crash]), ("d", [])], "./burn")
}

test "a record reads back with each node's result" {
  read = decode(sample().encode())
  expect read == sample()
  expect read.nodes().map(node => node.phase) == [:passed, :resuming, :failed, :waiting]
}

test "a child that's still running leaves nothing in the record" {
  var node = Node.new("a", rules, History { attempts: [crash] })
  node.start(0s)
  expect Record.of(rules, [node], none) == record_of([("a", [crash])])
}

test "a record that's cut short anywhere, or has more at its end, is refused" {
  whole = sample().encode()
  for size in 0..whole.size { expect decode(whole[..size]) fails :damaged }
  expect decode(whole + [0]) fails :damaged
}

test "a record with any bit changed is refused" {
  whole = sample().encode()
  for at in 0..whole.size {
    for bit in 0..8 {
      var changed = copy whole
      changed[at] ^= u8(1 << bit)
      reason: Unusable = if at < heading.size { :not_a_record } else { :damaged }
      expect decode(changed) fails e and e == reason
    }
  }
}

fn rack_of(names: [Str]) -> List<Server> {
  names.map(name => Server { name, profile: Profile { idle: 1, surge: 3, stress: 2, ramp: 1s } })
}

test "nodes are matched by name, and a new one has no history" {
  rack = rack_of(["d", "new", "c", "b", "a"])
  servers = sample().carry_on(rack, Rules { ..rules, hang_after: 1h }, "./burn", [])
  expect servers.map(server => server.history.attempts)
    == [[], [], [crash, crash], [crash], [crash, clean_run]]
}

test "a node whose child outlived its kill has to be retested" {
  stuck = record_of([("a", [Attempt { ..crash, status: :never_exited }])])
  rack = rack_of(["a", "b"])
  expect stuck.carry_on(rack, rules, none, ["b"]) fails :stuck("a")
  expect stuck.carry_on(rack, rules, none, ["a"])[0].history
    == History { before_retest: stuck.entries[0].history.attempts }
}

// a has passed after 5 seconds, and b is owed a restart of a minute.
fn uneven() -> Record {
  passed = History { attempts: [Attempt { ..clean_run, ran: 5s }] }
  a = Node.new("a", rules.for_node(5s), passed)
  b = Node.new("b", rules.for_node(1m), History { attempts: [crash] })
  Record.of(rules, [a, b, Node.new("c", rules)], none)
}

fn uneven_rack(a: Period?, b: Period?, c: Period?) -> List<Server> {
  durations: List<Period?> = [a, b, c, 1h]
  servers = rack_of(["a", "b", "c", "new"])
  List.filled_by(4, at => Server { ..servers[at], duration: durations[at] })
}

test "a record keeps each node's duration, and so a pass that's shorter than the rack's" {
  expect decode(uneven().encode()).nodes().map(node => (node.rules.duration, node.phase))
    == [(5s, :passed), (1m, :resuming), (20s, :waiting)]
}

test "a recorded node has to keep its duration, even if it never started or the others are retested" {
  saved = uneven()
  (rack, changed, was) = each(
    (uneven_rack(none, 1m, none), "a", 5s),
    (uneven_rack(4s, 1m, none), "a", 5s),
    (uneven_rack(6s, 1m, none), "a", 5s),
    (uneven_rack(5s, none, none), "b", 1m),
    (uneven_rack(5s, 1m, 5s), "c", 20s),
  )

  others: List<Text> = rack.map(server => server.name).filter(name => name != changed)
  retests: List<Text> = if each(true, false) { others } else { [] }
  expect saved.carry_on(rack, rules, none, retests) fails e and e == :node_duration(changed, was)
}

test "a retested node may have another duration, and none of its earlier children count" {
  duration: Period? = each(none, 4s, 6s)
  a = uneven().carry_on(uneven_rack(duration, 1m, none), rules, none, ["a"])[0]
  expect a.duration == duration
  expect a.history == History { before_retest: uneven().entries[0].history.attempts }
}

test "a duration that repeats the rack's is the same as none, and a new node may have any" {
  rack = uneven_rack(5s, 60s, each(none, 20s))
  expect uneven().carry_on(rack, rules, none, []).map(server => server.duration)
    == rack.map(server => server.duration)
}

// This was saved before a node could have its own duration. It was made with --duration 1s.
const earlier_record = [
  "6275726e2d696e207265636f72640aa06638c5832f274f5babed83add2e2d3abe61a40420f001b80c3c901e0a2",
  "02df30aecb416182731bb32ea103c5410957a4cdc0dd9e1a45450fc142f00060416282731bb32ea103c5410957",
  "a4cdc0ac63191802c142f00160",
]

test "an earlier version's record still opens, and each node has the record's duration" {
  saved = decode(codec.from_hex(earlier_record.join("")) else panic("it's hex"))
  expect saved.nodes().map(node => (node.name, node.rules.duration, node.phase))
    == [("a", 1s, :passed), ("b", 1s, :failed)]
  expect saved.carry_on(rack_of(["a", "b"]), saved.rules, none, []).map(server => server.history)
    == saved.entries.map(entry => entry.history)
}

data Forged is Bytes { rules: Rules, program: Text?, entries: List<Entry> }

fn with_checksum(attempts: List<Attempt>) -> List<u8> {
  entries = [Entry { name: "a", history: History { attempts } }]
  body = bytes.encode(Forged { rules, program: none, entries })
  concat([heading, crc.crc32(0, body).be_bytes(), body])
}

test "a history that no run could leave is refused, even with the right checksum" {
  expect decode(with_checksum([crash, clean_run])).nodes()[0].phase == :passed
  expect decode(with_checksum([crash, crash, clean_run])) fails :damaged
}

expect decode("name,idle,surge,stress,ramp\n") fails :not_a_record
