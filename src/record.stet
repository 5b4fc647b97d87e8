// What's kept of a burn-in from one run to the next, and how it's written as bytes.
import bytes { Bytes }
import crc
import ./burn_in { Server }
import ./nodes { History, Node, Period, Rules, is_clean_run }

// It only has a duration if the node's differs from the record's.
pub data Entry { name: Text, history: History, duration: Period? = none }

// The entries are in the order of the rack file that was last run.
pub type Record {
  pub readonly rules: Rules,
  // The stress program as it was typed, or none for simulated nodes.
  pub readonly program: Text?,
  pub readonly entries: List<Entry>,
}
  claim every entry in @entries { entry.history.fits(@rules.for_node(entry.duration)) }

Record is Bytes { is_saved = true }

pub table Unusable | message: Str {
  not_a_record     | "it isn't a record"
  damaged          | "it's damaged or cut short"
}

// Why a run can't carry on from a record. The first four have the record's value.
pub type Mismatch =
  | duration(Duration)
  | node_duration(node: Text, saved: Duration)
  | restarts(Size)
  | program(Text?)
  | missing(node: Text)
  | stuck(node: Text)

pub table Mismatch.message(self) -> Text {
  :duration(saved)            => "it was made with --duration {saved}"
  :node_duration(node, saved) => "it was made with a duration of {saved} for {node}, so to change that, use --retest {node}"
  :restarts(saved)            => "it was made with --restarts {saved}"
  :program(some(saved))       => "it was made with --stress {saved}"
  :program(none)              => "it was made with simulated nodes, and no --stress"
  :missing(node)              => "{node} isn't in the rack file, and may still draw power (give a removed node 0 W)"
  :stuck(node)                => "a child of {node} outlived its kill, so once it's gone, use --retest {node}"
}

// The heading is followed by a checksum of the rest.
pub const heading = "burn-in record\n"

pub fn Record.of(rules: Rules, all: [Node], program: Text?) -> Record {
  require all.all(node => node.rules == rules.for_node(node.rules.duration))
  claim result.rules == rules and result.program == program and result.entries.size == all.size
  claim every at, entry in result.entries {
    entry.name == all[at].name
      and entry.history == all[at].history()
      and rules.for_node(entry.duration) == all[at].rules
  }

  entries = all.map(node => Entry {
    name: node.name,
    history: node.history(),
    duration: if node.rules.duration == rules.duration { none } else { node.rules.duration },
  })

  Record { rules, program, entries }
}

// Each node as it was last saved.
pub fn Record.nodes(self) -> List<Node> {
  claim result.size == @entries.size
  claim every at, node in result {
    node.name == @entries[at].name
      and node.history() == @entries[at].history
      and node.rules == @rules.for_node(@entries[at].duration)
  }

  @entries.map(entry => Node.new(entry.name, @rules.for_node(entry.duration), entry.history))
}

// Every child is kept, once and in order, and they stop counting exactly if the node is retested.
spec fn follows_from(saved: History, next: History, is_retested: Bool) -> Bool {
  if not is_retested { return next == saved }
  next.attempts.size == 0 and next.before_retest == saved.before_retest + saved.attempts
}

// Gives each server in the rack file its history, matching them by name. Those named in `retests`
// start afresh, and may have another duration.
pub fn Record.carry_on(
  self,
  servers: [Server],
  rules: Rules,
  program: Text?,
  retests: [Text],
) -> List<Server> {
  claim succeeds
    == (rules.duration == @rules.duration
      and rules.restarts == @rules.restarts
      and program == @program
      and every entry in @entries {
        servers.any(server => server.name == entry.name)
          and (retests.has(entry.name) or not entry.history.is_stuck())
          and every server in servers {
            if server.name == entry.name and not retests.has(entry.name) {
              (server.duration else rules.duration) == (entry.duration else @rules.duration)
            }
          }
      })

  // The rack is the file's, and no node gets a history but its own.
  claim if succeeds {
    result.size == servers.size and every at, server in result {
      server.name == servers[at].name
        and server.profile == servers[at].profile
        and server.duration == servers[at].duration
        and follows_from(@history_of(server.name), server.history, retests.has(server.name))
    }
  }

  if rules.duration != @rules.duration { fail Mismatch.duration(@rules.duration) }
  if rules.restarts != @rules.restarts { fail Mismatch.restarts(@rules.restarts) }
  if program != @program { fail Mismatch.program(@program) }
  for entry in @entries {
    if not servers.any(server => server.name == entry.name) { fail Mismatch.missing(entry.name) }
    if retests.has(entry.name) { continue }

    // Its saved children were judged by this duration, and another could change its result.
    saved = @rules.for_node(entry.duration).duration
    if servers.any(
      server => server.name == entry.name and rules.for_node(server.duration).duration != saved
    ) {
      fail Mismatch.node_duration(entry.name, saved)
    }

    if entry.history.is_stuck() { fail Mismatch.stuck(entry.name) }
  }

  servers.map(server => {
    history = @history_of(server.name)
    Server {
      ..server,
      history: if retests.has(server.name) { history.retested() } else { history },
    }
  })
}

// Whatever durations the next run asks for, it's refused or it agrees on who has passed, unless
// they're retested. So no pass is lost, and one only counts at the duration that it was earned at.
pub proof fn passes_are_kept(
  saved: Record,
  servers: [Server],
  rules: Rules,
  program: Text?,
  retests: [Text],
) {
  claim if (saved.carry_on(servers, rules, program, retests) catch _ { none }) is some(carried) {
    every server in carried, node in saved.nodes() {
      if node.name == server.name and not retests.has(server.name) {
        (node.phase is :passed) == node.attempts.any(
          attempt => is_clean_run(attempt, server.duration else rules.duration)
        )
      }
    }
  }

  claim if (saved.carry_on(servers, rules, program, retests) catch _ { none }) is some(carried) {
    every server in carried, node in saved.nodes() {
      if node.name == server.name and (server.duration else rules.duration) != node.rules.duration {
        server.history.attempts.size == 0
      }
    }
  }
}

// A node that isn't in the record has none.
fn Record.history_of(self, name: Str) -> History {
  claim if @entries.any(entry => entry.name == name) {
    @entries.any(entry => entry.name == name and entry.history == result)
  } else {
    result == History {}
  }

  if @entries.first_where(entry => entry.name == name) is some(entry) {
    entry.history
  } else {
    History {}
  }
}

pub fn Record.encode(self) -> List<u8> {
  body = bytes.encode(self)
  var contents = copy heading.bytes
  contents.put_be32(crc.crc32(0, body))
  contents + body
}

pub fn decode(contents: [u8]) -> Record {
  if heading.bytes.starts_with(contents) { fail Unusable.damaged }
  if not contents.starts_with(heading) { fail Unusable.not_a_record }
  checksum = contents.be32(heading.size) else fail Unusable.damaged
  body = contents[heading.size + 4..]
  if crc.crc32(0, body) != checksum { fail Unusable.damaged }
  bytes.try_decode<Record>(body) else fail Unusable.damaged
}

// Whatever is saved can be read, and has the same in it.
pub proof fn reads_back(record: Record) {
  claim (decode(record.encode()) catch _ { none }) == record
}
