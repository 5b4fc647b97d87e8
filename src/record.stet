// What's kept of a burn-in from one run to the next, and how it's written as bytes.
import bytes { Bytes }
import crc
import ./nodes { History, Node, Rules }

pub data Entry { name: Text, history: History }

// The entries are in the order of the rack file that was last run.
pub type Record {
  pub readonly rules: Rules,
  // The stress program as it was typed, or none for simulated nodes.
  pub readonly program: Text?,
  pub readonly entries: List<Entry>,
}
  claim every entry in @entries { entry.history.fits(@rules) }

Record is Bytes { is_saved = true }

pub table Unusable | message: Str {
  not_a_record     | "it isn't a record"
  damaged          | "it's damaged or cut short"
}

// The heading is followed by a checksum of the rest.
pub const heading = "burn-in record\n"

pub fn Record.of(all: [Node], program: Text?) -> Record {
  require all.size > 0 and all.all(node => node.rules == all[0].rules)
  claim result.rules == all[0].rules and result.program == program
  claim result.entries == all.map(node => Entry { name: node.name, history: node.history() })

  entries = all.map(node => Entry { name: node.name, history: node.history() })
  Record { rules: all[0].rules, program, entries }
}

// Each node as it was last saved.
pub fn Record.nodes(self) -> List<Node> {
  claim result.size == @entries.size
  claim every at, node in result {
    node.name == @entries[at].name
      and node.history() == @entries[at].history
      and node.rules == @rules
  }

  @entries.map(entry => Node.new(entry.name, @rules, entry.history))
}

pub fn Record.encode(self) -> List<u8> {
  body = bytes.encode(self)
  var contents = copy heading.bytes
  contents.put_be32(crc.crc32(0, body))
  contents + body
}

pub fn decode(contents: [u8]) -> Record {
  if heading.bytes.starts_with(contents) { fail Unusable.damaged }
  if not contents.starts_with(heading) { fail Unusable.not_a_record }
  checksum = contents.be32(heading.size) else fail Unusable.damaged
  body = contents[heading.size + 4..]
  if crc.crc32(0, body) != checksum { fail Unusable.damaged }
  bytes.try_decode<Record>(body) else fail Unusable.damaged
}

// Whatever is saved can be read, and has the same in it.
pub proof fn reads_back(record: Record) {
  claim (decode(record.encode()) catch _ { none }) == record
}
