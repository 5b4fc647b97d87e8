// Reads the CSV file that describes a rack.
import csv
import time
import ./burn_in { Server }
import ./faults { Fault }
import ./nodes { Period }
import ./power { Profile, Watts }

// `faults` has a list for each server, whose first item is for its first child, and so on.
pub data Rack { servers: List<Server>, faults: List<List<Fault>> }

pub data InvalidRack { message: Text }

data Row {
  name: Name,
  idle: Watts,
  surge: Watts,
  stress: Watts,
  ramp: Text,
  duration: Text = "",
  faults: Text = "",
}

Row is csv.Csv

// A name is shown on a terminal, and is an argument of the stress program.
type Name = Text where is_name(it), "can't be empty, begin with - or +, or have control characters"

fn is_name(text: Str) -> Bool {
  not text.is_empty()
    and text[0] is not '-' | '+'
    and not text.char_list().any(c => c.is_unsafe_to_print())
}

fn invalid(line: Int, problem: Str) -> InvalidRack {
  InvalidRack { message: "line {line}: {problem}" }
}

fn Row.profile(self, line: Int) -> Profile {
  if @surge < @idle or @stress < @idle {
    fail invalid(line, "surge and stress are the node's whole draw, so they can't be below idle")
  }

  if time.parse_duration(@ramp) is some(ramp) and ramp >= 0s {
    return Profile { idle: @idle, surge: @surge, stress: @stress, ramp }
  }

  fail invalid(line, "ramp must be a length of time, such as 30s")
}

fn Row.own_duration(self, line: Int) -> Period? {
  // Only a blank cell leaves the node with the rack's duration.
  claim if succeeds { (result is none) == @duration.is_empty() }
  claim if succeeds and result is some(own) { time.parse_duration(@duration) == own }

  if @duration.is_empty() { return none }
  if time.parse_duration(@duration) is some(duration) and duration > 0s { return duration }
  fail invalid(line, "duration must be a length of time above zero, such as 4h")
}

fn Row.fault_list(self, line: Int) -> List<Fault> {
  @faults.words().map(word => {
    Fault.read(word) else fail invalid(line, "each fault must be crash@TIME or hang@TIME")
  })
}

// What `trim_cells` removes from around a heading.
const padding = ascii_set(" \t")

// An unknown column is ignored, so a node could pass on --duration when it was meant to run longer.
fn check_heading(padded: Str) {
  heading = padded.trim_chars(padding)
  if heading != "duration" and heading.lower_ascii().contains("duration") {
    fail InvalidRack {
      message: "the heading \"{heading}\" has to be exactly \"duration\", or not contain that word",
    }
  }
}

fn read_rows(text: Str) -> Rack {
  options = csv.RecordOptions { allow_missing: ["duration", "faults"], trim_cells: true }
  var reader = csv.named_reader(text, ',')
  for heading in reader.names { check_heading(heading) }
  var rack = Rack { servers: [], faults: [] }, names = Set<Text>()
  while reader.next() {
    row = reader.decode<Row>(options)
    if not names.add(row.name) { fail invalid(reader.line, "{row.name} is listed twice") }
    rack.servers.push(Server {
      name: row.name,
      profile: row.profile(reader.line),
      duration: row.own_duration(reader.line),
    })

    rack.faults.push(row.fault_list(reader.line))
  }

  rack
}

pub fn parse(text: Str) -> Rack {
  rack = read_rows(text) catch e {
    fail match e {
      InvalidRack(problem) => problem
      csv.ParseError(problem) => InvalidRack { message: "{problem}" }
      csv.RecordError(problem) => InvalidRack { message: "{problem}" }
    }
  }

  if rack.servers.is_empty() { fail InvalidRack { message: "there are no nodes" } }
  rack
}
