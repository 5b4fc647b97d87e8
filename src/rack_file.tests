const header = "name,idle,surge,stress,ramp,faults\n"

fn problem_with(text: Str) -> Text {
  _ = parse(text) catch e { return e.message }
  "accepted"
}

test "columns may be in any order, padded, and without faults" {
  rack = parse("ramp, name, stress, surge, idle\r\n1m30s, web 1, 300, 500, 100\r\n")
  profile = Profile { idle: 100, surge: 500, stress: 300, ramp: 90s }
  expect rack == Rack { servers: [Server { name: "web 1", profile }], faults: [[]] }
}

test "each node has its own faults" {
  rack = parse("{header}a,1,2,3,0s,crash@1s hang@2m\nb,1,2,3,1s,\n")
  expect rack.faults.map(list => list.map(fault => "{fault}")) == [["crash@1s", "hang@120s"], []]
}

const with_durations = "name,idle,surge,stress,ramp, duration\n"

test "each node may have its own duration, and a blank cell has none" {
  rack = parse("{with_durations}a,1,2,3,0s, 24h\nb,1,2,3,0s,\nc,1,2,3,0s,  \nd,1,2,3,0s,1m30.5s\n")
  expect rack.servers.map(server => server.duration) == [24h, none, none, 90500ms]
}

test "a duration that isn't a length of time above zero is refused, with its line" {
  cell = each("0s", "0", "-1s", "24", "soon", "0.1us", "99999999999999999999h")
  expect problem_with("{with_durations}a,1,2,3,0s,1s\n\nb,1,2,3,0s,{cell}\n")
    == "line 4: duration must be a length of time above zero, such as 4h"
}

test "a duration is used or refused, however its heading is dressed up" (capitals: u8) {
  var word = copy "duration".bytes
  for at in 0..word.size {
    if capitals >> at & 1 == 1 { word[at] -= 'a' - 'A' }
  }

  before = each("", " ", "\t ", "gpu_", "\u{a0}")
  after = each("", "  ", "s", " (h)", "\n")
  heading = "{before}{word.utf8_lossy()}{after}"
  rack = parse("name,idle,surge,stress,ramp,\"{heading}\"\na,1,2,3,0s,24h\n") catch e {
    name = heading.trim_chars(ascii_set(" \t"))
    expect name != "duration" and e.message.contains("\"{name}\"")
    return
  }

  expect rack.servers[0].duration == 24h
}

test "any other unknown column is ignored" {
  heading = each("serial", "Faults", "duraton", "")
  expect parse("name,idle,surge,stress,ramp,{heading}\na,1,2,3,0s,24h\n").servers[0].duration
    is none
}

table Mistake    | rows: Str                  | message: Str {
  no_nodes       | ""                         | "there are no nodes"
  repeated       | "a,1,2,3,1s,\na,1,2,3,1s," | "line 3: a is listed twice"
  low_surge      | "a,2,1,3,1s,"              | "line 2: surge and stress are the node's whole draw"
  low_stress     | "a,2,3,1,1s,"              | "line 2: surge and stress are the node's whole draw"
  no_unit        | "a,1,2,3,5,"               | "line 2: ramp must be a length of time"
  negative_ramp  | "a,1,2,3,-5s,"             | "line 2: ramp must be a length of time"
  bad_fault      | "a,1,2,3,1s,melt@1s"       | "line 2: each fault must be"
  negative_watts | "a,-1,2,3,1s,"             | "idle"
  huge_watts     | "a,1,4294967296,3,1s,"     | "surge"
  short_row      | "a,1,2"                    | "line 2"
  no_name        | ",1,2,3,1s,"               | "can't be empty"
  option_name    | "-a,1,2,3,1s,"             | "begin with -"
  escape_in_name | "a\u{1b}[2J,1,2,3,1s,"     | "control characters"
}

test "a mistake is refused, with what's wrong" {
  mistake = each(Mistake.all)
  expect problem_with(header + mistake.rows).contains(mistake.message)
}

test "a damaged file is read or refused, without a panic" (position: u8, byte: u8) {
  var bytes = copy "{header}a,1,2,3,1s,crash@1s\n\"b\",1,2,3,1s,".bytes
  bytes[position % bytes.size] = byte
  _ = problem_with(bytes.utf8_lossy())
}
