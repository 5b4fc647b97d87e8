// The ways that a simulated node can be told to go wrong.
import time

pub type Kind = crash | hang

// It's written as in `crash@90s`, where the time is how long the child works first.
pub data Fault { kind: Kind, after: Duration }

pub Fault is Shown {
  fn text(self) -> Text { "{@kind.name}@{@after}" }
}

pub Fault is FromText {
  misfit = "must be crash@TIME or hang@TIME"

  fn read(text: Str) -> Fault? {
    (name, rest) = text.cut('@')
    after = try time.parse_duration(try rest)
    if after < 0s { return none }
    Fault { kind: try Kind.from_name(name), after }
  }
}

expect Fault.read("crash@1m30s") == Fault { kind: :crash, after: 90s }

expect ["", "crash", "crash@", "crash@5", "melt@5s", "hang@-1s"].all(
  text => Fault.read(text) is none
)

test "a fault reads back from its text" (kind: Kind, after: Duration) {
  fault = Fault { kind, after: after.abs() }
  expect Fault.read("{fault}") == fault
}
