// The final list of passed and failed nodes.
import time
import unicode
import ./nodes { Attempt, Node }

// A run leaves a node unfinished if it's interrupted, or a stuck child holds the power it needs.
pub type Verdict = passed | failed | unfinished

pub fn verdict(node: Node) -> Verdict {
  claim (result is :passed)
    == node.attempts.any(attempt => nodes.is_clean_run(attempt, node.rules.duration))
  claim if result is :failed {
    node.attempts.size > node.rules.restarts or node.phase is :stuck
  }

  claim if node.attempts.size > node.rules.restarts { result is not :unfinished }

  match node.phase {
    :passed => :passed
    :failed | :stuck => :failed
    else => :unfinished
  }
}

// To the nearest tenth of a second.
pub fn short_time(length: Duration) -> Text {
  time.format_duration((length + 50ms).round_down(100ms))
}

pub fn describe(attempt: Attempt) -> Text {
  status = match attempt.status {
    :exited(code) => "exit code {code}"
    :killed(signal) => "signal {signal}"
    :never_exited => "no exit was seen"
    :not_started(reason) => return "didn't start: {reason}"
  }

  match attempt.ending {
    :full_duration => "ran the full duration: {status}"
    :early => "ended early after {short_time(attempt.ran)}: {status}"
    :hung => "hung after {short_time(attempt.ran)}: {status}"
  }
}

// Lists the nodes in the rack's order, with a line for each child that ended.
pub fn final_list(all: [Node]) -> Text {
  var rows: List<List<Text>> = [["NODE", "RESULT", "RESTARTS", "CHILDREN"]]
  for node in all {
    var lead: List<Text> = [node.name, verdict(node).name, "{node.restarts()}"]
    if node.attempts.is_empty() { rows.push(lead) }
    for attempt in node.attempts {
      rows.push(lead + [describe(attempt)])
      lead = ["", "", ""]
    }
  }

  var totals = "{count(all, :passed)} passed, {count(all, :failed)} failed"
  if count(all, :unfinished) > 0 { totals += ", {count(all, :unfinished)} unfinished" }
  "{unicode.format_table(rows, [:left, :left, :right])}{totals}\n"
}

pub fn count(all: [Node], wanted: Verdict) -> Int { all.count(node => verdict(node) == wanted) }
