// The final list of passed and failed nodes.
import time
import unicode
import ./nodes { Attempt, Node }

// A run leaves a node unfinished if it's interrupted, if no child can be started, or if a stuck
// child holds the power it needs.
pub type Verdict = passed | failed | unfinished

pub fn verdict(node: Node) -> Verdict {
  claim (result is :passed)
    == node.attempts.any(attempt => nodes.is_clean_run(attempt, node.rules.duration))
  claim if result is :failed {
    node.attempts.size > node.rules.restarts or node.phase is :stuck
  }

  claim if node.attempts.size > node.rules.restarts { result is not :unfinished }

  match node.phase {
    :passed => :passed
    :failed | :stuck => :failed
    else => :unfinished
  }
}

// To the nearest tenth of a second.
pub fn short_time(length: Duration) -> Text {
  time.format_duration((length + 50ms).round_down(100ms))
}

pub fn describe(attempt: Attempt) -> Text {
  claim match attempt.status {
    :exited(code) => result.ends_with("exit code {code}")
    :killed(signal) => result.ends_with("signal {signal}")
    :never_exited => result.ends_with("no exit was seen")
  }

  status = match attempt.status {
    :exited(code) => "exit code {code}"
    :killed(signal) => "signal {signal}"
    :never_exited => "no exit was seen"
  }

  match attempt.ending {
    :full_duration => "ran the full duration: {status}"
    :early if attempt.status is :never_exited =>
      "still there after {short_time(attempt.ran)}: {status}"
    :early => "ended early after {short_time(attempt.ran)}: {status}"
    :hung => "hung after {short_time(attempt.ran)}: {status}"
  }
}

// A node's part of the final list.
fn rows_of(node: Node) -> List<List<Text>> {
  // It begins with the node's name, result and number of restarts.
  claim result.size == max(node.before_retest.size + node.attempts.size, 1)
    and result[0].size >= 3
    and result[0][0] == node.name
    and result[0][1] == verdict(node).name
    and result[0][2] == "{node.restarts()}"

  // Every child that ended has a row, in order, and those from before a retest say so.
  claim every at, attempt in node.before_retest {
    result[at].get(3) == "before retest: {describe(attempt)}"
  }

  claim every at, attempt in node.attempts {
    result[node.before_retest.size + at].get(3) == describe(attempt)
  }

  lead: List<Text> = [node.name, verdict(node).name, "{node.restarts()}"]
  children = node.before_retest.map(attempt => "before retest: {describe(attempt)}")
    + node.attempts.map(attempt => describe(attempt))
  if children.is_empty() { return [lead] }
  blank: List<Text> = ["", "", ""]
  List.filled_by(children.size, at => (if at == 0 { lead } else { blank }) + [children[at]])
}

// Lists the nodes in the rack's order, with a line for each child that ended.
pub fn final_list(all: [Node]) -> Text {
  // It begins with a table that has a heading, and then all of each node's rows.
  claim any unicode.format_table(rows, _) returned text {
    result.starts_with(text) and rows.size > 0 and rows[1..] == all.flat_map(node => rows_of(node))
  }

  heading: List<Text> = ["NODE", "RESULT", "RESTARTS", "CHILDREN"]
  rows = [heading] + all.flat_map(node => rows_of(node))
  var totals = "{count(all, :passed)} passed, {count(all, :failed)} failed"
  if count(all, :unfinished) > 0 { totals += ", {count(all, :unfinished)} unfinished" }
  "{unicode.format_table(rows, [:left, :left, :right])}{totals}\n"
}

pub fn count(all: [Node], wanted: Verdict) -> Int { all.count(node => verdict(node) == wanted) }
