// The text of the live table: the rack's predicted draw, and a row for each node.
import unicode
import ./burn_in { BurnIn }
import ./journal

// If the rows don't all fit, those whose states come first here are shown.
type State =
  | stuck
  | killing
  | restarting
  | failed
  | ramping
  | stopping
  | stressing
  | waiting
  | passed

const gauge_width = 20

fn state_of(burn_in: BurnIn, node: Size) -> State {
  is_ramping = burn_in.schedule.slots[node].surge_end() is some(end) and burn_in.schedule.now < end
  match burn_in.nodes[node].phase {
    :waiting => :waiting
    :starting(_) => :ramping
    :running(_, _) => if is_ramping { :ramping } else { :stressing }
    :finishing(_, _) => :stopping
    :killing(_) => :killing
    :restarting | :resuming => :restarting
    :passed => :passed
    :failed => :failed
    :stuck => :stuck
  }
}

fn gauge(part: Int, whole: Int) -> Text {
  filled = if whole == 0 { 0 } else { Int(i128(part) * gauge_width / whole) }
  "[{"#".repeat(filled)}{".".repeat(gauge_width - filled)}]"
}

fn row(burn_in: BurnIn, position: Size) -> List<Text> {
  node = burn_in.nodes[position]
  slot = burn_in.schedule.slots[position]
  now = burn_in.schedule.now
  duration = node.rules.duration
  done = match node.phase {
    :running(progress, _) => min(now - progress.since, duration)
    :finishing(_, _) | :passed => duration
    else => 0s
  }

  [
    node.name,
    state_of(burn_in, position).name,
    "{slot.predicted(now)} W",
    "{slot.reserved(now)} W",
    "{node.restarts()}/{node.rules.restarts}",
    gauge(done.micros(), duration.micros()),
  ]
}

fn heading(burn_in: BurnIn) -> Text {
  predicted = burn_in.schedule.predicted()
  breaker = burn_in.schedule.breaker
  time = journal.clock_time(burn_in.schedule.now)
  "{time}  {gauge(predicted, breaker)}  predicted {predicted} W of {breaker} W"
}

fn totals(states: [State]) -> Text {
  State.all
    .filter(state => states.has(state))
    .map(state => "{states.count(other => other == state)} {state.name}")
    .join(", ")
}

// Returns at most `height` lines, none of them wider than `width`.
pub fn render(burn_in: BurnIn, width: Int, height: Int) -> List<Text> {
  states = List.filled_by(burn_in.nodes.size, node => state_of(burn_in, node))
  room = max(height - 3, 0)
  by_urgency = List.filled_by(states.size, node => node).sorted_by(node => Int(states[node]))
  shown = by_urgency.first_items(room).sorted()

  header: List<Text> = ["NODE", "STATE", "DRAW", "RESERVED", "RESTARTS", "BURN-IN"]
  rows = [header] + shown.map(node => row(burn_in, node))
  var lines: List<Text> = [heading(burn_in)]
  for line in unicode.format_table(rows, [:left, :left, :right, :right, :right]).lines() {
    lines.push(line)
  }

  hidden = states.size - shown.size
  lines.push(if hidden == 0 { totals(states) } else { "{totals(states)} ({hidden} not shown)" })
  lines.first_items(max(height, 0)).map(line => unicode.truncate(line, width))
}
