// The technician's log. Each line has the time since the burn-in began, the node, and the rack's
// predicted draw just afterward.
import logging
import ./burn_in { BurnIn }
import ./report

pub type Entry =
  | started
  | not_started(reason: Text)
  | surging(until: Duration)
  | hung
  | not_saved(reason: Text)
  | ended(last_error: Text)  // with the last line that the child wrote to standard error

// As in 1:02:03.4.
pub fn clock_time(at: Duration) -> Text {
  seconds = at.seconds()
  "{seconds / 3600}:{(seconds / 60 % 60).zero_pad(2)}:{(seconds % 60).zero_pad(2)}.{at.ms() / 100 % 10}"
}

expect clock_time(0s) == "0:00:00.0" and clock_time(100h + 2m + 3499ms) == "100:02:03.4"

pub fn record(burn_in: BurnIn, position: Size, entry: Entry) {
  node = burn_in.nodes[position]
  var fields: List<(LogLine, LogLine)> = [
    ("at", "{clock_time(burn_in.schedule.now)}"),
    ("node", "{node.name}"),
    ("rack_watts", "{burn_in.schedule.predicted()}"),
  ]

  match entry {
    :started if node.restarts() == 0 => logging.info("start", fields)
    :started => logging.info("restart", fields + [("restart", "{node.restarts()}")])
    :not_started(reason) => logging.warn("not_started", fields + [("reason", "{reason}")])
    :surging(until) => logging.info("surge", fields + [("until", "{clock_time(until)}")])
    :not_saved(reason) => logging.error("not_saved", fields + [("reason", "{reason}")])
    :hung => logging.warn("hang", fields)
    :ended(_) if node.phase is :passed => logging.info("passed", fields)
    :ended(last_error) => {
      attempt = node.attempts.last() else panic("a child has ended")
      fields.push(("child", "{report.describe(attempt)}"))
      if not last_error.is_empty() { fields.push(("said", "{last_error}")) }
      if node.phase is :restarting {
        logging.warn("failure", fields)
      } else {
        logging.error("failed", fields)
      }
    }
  }
}
