import ./burn_in { Server }
import ./nodes { Attempt, History, Rules }
import ./power { Profile }

// Node a is under stress, b has crashed, c is in its surge and d hasn't started.
fn table_text(width: Int, height: Int) -> Text {
  profile = Profile { idle: 100, surge: 500, stress: 300, ramp: 10s }
  servers = ["a", "b", "c", "d"].map(name => Server { name, profile })
  var rack = BurnIn.new(servers, 1200, Rules { duration: 40s, restarts: 2, hang_after: 1h })
  for node in 0..3 {
    rack.advance(10s * node)
    expect rack.start_next() == node and rack.hear(node) is not none
  }

  rack.advance(24s)
  rack.end_attempt(1, :exited(1))
  lines = render(rack, width, height)
  _ = rack.finish()
  lines.join("\n")
}

test "the table has each node's state, draw and reserved power" {
  expect table_text(80, 24) == """
    0:00:24.0  [################....]  predicted 1000 W of 1200 W
    NODE  STATE        DRAW  RESERVED  RESTARTS  BURN-IN
    a     stressing   300 W     300 W       0/2  [############........]
    b     restarting  100 W     300 W       0/2  [....................]
    c     ramping     500 W     500 W       0/2  [##..................]
    d     waiting     100 W     100 W       0/2  [....................]
    1 restarting, 1 ramping, 1 stressing, 1 waiting
    """
}

test "a short terminal shows the nodes that most need watching" {
  expect table_text(80, 5).lines()[2..].map(line => line.first_bytes(16))
    == ["b     restarting", "c     ramping   ", "1 restarting, 1 "]
  expect table_text(80, 5).ends_with("(2 not shown)")
}

test "a node that's done shows how it ended, and only a stuck one still has power" {
  profile = Profile { idle: 100, surge: 500, stress: 300, ramp: 0s }
  servers = ["a", "b", "c"].map(name => Server { name, profile })
  var rack = BurnIn.new(servers, 1200, Rules { duration: 40s, restarts: 0, hang_after: 1h })
  for node in 0..3 {
    expect rack.start_next() == node and rack.hear(node) is not none
  }

  rack.advance(40s)
  rack.end_duration(0, is_pipe_empty: true)
  expect rack.hear(0) is none and rack.check(0, 40s) == :ask_to_exit
  rack.end_attempt(0, :exited(0))
  rack.end_attempt(1, :exited(1))
  rack.end_attempt(2, :never_exited)
  expect render(rack, 80, 24)[2..].join("\n") == """
    a     passed  100 W     100 W       0/0  [####################]
    b     failed  100 W     100 W       0/0  [....................]
    c     stuck   300 W     300 W       0/0  [....................]
    1 stuck, 1 failed, 1 passed
    """
  _ = rack.finish()
}

test "nodes from an earlier run are shown too, and one that's owed a restart has no power yet" {
  profile = Profile { idle: 100, surge: 500, stress: 300, ramp: 0s }
  crash = Attempt { ending: :early, ran: 0s, status: :exited(1) }
  clean_run = Attempt { ending: :full_duration, ran: 40s, status: :exited(0) }
  servers = [
    Server { name: "a", profile, history: History { attempts: [crash, clean_run] } },
    Server { name: "b", profile, history: History { attempts: [crash] } },
  ]

  rack = BurnIn.new(servers, 1200, Rules { duration: 40s, restarts: 2, hang_after: 1h })
  expect render(rack, 80, 24)[2..].join("\n") == """
    a     passed      100 W     100 W       1/2  [####################]
    b     restarting  100 W     100 W       0/2  [....................]
    1 restarting, 1 passed
    """
  _ = rack.finish()
}

test "each bar fills over its own node's duration" {
  profile = Profile { idle: 100, surge: 500, stress: 300, ramp: 0s }
  durations: List<Duration?> = [80s, none, 25s, 10s, forever]
  servers = List.filled_by(5, at => Server { name: "n{at}", profile, duration: durations[at] })
  var rack = BurnIn.new(servers, 5000, Rules { duration: 40s, restarts: 0, hang_after: 1h })
  for node in 0..5 {
    expect rack.start_next() == node and rack.hear(node) is not none
  }

  rack.advance(20s)
  expect render(rack, 80, 24)[2..7].map(line => line.count("#")) == [5, 10, 16, 20, 0]
  _ = rack.finish()
}

test "it fits any terminal" {
  width = each(0, 1, 20, 200)
  height = each(0..9)
  lines = table_text(width, height).lines()
  expect lines.size <= height and lines.all(line => unicode.display_width(line) <= width)
}
