import ./nodes { Attempt }

const server = Profile { idle: 100, surge: 500, stress: 300, ramp: 10s }
const rules = Rules { duration: 1m, restarts: 1, hang_after: 1h }

fn rack_of(profiles: [Profile], breaker: Watts, limits: Rules = rules) -> BurnIn {
  servers = List.filled_by(profiles.size, at => Server { name: "n{at}", profile: profiles[at] })
  BurnIn.new(servers, breaker, limits)
}

// Starts the next node, and lets its surge pass.
fn BurnIn.bring_up(edit self) -> Size? {
  node = try @start_next()
  @advance(try @hear(node))
  node
}

fn refusal(profiles: [Profile], breaker: Watts) -> Unfit? {
  _ = (rack_of(profiles, breaker) catch unfit { return unfit }).finish()
  none
}

test "a rack is refused if a node couldn't run even alone" {
  spiky = Profile { ..server, surge: 600 }
  expect refusal([server, spiky], 199) == :too_much_at_idle
  expect refusal([server, spiky], 699) == :never_fits("n1")
  expect refusal([server, spiky], 700) is none
}

test "the second node starts when the first one's surge ends" {
  var rack = rack_of([server, server], 800)
  expect rack.start_next() == 0 and rack.start_next() is none
  rack.advance(1s)
  expect rack.hear(0) == 11s and rack.hear(0) is none and rack.next_deadline() == 11s
  rack.advance(11s - 1us)
  expect rack.start_next() is none
  rack.advance(11s)
  expect rack.start_next() == 1
  _ = rack.finish()
}

test "a waiting node gets a failed node's power only after its last restart" {
  var rack = rack_of([server, server], 600)
  expect rack.bring_up() == 0
  rack.end_attempt(0, :exited(1))
  expect rack.bring_up() == 0 and rack.start_next() is none
  rack.end_attempt(0, :exited(1))
  expect rack.bring_up() == 1
  expect rack.finish()[0].phase == :failed
}

test "nothing starts between a hang and its restart, even if there's room" {
  var rack = rack_of([server, server], 5000)
  expect rack.bring_up() == 0
  rack.advance(2h)
  expect rack.check(0, 2h) == :kill and rack.start_next() is none
  rack.end_attempt(0, :killed(9))
  expect rack.start_next() == 0 and rack.start_next() == 1
  _ = rack.finish()
}

test "a restart waits for room for its surge, without holding up other restarts" {
  flat = Profile { ..server, surge: 300 }
  var rack = rack_of([server, flat], 600)
  expect rack.bring_up() == 0 and rack.bring_up() == 1
  rack.end_attempt(0, :exited(1))
  expect rack.start_next() is none and rack.schedule.reserved() == 600
  rack.end_attempt(1, :exited(1))
  expect rack.bring_up() == 1 and rack.start_next() is none
  rack.end_attempt(1, :exited(1))
  expect rack.start_next() == 0
  _ = rack.finish()
}

test "after a failed start, the node's power is as it was, and nothing starts until an exit" {
  var rack = rack_of([server, server, server], 5000)
  expect rack.bring_up() == 0 and rack.bring_up() == 1 and rack.start_next() == 2
  rack.undo_start(2)
  expect rack.schedule.reserved() == 700 and rack.start_next() is none

  rack.end_attempt(1, :exited(1))
  expect rack.start_next() == 1
  rack.undo_start(1)
  expect rack.schedule.reserved() == 700 and rack.start_next() is none

  rack.end_attempt(0, :exited(1))
  expect rack.start_next() == 0 and rack.start_next() == 1 and rack.start_next() == 2
  _ = rack.finish()
}

test "a child that's cut short uses no attempt, and only a restart's power is kept" {
  var rack = rack_of([server, server], 5000)
  expect rack.bring_up() == 0 and rack.bring_up() == 1
  rack.end_attempt(1, :exited(1))
  expect rack.bring_up() == 1
  for node in 0..2 { rack.cut_short(node) }
  expect rack.schedule.reserved() == 400
  expect rack.finish().map(node => (node.phase, node.attempts.size))
    == [(:waiting, 0), (:restarting, 1)]
}

test "a child that outlives its kill keeps its power" {
  var rack = rack_of([server, server], 600)
  expect rack.bring_up() == 0
  rack.advance(2h)
  expect rack.check(0, 2h) == :kill
  rack.end_attempt(0, :never_exited)
  expect rack.start_next() is none and rack.next_deadline() is none
  _ = rack.finish()
}

test "a node that needs a stuck child's power can hold up one that doesn't" {
  small = Profile { ..server, surge: 150, stress: 150 }
  var rack = rack_of([server, server, small], 900)
  expect rack.start_next() == 0
  rack.end_attempt(0, :never_exited)
  expect rack.schedule.reserved() == 700 and rack.start_next() is none
  _ = rack.finish()
}

const crash = Attempt { ending: :early, ran: 0s, status: :exited(1) }

// A rack whose nodes each had this many crashes in earlier runs.
fn carried_rack(nodes: [(Profile, Int)], breaker: Watts, limits: Rules = rules) -> BurnIn {
  servers = List.filled_by(nodes.size, at => {
    (profile, crashes) = nodes[at]
    Server { name: "n{at}", profile, history: History { attempts: List.filled(crashes, crash) } }
  })

  BurnIn.new(servers, breaker, limits)
}

test "a node that finished in an earlier run isn't started, and its idle draw counts" {
  var rack = carried_rack([(server, 2), (server, 0), (server, 0)], 899)
  expect rack.bring_up() == 1 and rack.start_next() is none and rack.schedule.predicted() == 500
  _ = rack.finish()
}

test "restarts from an earlier run hold no power, but go ahead of a fresh start that would fit" {
  small = Profile { ..server, surge: 150, stress: 150 }
  var rack = carried_rack([(small, 0), (server, 1), (server, 1)], 700)
  expect rack.schedule.reserved() == 300
  expect rack.bring_up() == 1 and rack.start_next() is none and rack.schedule.reserved() == 500
  rack.end_attempt(1, :exited(1))
  expect rack.bring_up() == 2 and rack.bring_up() == 0
  _ = rack.finish()
}

test "a restart from an earlier run doesn't take the room of a node that has just failed" {
  flat = Profile { ..server, surge: 300 }
  small = Profile { ..server, surge: 150, stress: 150 }
  var rack = carried_rack([(server, 1), (flat, 1), (small, 1)], 750, Rules { ..rules, restarts: 2 })
  expect rack.bring_up() == 0 and rack.bring_up() == 1
  rack.end_attempt(0, :exited(1))
  expect rack.start_next() is none and rack.schedule.reserved() == 700
  _ = rack.finish()
}

test "if a restart from an earlier run can't be started, it holds no power and is still owed" {
  var rack = carried_rack([(server, 0), (server, 1), (server, 1)], 5000)
  expect rack.bring_up() == 1 and rack.start_next() == 2
  rack.undo_start(2)
  expect rack.schedule.reserved() == 500
  rack.end_attempt(1, :exited(1))
  expect rack.start_next() == 2 and rack.start_next() == 0
  _ = rack.finish()
}

type Small = u8 where it <= 6
type Step = start | hear(Small) | crash(Small) | wait(Small)

fn BurnIn.take_step(edit self, step: Step) {
  match step {
    :start => _ = @start_next()
    :hear(node) => _ = @hear(node % @nodes.size)
    :wait(seconds) => @advance(@schedule.now + 1s * seconds)
    :crash(pick) => {
      node = pick % @nodes.size
      if @nodes[node].phase.has_child() { @end_attempt(node, :exited(1)) }
    }
  }
}

// Plays healthy children until nothing is left to happen.
fn BurnIn.run_out(edit self) {
  loop {
    while @start_next() is not none {}
    for node in 0..@nodes.size { _ = @hear(node) }
    @advance(max(@schedule.now, @next_deadline() else return))
    for node in 0..@nodes.size {
      if @nodes[node].is_time_up(@schedule.now) { @end_duration(node, is_pipe_empty: true) }
      _ = @hear(node)
      if @check(node, @schedule.now) is not none { @end_attempt(node, :exited(0)) }
    }
  }
}

test "web nodes that only need 4 hours take a rack from 48 hours to 24" {
  (web_duration, hours) = each((24h, 48), (4h, 24))
  gpu = Profile { idle: 400, surge: 3400, stress: 2400, ramp: 60s }
  web = Profile { idle: 100, surge: 480, stress: 350, ramp: 30s }
  servers = List.filled_by(4, at => Server { name: "gpu-{at}", profile: gpu })
    + List.filled_by(24, at => Server { name: "web-{at}", profile: web, duration: web_duration })
  var rack = BurnIn.new(servers, 16_000, Rules { ..rules, duration: 24h, hang_after: 100h })
  rack.run_out()
  expect rack.schedule.now / 1h == hours
  expect rack.finish().all(node => node.phase is :passed)
}

test "whatever has crashed, in this run or an earlier one, no node is left waiting" (
  shapes: [(Small, Small, Small); 4],
  earlier_crashes: [Small; 4]?,
  spare: Small,
  steps: List<Step>,
) {
  profiles = shapes.map(((surge, stress, ramp)) => {
    Profile { idle: 1, surge: 1 + surge, stress: 1 + stress, ramp: 1s * ramp }
  })

  highest = profiles.map(profile => profile.peak()).max() else panic("there are four")
  crashes = earlier_crashes else [0; 4]
  nodes = List.filled_by(4, at => (profiles[at], Int(crashes[at] % 4)))
  var rack = carried_rack(nodes, 3 + highest + spare, Rules { ..rules, restarts: 2 })
  for step in steps { rack.take_step(step) }
  rack.run_out()
  expect rack.schedule.reserved() == 4
  expect rack.finish().all(node => node.phase is :passed | :failed)
}
