const rules = Rules { duration: 20s, restarts: 1, hang_after: 15s }

// A node whose child was started at 0s, and heard from at 1s and 10s.
fn running_node() -> Node {
  var node = Node.new("a", rules)
  node.start(0s)
  node.hear(1s)
  node.hear(10s)
  node
}

// The same, after its duration ended at 21s, and it printed again just then.
fn outlasting_node() -> Node {
  var node = running_node()
  node.end_duration(21s, is_pipe_empty: true)
  node.hear(21s)
  node
}

test "the duration counts from the child's first output" {
  expect running_node().next_check() == 21s
  expect not running_node().is_time_up(21s - 1us) and running_node().is_time_up(21s)

  var node = outlasting_node()
  expect node.check(21s - 1us, 21s) is none
  expect node.check(21s, 21s) == :ask_to_exit
  node.end_attempt(:exited(0), 22s)
  expect node.phase == :passed and node.restarts() == 0
}

test "the end of the duration doesn't put off a silent child's deadline" {
  var node = running_node()
  node.end_duration(21s, is_pipe_empty: each(true, false))
  expect node.next_check() == 25s and node.check(25s - 1us, 25s) is none
  expect node.check(25s, 25s) == :kill
}

test "what was in the pipe at the end of the duration doesn't count, and the next output does" {
  var node = running_node()
  node.end_duration(21s, is_pipe_empty: false)
  node.hear(22s)
  expect node.check(22s, 22s) is none
  node.hear(23s)
  expect node.check(23s, 23s) == :ask_to_exit
}

test "a child that exits after its duration, but before it's asked to, has ended early" {
  var node = running_node()
  node.end_duration(21s, is_pipe_empty: true)
  if each(true, false) { node.hear(22s) }
  node.end_attempt(:exited(0), 22s)
  expect node.phase == :restarting and node.attempts[0].ending == :early
}

test "a clean exit is a failure if nobody asked for it, even if it's seen late" {
  var node = running_node()
  node.end_attempt(:exited(0), each(5s, 1h))
  expect node.phase == :restarting and node.attempts[0].ending == :early
}

test "a bad exit after the full duration is a failure" {
  var node = outlasting_node()
  expect node.check(21s, 21s) == :ask_to_exit
  node.end_attempt(each(:exited(1), :killed(15)), 22s)
  expect node.phase == :restarting
}

test "a child that never prints has hung" {
  var node = Node.new("a", rules)
  node.start(0s)
  expect node.check(15s - 1us, 15s) is none
  expect node.check(15s, 15s) == :kill and node.is_owed_restart()
}

test "a silent child has hung, even if its time is up and it then exits cleanly" {
  var node = running_node()
  expect node.check(25s, 25s) == :kill
  node.hear(25s)
  node.end_attempt(:exited(0), 25s)
  expect node.attempts == [Attempt { ending: :hung, ran: 24s, status: :exited(0) }]
  expect node.phase == :restarting
}

test "output that's only read after a long pause doesn't vouch for the pause" {
  var node = running_node()
  if each(true, false) { node.end_duration(21s, is_pipe_empty: true) }
  node.hear(1h)
  expect node.check(1h, 1h) is none

  // It had run for 9 of its 20 seconds.
  expect node.next_check() == 1h + 11s
}

test "an excused child gets the holdup back to respond in, but earns no burn-in by it" {
  var node = running_node()
  node.end_duration(21s, is_pipe_empty: true)
  node.excuse(1m, 81s)
  expect node.next_check() == 85s and node.check(85s - 1us, 85s) is none
  if each(true, false) {
    expect node.check(85s, 85s) == :kill
  } else {
    node.hear(84s)
    expect node.check(84s, 84s) is none and node.next_check() == 84s + 11s
  }
}

test "a child that goes on printing instead of exiting has hung" {
  var node = outlasting_node()
  expect node.check(21s, 22s) == :ask_to_exit
  node.hear(36s)
  expect node.check(36s, 36s) is none
  expect node.check(37s, 37s) == :kill
}

test "a child's time to exit counts from when it was really asked" {
  var node = outlasting_node()
  expect node.check(21s, 21s) == :ask_to_exit
  node.await_response(1m)
  expect node.check(75s - 1us, 75s) is none
  expect node.check(75s, 75s) == :kill
}

test "a restart begins the burn-in again, and the last failure is final" {
  var node = running_node()
  node.end_attempt(:exited(3), 19s)
  expect node.restarts() == 0

  node.start(19s)
  node.hear(20s)
  expect node.restarts() == 1 and node.check(30s, 30s) is none
  expect node.check(35s, 35s) == :kill and not node.is_owed_restart()

  node.end_attempt(:killed(9), 35s)
  expect node.phase == :failed and node.restarts() == 1
  expect node.attempts.map(attempt => attempt.status) == [:exited(3), :killed(9)]
}

test "a child that outlives its kill isn't replaced" {
  var node = running_node()
  expect node.check(25s, 25s) == :kill
  node.end_attempt(:never_exited, 35s)
  expect node.phase == :stuck and not node.is_owed_restart()
}

const crash = Attempt { ending: :early, ran: 3s, status: :exited(1) }
const clean_run = Attempt { ending: :full_duration, ran: 20s, status: :exited(0) }
const lost = Attempt { ending: :hung, ran: 15s, status: :never_exited }

fn carried_on(attempts: List<Attempt>) -> Node { Node.new("a", rules, History { attempts }) }

test "a node's result follows from the children that it had in earlier runs" {
  expect carried_on([]).phase == :waiting and carried_on([crash]).phase == :resuming
  expect carried_on([crash, clean_run]).phase == :passed
  expect carried_on([crash, crash]).phase == :failed and carried_on([lost]).phase == :stuck
  expect carried_on([Attempt { ..clean_run, ran: 20s - 1us }]).phase == :resuming
}

test "children from earlier runs count against the restarts" {
  var node = carried_on([crash])
  expect node.restarts() == 0
  node.start(0s)
  expect node.restarts() == 1
  node.end_attempt(:exited(2), 1s)
  expect node.phase == :failed
  expect node.history().attempts.map(attempt => attempt.status) == [:exited(1), :exited(2)]
}

test "no run leaves too many children, or another after a pass or a stuck one" {
  histories: List<List<Attempt>> = [[crash, crash, crash], [clean_run, crash], [lost, clean_run]]
  expect not History { attempts: each(histories) }.fits(rules)
}

test "an interruption cuts short any child but one that has hung, passed or outlived its kill" {
  status = each(Status.exited(0), :exited(143), :killed(9), :never_exited)
  var hung = running_node(), finishing = outlasting_node()
  expect hung.check(25s, 25s) == :kill and finishing.check(21s, 21s) == :ask_to_exit
  expect running_node().is_cut_short(status) == (status != :never_exited)
  expect finishing.is_cut_short(status) == (status is :exited(143) | :killed(9))
  expect not hung.is_cut_short(status)
}
