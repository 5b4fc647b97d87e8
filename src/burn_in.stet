// The whole rack's burn-in. It ties each node's phase to its power, and decides who starts next.
// It uses no ports: the runner tells it what happened, and carries out what it decides.
import ./nodes {
  History, Node, Order, Period, Phase, Rules, Status, differ_only_in_deadline, has_missed_deadline,
  has_restart_coming, has_run_its_time, is_waiting_for_child,
}
import ./power { Load, Profile, Watts, admits, reserved_power, share_of, with_load }
import ./schedule {
  Reservation, Schedule, fits_once_settled, nothing_to_wait_for, one_holder_fits, settled_power,
}

pub data Server {
  name: Text,
  profile: Profile,
  duration: Period? = none,  // If it has none, it runs for the rack's.
  history: History = History {},
}

// Why a rack can't be burned in on this breaker.
pub type Unfit = too_much_at_idle | never_fits(name: Text)

// The load that the schedule has to count for a node in each phase.
spec fn is_accounted_for(phase: Phase, load: Load) -> Bool {
  match phase {
    :waiting | :resuming | :passed | :failed => load is :idle
    :starting(_) => load is :starting
    :running(_, _) | :finishing(_, _) => load is :running(_)
    :killing(_) | :stuck => load is :starting | :running(_)
    :restarting => load is :kept
  }
}

// The node can run while all the others are idle.
spec fn fits_alone(profiles: [Profile], breaker: Watts, profile: Profile) -> Bool {
  profiles.sum(each => each.idle) - profile.idle + max(profile.surge, profile.stress) <= breaker
}

// The three lists are in the rack's order, and a node is known by its position.
pub type BurnIn {
  pub readonly rules: Rules,  // A node's own may have another duration.
  pub readonly nodes: List<Node>,
  pub readonly schedule: Schedule,
  reservations: List<Reservation?>,
  // A start has failed, and no child has ended since.
  pub readonly is_on_hold: Bool = false,
}
  claim @nodes.size == @schedule.slots.size and @nodes.size == @reservations.size
  // Every child is counted until its exit is seen.
  claim every node in 0..@nodes.size {
    is_accounted_for(@nodes[node].phase, @schedule.slots[node].load)
  }
  // From its first start in this run to its last exit, through every restart, a node keeps its
  // stress draw.
  claim every node in 0..@nodes.size {
    if @nodes[node].phase is not :waiting | :resuming | :passed | :failed {
      share_of(@schedule.slots[node], @schedule.now) >= @schedule.slots[node].profile.stress
    }
  }
  // Exactly the nodes that hold power have a reservation, and it's their own.
  claim every node in 0..@nodes.size {
    match @reservations[node] {
      some(reservation) => reservation.node == node and @schedule.slots[node].load is not :idle
      none => @schedule.slots[node].load is :idle
    }
  }
  claim every slot in @schedule.slots {
    fits_alone(@schedule.slots.map(each => each.profile), @schedule.breaker, slot.profile)
  }
  // The rack stays as it was given, and no status is ever dropped.
  claim every method {
    @rules == old @rules
      and @schedule.breaker == old @schedule.breaker
      and @nodes.size == old @nodes.size
      and every node in 0..@nodes.size {
        @schedule.slots[node].profile == (old @schedule.slots)[node].profile
          and @nodes[node].name == (old @nodes)[node].name
          and @nodes[node].rules == (old @nodes)[node].rules
          and @nodes[node].before_retest == (old @nodes)[node].before_retest
          and (old @nodes)[node].attempts.is_prefix_of(@nodes[node].attempts)
      }
  }
  claim every method except [undo_start, end_attempt] { @is_on_hold == old @is_on_hold }

spec fn differ_only_at(before: [Node], after: [Node], node: Int) -> Bool {
  after.size == before.size
    and every other in 0..after.size { other == node or after[other] == before[other] }
}

pub fn BurnIn.new(servers: [Server], breaker: Watts, rules: Rules) -> BurnIn {
  require servers.all(
    server => server.history.fits(rules.for_node(server.duration)) and not server.history.is_stuck()
  )

  // A rack is only refused if some node couldn't run even alone.
  claim succeeds == every server in servers {
    fits_alone(servers.map(each => each.profile), breaker, server.profile)
  }

  claim if succeeds {
    result.rules == rules
      and result.schedule.breaker == breaker
      and result.schedule.slots.map(slot => slot.profile) == servers.map(server => server.profile)
      and result.nodes.all(node => not node.phase.has_child())
      and result.nodes.map(node => node.rules)
        == servers.map(server => rules.for_node(server.duration))
      and result.nodes.map(node => node.history()) == servers.map(server => server.history)
      and result.schedule.slots.all(slot => slot.load is :idle)
      and not result.is_on_hold
      and result.nodes.map(node => node.name) == servers.map(server => server.name)
  }

  schedule =
    Schedule.new(servers.map(server => server.profile), breaker) else fail Unfit.too_much_at_idle
  for node, server in servers {
    if not admits(schedule.slots, breaker, node, 0s) { fail Unfit.never_fits(server.name) }
  }

  var reservations = List<Reservation?>()
  for _ in servers { reservations.push(none) }
  nodes =
    servers.map(server => Node.new(server.name, rules.for_node(server.duration), server.history))
  BurnIn { rules, nodes, schedule, reservations }
}

pub fn BurnIn.advance(edit self, now: Duration) { @schedule.advance(now) }

spec fn is_free_to_start_fresh(all: [Node], node: Node) -> Bool {
  node.phase is :waiting and not all.any(other => other.phase is :resuming)
}

// The nodes that may start, if there's power. Fresh starts wait while any node is owed a restart,
// or they could take the room that its surge needs. So could a restart from an earlier run, which
// holds no power yet, so those come in between.
fn candidates(all: [Node]) -> List<Size> {
  claim every position in result { position < all.size }
  claim if all.any(node => has_restart_coming(node)) {
    every position in result { all[position].phase is :restarting }
  }

  claim every position, node in all {
    if node.phase is :restarting { result.has(position) }
  }

  claim if not all.any(node => has_restart_coming(node)) {
    every position, node in all {
      result.has(position) == (node.phase is :resuming or is_free_to_start_fresh(all, node))
    }
  }

  phase: Phase = if all.any(node => node.is_owed_restart()) {
    :restarting
  } else if all.any(node => node.phase is :resuming) {
    :resuming
  } else {
    :waiting
  }

  var found = List<Size>()
  for position, node in all {
    if node.phase == phase { found.push(position) }
  }

  found
}

// No child is left, not even a stuck one, and some node isn't done.
spec fn needs_a_start(all: [Node]) -> Bool {
  all.all(node => node.phase is :waiting | :restarting | :resuming | :passed | :failed)
    and all.any(node => node.phase is :waiting | :restarting | :resuming)
}

// One of the candidates has room for its surge.
proof fn someone_can_start(burn_in: BurnIn) {
  claim if needs_a_start(burn_in.nodes) {
    any node in 0..burn_in.nodes.size {
      fits_once_settled(burn_in.schedule.slots, burn_in.schedule.breaker, node)
        and (burn_in.nodes[node].phase is :restarting
          or ((burn_in.nodes[node].phase is :resuming
              or is_free_to_start_fresh(burn_in.nodes, burn_in.nodes[node]))
            and not burn_in.nodes.any(other => has_restart_coming(other))))
    }
  }

  slots = burn_in.schedule.slots
  if not needs_a_start(burn_in.nodes) { return }
  if slots.find_where(slot => slot.load is not :idle) is some(holder) {
    one_holder_fits(burn_in.schedule, holder)
  } else {
    // The rack is idle, and every node fits alone.
    prove settled_power(slots, 0) == slots.map(slot => slot.profile).sum(each => each.idle)
  }
}

// Admits one node, whose child the caller has to start, or returns none if they all have to wait.
pub fn BurnIn.start_next(edit self) -> Size? {
  claim if result is some(node) {
    node < @nodes.size
      and @nodes[node].phase is :starting(_)
      and differ_only_at(old @nodes, @nodes, node)
  } else {
    @nodes == old @nodes
  }

  // No fresh start goes ahead of a restart.
  claim if result is some(node) and (old @nodes)[node].phase is :waiting {
    every other in old @nodes {
      other.phase is not :restarting | :resuming and not has_restart_coming(other)
    }
  }

  // A node that holds no power never takes the headroom of one that has just failed.
  claim if result is some(node) and (old @schedule.slots)[node].load is :idle {
    every other in old @nodes { not has_restart_coming(other) }
  }

  // Nothing is admitted after a failed start. Otherwise the burn-in never stalls: if no child is
  // left and some node isn't done, one is admitted.
  claim if @is_on_hold { result is none }
  claim if needs_a_start(old @nodes) and not @is_on_hold { result is not none }

  if @is_on_hold { return none }
  proof someone_can_start(self)
  node = try @schedule.next_in_line(candidates(@nodes))
  prove if needs_a_start(@nodes) {
    reserved_power(with_load(@schedule.slots, node, :starting), @schedule.now) <= @schedule.breaker
  } by {
    nothing_to_wait_for(@schedule.slots, @schedule.breaker, node, @schedule.now)
  }

  if @reservations[node] is some(kept) {
    if not @schedule.restart(kept) { return none }
  } else {
    reservation = try @schedule.reserve(node)
    none = replace(edit @reservations[node], take reservation) else panic("it had no reservation")
  }

  @nodes[node].start(@schedule.now)
  node
}

// The admitted node's child couldn't be started. This machine may be short of something, so no
// other start is tried until a child has ended.
pub fn BurnIn.undo_start(edit self, node: Size) {
  require node < @nodes.size
  claim differ_only_at(old @nodes, @nodes, node) and @is_on_hold

  // It uses no attempt, and a node that was owed a restart still is.
  claim @nodes[node].attempts == (old @nodes)[node].attempts and is_waiting_for_child(@nodes[node])

  @nodes[node].undo_start()
  keep_or_release(edit @schedule, edit @reservations[node], @nodes[node].phase)
  @is_on_hold = true
}

// An interruption has ended the node's child, and its exit has been seen.
pub fn BurnIn.cut_short(edit self, node: Size) {
  require node < @nodes.size
  claim differ_only_at(old @nodes, @nodes, node)

  // This uses no attempt either.
  claim @nodes[node].attempts == (old @nodes)[node].attempts and is_waiting_for_child(@nodes[node])

  @nodes[node].cut_short()
  keep_or_release(edit @schedule, edit @reservations[node], @nodes[node].phase)
}

// Settles the power of a node that no longer has a child, and is now in this phase.
fn keep_or_release(edit schedule: Schedule, edit held: Reservation?, phase: Phase) {
  if phase is :restarting {
    some(reservation) = held else panic("an admitted node has a reservation")
    schedule.keep(reservation)
  } else {
    reservation = held.take() else panic("an admitted node has a reservation")
    schedule.release(take reservation)
  }
}

// See `Node.await_response`.
pub fn BurnIn.await_response(edit self, node: Size) {
  claim differ_only_at(old @nodes, @nodes, node)
  claim if @nodes[node].phase is :starting(deadline) | :finishing(_, deadline) {
    deadline == @schedule.now + @nodes[node].rules.hang_after
  }

  @nodes[node].await_response(@schedule.now)
}

// The node's child has printed something. Returns when its surge ends, if that was its first
// output.
pub fn BurnIn.hear(edit self, node: Size) -> Duration? {
  require node < @nodes.size
  claim differ_only_at(old @nodes, @nodes, node)

  // A child's burn-in and its surge are both timed from its first output.
  claim if (old @nodes)[node].phase is :starting(_) {
    @nodes[node].phase is :running(progress, _)
      and progress.since == @schedule.now
      and @schedule.slots[node].load
        == :running(progress.since + @schedule.slots[node].profile.ramp)
  } else {
    @schedule.slots == old @schedule.slots
  }

  // Every output puts off the deadline, and not just the first.
  claim if @nodes[node].phase is :running(_, deadline) {
    deadline == @schedule.now + @nodes[node].rules.hang_after
  }

  is_first = @nodes[node].phase is :starting(_)
  @nodes[node].hear(@schedule.now)
  if not is_first { return none }
  some(reservation) = @reservations[node] else panic("a node with a child has a reservation")
  @schedule.time_surge(reservation)
  @schedule.slots[node].surge_end()
}

// See `Node.excuse`.
pub fn BurnIn.excuse(edit self, node: Size, held_up: Duration) {
  require node < @nodes.size
  claim differ_only_at(old @nodes, @nodes, node)
  claim differ_only_in_deadline((old @nodes)[node].phase, @nodes[node].phase)

  @nodes[node].excuse(held_up, @schedule.now)
}

// See `Node.end_duration`.
pub fn BurnIn.end_duration(edit self, node: Size, is_pipe_empty: Bool) {
  require node < @nodes.size
  claim differ_only_at(old @nodes, @nodes, node) and @schedule.slots == old @schedule.slots
  claim @nodes[node].phase is :running(progress, _)
    and progress.stage == if is_pipe_empty { :awaiting_output } else { :clearing_pipe }

  @nodes[node].end_duration(@schedule.now, is_pipe_empty)
}

// See `Node.check`.
pub fn BurnIn.check(edit self, node: Size, alive_at: Duration) -> Order? {
  require node < @nodes.size
  claim differ_only_at(old @nodes, @nodes, node)
  claim (result is some(:kill)) == has_missed_deadline((old @nodes)[node], alive_at)
  claim (result is some(:ask_to_exit)) == has_run_its_time((old @nodes)[node], alive_at)

  @nodes[node].check(alive_at, @schedule.now)
}

pub fn BurnIn.end_attempt(edit self, node: Size, status: Status) {
  require node < @nodes.size
  claim differ_only_at(old @nodes, @nodes, node)
  claim @nodes[node].attempts.map(attempt => attempt.status)
    == (old @nodes)[node].attempts.map(attempt => attempt.status) + [status]
  claim @is_on_hold == (old @is_on_hold and status is :never_exited)

  if status is not :never_exited { @is_on_hold = false }
  @nodes[node].end_attempt(status, @schedule.now)
  if @nodes[node].phase is :stuck { return }  // Its child may still be drawing power.
  keep_or_release(edit @schedule, edit @reservations[node], @nodes[node].phase)
}

// The next time that a child needs checking or a surge ends, if either is to come.
pub fn BurnIn.next_deadline(self) -> Duration? {
  checks = @nodes.filter_map(node => node.next_check())
  surge_ends =
    @schedule.slots.filter_map(slot => slot.surge_end()).filter(end => end > @schedule.now)
  (checks + surge_ends).min()
}

// Ends the burn-in, once no child is left, and returns what became of each node.
pub fn BurnIn.finish(take self) -> List<Node> {
  claim result == old @nodes

  var schedule = take @schedule
  for held in take @reservations {
    if take held is some(reservation) { schedule.release(take reservation) }
  }

  take @nodes
}
