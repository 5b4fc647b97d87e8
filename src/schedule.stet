// Who holds the rack's power. A node's load only changes through its Reservation, and only rises if
// `admits` allows it.
import ./power { Profile, Slot, Watts, admits, predicted_draw, reserved_power, with_load }

// One node's power, from its first start until its last exit is seen. It can't be dropped, so when
// a child exits, the holder has to `release` it or `keep` it for a restart.
pub unique type Reservation { pub readonly node: Size } must finish

pub type Schedule {
  pub readonly breaker: Watts,
  pub readonly now: Duration = 0s,
  pub readonly slots: List<Slot>,
}
  // No watt is promised twice.
  claim reserved_power(@slots, @now) <= @breaker
  // The breaker doesn't trip, now or later.
  claim every at: Duration {
    if at >= @now { predicted_draw(@slots, at) <= @breaker }
  }
  // Restarts can't all be waiting for each other: a node's surge always fits once the nodes with
  // smaller surges have let go of their power.
  claim every slot in @slots {
    if slot.load is not :idle {
      settled_power(@slots, excess(slot)) + excess(slot) <= @breaker
    }
  }
  claim every method { @breaker == old @breaker }

// How far a node's surge is above its stress draw.
pub spec fn excess(slot: Slot) -> Int { max(slot.profile.surge - slot.profile.stress, 0) }

// What's reserved once every surge is over, if the nodes with less excess than this have finished.
pub spec fn settled_power(slots: [Slot], least_excess: Int) -> Int {
  slots.sum(slot => {
    is_counted = slot.load is not :idle and excess(slot) >= least_excess
    if is_counted { slot.profile.stress } else { slot.profile.idle }
  })
}

// The node could start once every surge is over, without waiting for another to finish.
pub spec fn fits_once_settled(slots: [Slot], breaker: Watts, node: Size) -> Bool {
  slots.get(node) is some(slot)
    and settled_power(with_load(slots, node, :kept), 0) + excess(slot) <= breaker
}

// Returns none if the rack would trip the breaker while idle.
pub fn Schedule.new(profiles: [Profile], breaker: Watts) -> Schedule? {
  slots = profiles.map(profile => Slot { profile, load: :idle })
  if slots.sum(slot => slot.reserved(0s)) > breaker { return none }
  Schedule { breaker, slots }
}

pub fn Schedule.predicted(self) -> Int {
  claim result == predicted_draw(@slots, @now) and result <= @breaker

  @slots.sum(slot => slot.predicted(@now))
}

pub fn Schedule.reserved(self) -> Int { @slots.sum(slot => slot.reserved(@now)) }

pub fn Schedule.advance(edit self, now: Duration) {
  require now >= @now
  claim @now == now and @slots == old @slots

  @now = now
}

// Admits a node's first child, if it fits.
pub fn Schedule.reserve(edit self, node: Size) -> Reservation? {
  require node < @slots.size and @slots[node].load is :idle
  claim (result is not none) == admits(old @slots, @breaker, node, @now)
  claim if result is some(reservation) {
    reservation.node == node and @slots == with_load(old @slots, node, :starting)
  } else {
    @slots == old @slots
  }

  if not admits(@slots, @breaker, node, @now) { return none }
  @slots[node].load = :starting
  Reservation { node }
}

// The child has been heard from, so its surge is over within one ramp from now.
pub fn Schedule.time_surge(edit self, reservation: Reservation) {
  require reservation.node < @slots.size and @slots[reservation.node].load is :starting
  claim @slots == with_load(
    old @slots,
    reservation.node,
    :running(@now + @slots[reservation.node].profile.ramp),
  )

  edit slot = @slots[reservation.node]
  slot.load = :running(@now + slot.profile.ramp)
}

// The child has exited or couldn't be started, and another is to follow it.
pub fn Schedule.keep(edit self, reservation: Reservation) {
  require reservation.node < @slots.size and @slots[reservation.node].load is not :idle
  claim @slots == with_load(old @slots, reservation.node, :kept)

  @slots[reservation.node].load = :kept
}

// Admits the replacement, if its surge fits. The power stays reserved either way.
pub fn Schedule.restart(edit self, reservation: Reservation) -> Bool {
  require reservation.node < @slots.size and @slots[reservation.node].load is :kept
  claim result == admits(old @slots, @breaker, reservation.node, @now)
  claim @slots
    == if result { with_load(old @slots, reservation.node, :starting) } else { old @slots }

  if not admits(@slots, @breaker, reservation.node, @now) { return false }
  @slots[reservation.node].load = :starting
  true
}

pub fn Schedule.release(edit self, take reservation: Reservation) {
  require reservation.node < @slots.size
  claim @slots == with_load(old @slots, old reservation.node, :idle)

  Reservation { node } = take reservation
  @slots[node].load = :idle
}

// Picks the candidate that should start next, as soon as the surges in progress leave it room.
//
// The node whose surge is furthest above its stress draw goes first, since it's the hardest to add
// to a rack that has filled up. A node is only skipped if it has to wait for another to finish.
pub fn Schedule.next_in_line(self, candidates: [Size]) -> Size? {
  claim if result is some(node) {
    candidates.has(node) and fits_once_settled(@slots, @breaker, node)
  } else {
    every node in candidates { not fits_once_settled(@slots, @breaker, node) }
  }

  spare = @breaker - @slots.sum(slot => slot.settled())
  candidates
    .filter(node => @slots[node].profile.peak() - @slots[node].settled() <= spare)
    .min_by(node => Int(@slots[node].profile.stress) - @slots[node].profile.peak())
}

// Of the nodes that hold power, the one with the least excess has room for its surge.
pub proof fn one_holder_fits(schedule: Schedule, holder: Size) {
  require holder < schedule.slots.size and schedule.slots[holder].load is not :idle
  decreases excess(schedule.slots[holder])
  claim any node in 0..schedule.slots.size {
    schedule.slots[node].load is not :idle
      and fits_once_settled(schedule.slots, schedule.breaker, node)
  }

  slots = schedule.slots
  least = excess(slots[holder])
  if slots.find_where(slot => slot.load is not :idle and excess(slot) < least) is some(smaller) {
    one_holder_fits(schedule, smaller)
  } else {
    // No holder has less excess, so the Schedule's claim about this one counts them all.
    prove settled_power(slots, least) == settled_power(slots, 0)
  }
}

// With no child running, there's no surge to wait for.
pub proof fn nothing_to_wait_for(slots: [Slot], breaker: Watts, node: Size, at: Duration) {
  require slots.all(slot => slot.load is :idle | :kept) and fits_once_settled(slots, breaker, node)
  claim reserved_power(with_load(slots, node, :starting), at) <= breaker
}
