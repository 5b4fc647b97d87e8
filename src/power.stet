// The rack's power: what each node is predicted to draw, and whether another may start.
//
// An instant is the time since the burn-in began.

pub type Watts = u32

// Each number is all that the node draws in that state. `ramp` is how long its surge lasts.
pub data Profile { idle: Watts, surge: Watts, stress: Watts, ramp: Duration }
  where idle <= surge and idle <= stress,
    "surge and stress include idle, so they can't be below it",
    ramp >= 0s, "ramp can't be negative"

pub fn Profile.peak(self) -> Watts { max(@surge, @stress) }

// What a node is doing, as far as power goes.
pub type Load =
  | idle
  | starting  // A child is on its way, so its surge has no end yet.
  | running(surge_ends: Duration)
  | kept  // Its child has failed, and its power is kept for the next one.

pub data Slot { profile: Profile, load: Load }

// The claims measure power by these spec functions, which no code uses. Keep them apart from the
// methods that they check, or one slip would change both.
spec fn has_child(slot: Slot) -> Bool { slot.load is :starting | :running(_) }

spec fn is_surging(slot: Slot, at: Duration) -> Bool {
  slot.load is :starting or (slot.load is :running(surge_ends) and at < surge_ends)
}

spec fn draw_of(slot: Slot, at: Duration) -> Int {
  if is_surging(slot, at) { return slot.profile.surge }
  if has_child(slot) { slot.profile.stress } else { slot.profile.idle }
}

// A surge may give way to stress at any time, so a node that's surging needs room for either.
pub spec fn share_of(slot: Slot, at: Duration) -> Int {
  if slot.load is :idle { slot.profile.idle } else { max(draw_of(slot, at), slot.profile.stress) }
}

pub fn Slot.predicted(self, at: Duration) -> Int {
  claim result == draw_of(self, at)

  match @load {
    :idle | :kept => @profile.idle
    :starting => @profile.surge
    :running(surge_ends) => if at < surge_ends { @profile.surge } else { @profile.stress }
  }
}

// The power that no other node may count on. It never rises as time passes, which is why `admits`
// only has to look at one instant.
pub fn Slot.reserved(self, at: Duration) -> Int {
  claim result == share_of(self, at) and result >= draw_of(self, at)

  match @load {
    :idle => @profile.idle
    :starting => @profile.peak()
    :running(surge_ends) => if at < surge_ends { @profile.peak() } else { @profile.stress }
    :kept => @profile.stress
  }
}

pub fn Slot.surge_end(self) -> Duration? {
  if @load is :running(end) { end } else { none }
}

// What's still reserved once the surge is over.
pub fn Slot.settled(self) -> Int {
  if @load is :idle { @profile.idle } else { @profile.stress }
}

pub spec fn predicted_draw(schedule: [Slot], at: Duration) -> Int {
  schedule.sum(slot => draw_of(slot, at))
}

pub spec fn reserved_power(schedule: [Slot], at: Duration) -> Int {
  schedule.sum(slot => share_of(slot, at))
}

pub spec fn with_load(schedule: [Slot], node: Size, load: Load) -> [Slot] {
  require node < schedule.size

  schedule.with_item_at(node, Slot { ..schedule[node], load })
}

// The admission function: may `node` start a child at `start`?
pub fn admits(schedule: [Slot], breaker: Watts, node: Size, start: Duration) -> Bool {
  require node < schedule.size

  // An admitted start never trips the breaker, however long its surge turns out to last.
  claim every surge_ends: Duration, at: Duration {
    if result and at >= start {
      predicted_draw(with_load(schedule, node, :running(surge_ends)), at) <= breaker
    }
  }

  // A start is only refused if the node's peak doesn't fit beside what the others have reserved.
  claim result == (reserved_power(with_load(schedule, node, :starting), start) <= breaker)

  others = schedule.sum(slot => slot.reserved(start)) - schedule[node].reserved(start)
  others + schedule[node].profile.peak() <= breaker
}
