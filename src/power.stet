// The rack's power: what each node is predicted to draw, and whether another may start.
//
// An instant is the time since the burn-in began.

pub type Watts = u32

// Each number is all that the node draws in that state. `ramp` is how long its surge lasts.
pub data Profile { idle: Watts, surge: Watts, stress: Watts, ramp: Duration }
  where idle <= surge and idle <= stress,
    "surge and stress include idle, so they can't be below it",
    ramp >= 0s, "ramp can't be negative"

pub fn Profile.peak(self) -> Watts { max(@surge, @stress) }

// What a node is doing, as far as power goes.
pub type Load =
  | idle
  | starting  // A child is on its way, so its surge has no end yet.
  | running(surge_ends: Duration)
  | kept  // Its child has failed, and its power is kept for the next one.

pub data Slot { profile: Profile, load: Load }

pub fn Slot.predicted(self, at: Duration) -> Int {
  match @load {
    :idle | :kept => @profile.idle
    :starting => @profile.surge
    :running(surge_ends) => if at < surge_ends { @profile.surge } else { @profile.stress }
  }
}

// The power that no other node may count on. It never rises as time passes, which is why `admits`
// only has to look at one instant.
pub fn Slot.reserved(self, at: Duration) -> Int {
  claim result >= @predicted(at)

  match @load {
    :idle => @profile.idle
    :starting => @profile.peak()
    :running(surge_ends) => if at < surge_ends { @profile.peak() } else { @profile.stress }
    :kept => @profile.stress
  }
}

pub fn Slot.surge_end(self) -> Duration? {
  if @load is :running(end) { end } else { none }
}

// What's still reserved once the surge is over.
pub fn Slot.settled(self) -> Int {
  if @load is :idle { @profile.idle } else { @profile.stress }
}

pub spec fn predicted_draw(schedule: [Slot], at: Duration) -> Int {
  schedule.sum(slot => slot.predicted(at))
}

pub spec fn reserved_power(schedule: [Slot], at: Duration) -> Int {
  schedule.sum(slot => slot.reserved(at))
}

pub spec fn with_load(schedule: [Slot], node: Size, load: Load) -> [Slot] {
  require node < schedule.size

  schedule.with_item_at(node, Slot { ..schedule[node], load })
}

// The admission function: may `node` start a child at `start`?
pub fn admits(schedule: [Slot], breaker: Watts, node: Size, start: Duration) -> Bool {
  require node < schedule.size

  // An admitted start never trips the breaker, however long its surge turns out to last.
  claim every surge_ends: Duration, at: Duration {
    if result and at >= start {
      predicted_draw(with_load(schedule, node, :running(surge_ends)), at) <= breaker
    }
  }

  // A start is only refused if the node's peak doesn't fit beside what the others have reserved.
  claim result == (reserved_power(with_load(schedule, node, :starting), start) <= breaker)

  others = schedule.sum(slot => slot.reserved(start)) - schedule[node].reserved(start)
  others + schedule[node].profile.peak() <= breaker
}
