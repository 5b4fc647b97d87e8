const server = Profile { idle: 100, surge: 500, stress: 300, ramp: 10s }

fn schedule_of(profiles: [Profile], breaker: Watts) -> Schedule {
  Schedule.new(profiles, breaker) else panic("the idle rack fits")
}

// Starts a node that has to fit, and lets its surge pass.
fn Schedule.bring_up(edit self, node: Size) -> Reservation {
  reservation = @reserve(node) else panic("the node fits")
  @time_surge(reservation)
  @advance(@now + @slots[node].profile.ramp)
  reservation
}

test "a rack that trips the breaker while idle has no schedule" {
  expect Schedule.new([server, server], 199) is none
  expect Schedule.new([server, server], 200) is not none
}

test "a reservation lasts through a restart, until it's released" {
  var schedule = schedule_of([server, server], 700)
  reservation = schedule.bring_up(0)
  expect schedule.predicted() == 400 and schedule.reserved() == 400

  schedule.keep(reservation)
  expect schedule.predicted() == 200 and schedule.reserved() == 400
  expect schedule.next_in_line([1]) is none

  expect schedule.restart(reservation)
  expect schedule.predicted() == 600

  schedule.release(take reservation)
  expect schedule.reserved() == 200 and schedule.next_in_line([1]) == 1
}

test "the biggest surge goes first, and ties go by position" {
  spiky = Profile { ..server, surge: 900 }
  schedule = schedule_of([server, spiky, spiky], 5000)
  expect schedule.next_in_line([0, 1, 2]) == 1
  expect schedule.next_in_line([]) is none
}

test "a node is skipped if it has to wait for another to finish" {
  spiky = Profile { ..server, surge: 700 }
  var schedule = schedule_of([spiky, spiky, server], 900)
  reservation = schedule.bring_up(0)
  expect schedule.next_in_line([1, 2]) == 2
  schedule.release(take reservation)
}

type Extra = u8 where it <= 9

// The least breaker that lets all the nodes be started in this order, with none finishing.
fn breaker_for(profiles: [Profile], order: [Int]) -> Int {
  var draw = profiles.sum(profile => Int(profile.idle)), highest = 0
  for node in order {
    Profile { idle, surge, stress, ramp: _ } = profiles[node]
    highest = max(highest, draw - idle + max(surge, stress))
    draw += stress - idle
  }

  highest
}

test "if any order gets every node running at once, this one does" (extras: [(Extra, Extra); 3]) {
  profiles = extras.map(((surge, stress)) => {
    Profile { idle: 5, surge: 5 + surge, stress: 5 + stress, ramp: 1s }
  })

  order = each([0, 1, 2], [0, 2, 1], [1, 0, 2], [1, 2, 0], [2, 0, 1], [2, 1, 0])
  var schedule = schedule_of(profiles, u32(breaker_for(profiles, order)))
  var waiting: List<Size> = [0, 1, 2], held = List<Reservation>()
  while schedule.next_in_line(waiting) is some(node) {
    held.push(schedule.bring_up(node))
    waiting.retain(other => other != node)
  }

  expect waiting.is_empty()
  for reservation in take held { schedule.release(take reservation) }
}
