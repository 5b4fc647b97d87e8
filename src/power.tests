const server = Profile { idle: 100, surge: 500, stress: 300, ramp: 10s }

fn slots(loads: [Load]) -> List<Slot> { loads.map(load => Slot { profile: server, load }) }

test "a surge may reach the limit, but not pass it" {
  expect admits(slots([:idle, :idle]), 600, 0, 0s)
  expect not admits(slots([:idle, :idle]), 599, 0, 0s)
}

test "a start waits for another node's surge to end" {
  schedule = slots([:running(10s), :idle])
  expect not admits(schedule, 800, 1, 10s - 1us)
  expect admits(schedule, 800, 1, 10s)
}

test "a child that hasn't been heard from may surge at any time" {
  expect not admits(slots([:starting, :idle]), 999, 1, 1000h)
}

test "power that's kept for a restart is there for that node alone" {
  schedule = slots([:kept, :idle])
  expect admits(schedule, 600, 0, 0s)
  expect not admits(schedule, 799, 1, 0s)
}

test "a gentle ramp isn't admitted if the stress after it wouldn't fit" {
  gentle = Profile { idle: 100, surge: 200, stress: 400, ramp: 10s }
  schedule = [Slot { profile: gentle, load: :running(10s) }, Slot { profile: gentle, load: :idle }]
  expect not admits(schedule, 799, 1, 0s)
  expect admits(schedule, 800, 1, 0s)
}
