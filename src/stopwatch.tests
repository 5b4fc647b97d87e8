test "whatever a round takes beyond 100 ms is a holdup, and it's only counted once" {
  var stopwatch = Stopwatch.new()
  stopwatch.now = 100ms
  expect stopwatch.end_round() is none
  stopwatch.now = 4200ms
  expect stopwatch.end_round() == 4s and stopwatch.end_round() is none
}
