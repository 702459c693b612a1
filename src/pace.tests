fn is_nearly_done_at(step: Size, elapsed: Duration) -> Bool {
  var pace = Pace.new(75)
  pace.record(0, [1s, 1s, 6s])
  pace.is_nearly_done(0, step, elapsed)
}

test is_nearly_done_at {
  0, 0s      => false
  0, 7s      => false  // Time alone isn't progress, as the slow step is still to come.
  2, 3999ms  => false
  2, 4s      => true
  2, 14s     => true
  2, 14001ms => false
}

test "a preview goes by its own timings, or else by the last chain's, or else isn't nearly done" {
  var pace = Pace.new(75)
  expect not pace.is_nearly_done(0, 0, 1s)
  pace.record(0, [10s])
  pace.record(1, [1s])
  expect not pace.is_nearly_done(0, 0, 1s)
  expect pace.is_nearly_done(2, 0, 1s)
}

test "a reused step counts as having taken the time of its real run" {
  var pace = Pace.new(75)
  pace.record(0, [1s, 1s])
  expect not pace.is_nearly_done(0, 1, 0s)
  expect pace.is_nearly_done(0, 1, 0s, Map.of_pairs([(0, 3s)]))
  expect pace.is_nearly_done(0, 1, 500ms)
  expect not pace.is_nearly_done(0, 1, 500ms, Map.of_pairs([(0, 100ms)]))
}
