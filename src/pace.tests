fn exact(time: Duration) -> Timing { Timing { least: time, most: time } }
fn exactly(times: [Duration]) -> Timings { times.map(time => exact(time)) }

fn is_nearly_done_at(step: Size, elapsed: Duration) -> Bool {
  var pace = Pace.new(75)
  pace.record(0, exactly([1s, 1s, 6s]))
  pace.is_nearly_done(0, step, elapsed)
}

test is_nearly_done_at {
  0, 0s      => false
  0, 7s      => false  // Time alone isn't progress, as the slow step is still to come.
  2, 3999ms  => false
  2, 4s      => true
  2, 14s     => true
  2, 14001ms => false
}

test "a preview goes by its own timings, or else by the last chain's, or else isn't nearly done" {
  var pace = Pace.new(75)
  expect not pace.is_nearly_done(0, 0, 1s)
  pace.record(0, exactly([10s]))
  pace.record(1, exactly([1s]))
  expect not pace.is_nearly_done(0, 0, 1s)
  expect pace.is_nearly_done(2, 0, 1s)
}

test "a reused step counts as having taken the time of its real run" {
  var pace = Pace.new(75)
  pace.record(0, exactly([1s, 1s]))
  expect not pace.is_nearly_done(0, 1, 0s)
  expect pace.is_nearly_done(0, 1, 0s, Map.of_pairs([(0, exact(3s))]))
  expect pace.is_nearly_done(0, 1, 500ms)
  expect not pace.is_nearly_done(0, 1, 500ms, Map.of_pairs([(0, exact(100ms))]))
}

test "a step whose time can't be told goes by whichever makes the chain look least done" {
  var pace = Pace.new(75)
  unsure = Timing { least: 1s, most: 10s }
  pace.record(0, [unsure, exact(3s)])
  expect not pace.is_nearly_done(0, 1, 1999ms) and pace.is_nearly_done(0, 1, 2s)
  expect pace.is_nearly_done(0, 1, 7s) and not pace.is_nearly_done(0, 1, 7001ms)

  pace.record(0, [exact(30s), unsure])
  expect not pace.is_nearly_done(0, 0, 29s) and pace.is_nearly_done(0, 0, 30s)

  pace.record(0, [unsure, exact(500ms)])
  expect not pace.is_nearly_done(0, 0, each(1s, 2s, 10s))
}
