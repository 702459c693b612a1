// Counts one wait, which began 50 ms after step 0 did and was meant to take 100 ms at most. In it
// that step printed and wrote errors, and two others filled their outputs' pipes.
fn charge(
  waited: Duration,
  printed: Size,
  errors: Size,
  is_running: Bool,
  has_news: Bool,
) -> Duration {
  start = Clock.monotonic()
  var wait = Wait.new(start + 50ms, start + 50ms + waited, planned: 100ms)
  wait.note_output(0, printed)
  wait.note_errors(0, errors)
  for other in [1, 2] { wait.note_output(other, 4096) }

  var timer = Stopwatch.new(1s, start, start)
  timer.count(wait, 0, is_running, () => has_news)
  expect timer.timing() == Timing { least: timer.own, most: 50ms + waited }
  timer.own
}

test charge {
  // A step that's free had the time between the waits too.
  30ms, 4095, 0, true, false    => 80ms
  30ms, 0, 0, false, false      => 30ms
  30ms, 0, 0, true, true        => 30ms
  // A full pipe may have held it up, but only a full output earns a share.
  30ms, 4096, 0, true, false    => 10ms
  30ms, 0, 4096, true, false    => 30ms
  30ms, 2048, 2048, true, false => 30ms
  // A wait that's more than 10 ms late was a suspension.
  110ms, 0, 0, true, false      => 160ms
  111ms, 0, 0, true, false      => 150ms
  111ms, 4096, 0, true, false   => 0s
  111ms, 0, 0, false, false     => 0s
}

test "a step's news only counts if keepup has been away for more than a millisecond" {
  (absence, own) = each((1ms, 31ms), (1001us, 30ms))
  start = Clock.monotonic()
  var timer = Stopwatch.new(1s, start, start)
  timer.count(
    Wait.new(start + absence, start + absence + 30ms, planned: 100ms),
    0,
    true,
    () => true,
  )
  expect timer.own == own
}
