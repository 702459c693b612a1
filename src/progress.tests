const max_stale = 5s

fn running_at_revision_1(now: MonotonicTime) -> Progress {
  var progress = Progress.new()
  progress.outdate(1, now)
  progress.start(1)
  progress
}

test "a chain that isn't outdated is left alone, and brings its preview up to date" {
  now = Clock.monotonic()
  var progress = running_at_revision_1(now)
  expect not progress.cancel_if_wasteful(false, max_stale, now)
  expect progress.finish() == 1 and progress.is_up_to_date()
}

test "an outdated chain is canceled once, shows nothing, and waits to start again" {
  now = Clock.monotonic()
  var progress = running_at_revision_1(now)
  progress.outdate(2, now + 1s)
  expect progress.cancel_if_wasteful(false, max_stale, now + 4999ms)
  expect not progress.cancel_if_wasteful(false, max_stale, now + 4999ms)
  expect progress.finish() == none and progress.is_waiting()
}

test "a chain that's nearly done or overdue finishes, and is stale from the edit that it lacks" {
  now = Clock.monotonic()
  var progress = running_at_revision_1(now)
  progress.outdate(2, now + 1s)
  progress.outdate(3, now + 2s)
  expect not progress.cancel_if_wasteful(true, max_stale, now + 2s)
  expect not progress.cancel_if_wasteful(false, max_stale, now + 5s)
  expect progress.finish() == 1 and progress.is_waiting() and progress.stale_since == now + 1s
}
