const max_stale = 5s
const everything: List<Size> = [0, 1, 2, 3, 4, 5]

// Makes three screens of two previews each, which all need building.
fn all_waiting(jobs: Count, now: MonotonicTime) -> Schedule {
  var schedule = Schedule.new(3, 2, Limits { jobs, max_stale })
  schedule.revise(1, everything, now)
  schedule
}

fn Schedule.build_next(edit self, now: MonotonicTime) -> Size? {
  at = try @start_next(now)
  _ = @finish(at, now)
  at
}

test "the selected screen goes first, even if the others are overdue" {
  now = Clock.monotonic()
  var schedule = all_waiting(1, now), order = List<Size>()
  schedule.select(2)
  later = now + each(0s, 1h)
  while schedule.build_next(later) is some(at) { order.push(at) }
  expect order == [4, 5, 0, 1, 2, 3] and schedule.is_settled()
}

test "the preview that has been stale for longest goes next" {
  now = Clock.monotonic()
  var schedule = Schedule.new(3, 2, Limits { jobs: 1, max_stale })
  schedule.revise(1, [3], now)
  schedule.revise(2, [0, 3], now + 1s)
  expect schedule.build_next(now + 2s) == 3
}

test "constant editing of the selected screen leaves turns for overdue previews" {
  var now = Clock.monotonic()
  var schedule = all_waiting(1, now), order = List<Size>()
  schedule.select(2)
  for _ in 0..13 {
    order.push(schedule.build_next(now) else panic("a preview is waiting"))
    now += 1s
    schedule.revise(schedule.latest + 1, [4, 5], now)
  }

  expect order.map(at => at / 2) == [2, 2, 2, 2, 2, 2, 2, 0, 2, 2, 0, 2, 2]
}

// Builds previews that each take longer than the stale limit, with this edit during each of them.
fn Schedule.build_slowly(
  edit self,
  count: Int,
  affected: [Size],
  edit now: MonotonicTime,
) -> List<Size> {
  var order = List<Size>()
  for _ in 0..count {
    at = @start_next(now) else panic("a preview is waiting")
    @revise(@latest + 1, affected, now + 1s)
    now += max_stale + 2s
    _ = @finish(at, now)
    order.push(at)
  }

  order
}

test "a turn that was owed to a screen isn't kept for another once that one is selected" {
  var now = Clock.monotonic()
  var schedule = Schedule.new(3, 2, Limits { jobs: 1, max_stale })
  schedule.select(0)
  schedule.revise(1, [0, 2], now)
  expect schedule.build_slowly(3, [0], edit now) == [0, 0, 0]

  // Preview 2 is owed the next turn. It gets one by being selected, and preview 0 is still behind.
  schedule.select(1)
  expect schedule.build_next(now) == 2
  schedule.select(0)
  expect schedule.build_next(now) == 0 and schedule.is_settled()

  // An hour later, another screen has to wait for a screenful of chains, as preview 2 did.
  now += 1h
  schedule.revise(schedule.latest + 1, [0, 4], now)
  expect schedule.build_slowly(4, [0], edit now) == [0, 0, 0, 4]
}

test "the selected screen's previews earn other screens no turn by overtaking each other" {
  var now = Clock.monotonic()
  var schedule = Schedule.new(3, 2, Limits { jobs: 2, max_stale })
  schedule.select(0)
  for _ in 0..3 {
    schedule.revise(schedule.latest + 1, [0], now)
    expect schedule.start_next(now) == 0
    schedule.revise(schedule.latest + 1, [0], now + 1s)
    schedule.revise(schedule.latest + 1, [1], now + 2s)
    expect schedule.start_next(now + 2s) == 1

    // Both end in one round, so preview 0 is waiting and overdue as preview 1 ends.
    now += 1m
    expect schedule.finish(0, now) is not none and schedule.finish(1, now) is not none
    expect schedule.build_next(now) == 0
  }

  schedule.revise(schedule.latest + 1, [0, 4], now)
  expect schedule.build_slowly(4, [0], edit now) == [0, 0, 0, 4]
}

type Screen = Int where 0 <= it <= 2
type Jobs = Int where 1 <= it <= 4
type Beat = edit_screen(Screen) | edit_all | select_and_edit(Screen)
type Rhythm = List<Beat> where 1 <= it.size <= 6

// Plays a second: an edit may arrive, and each chain takes three seconds and is never nearly done.
fn Schedule.play(edit self, beat: Beat?, edit ends: Map<Size, MonotonicTime>, now: MonotonicTime) {
  for at in ends.keys() {
    if ends[at] > now { continue }
    ends.swap_remove(at)
    _ = @finish(at, now)
  }

  if beat is some(:select_and_edit(screen)) { @select(screen) }
  match beat {
    some(:edit_screen(screen)) | some(:select_and_edit(screen)) =>
      @revise(@latest + 1, [screen * 2, screen * 2 + 1], now)
    some(:edit_all) => @revise(@latest + 1, everything, now)
    none => {}
  }

  for at in ends.keys() {
    if @cancel_if_wasteful(at, false, now) { ends[at] = now }
  }

  while @start_next(now) is some(at) { ends[at] = now + 3s }
}

fn expect_to_keep_up(rhythm: Rhythm, jobs: Jobs) {
  var now = Clock.monotonic()
  var schedule = all_waiting(jobs, now), ends = Map<Size, MonotonicTime>()
  for second in 0..300 {
    now += 1s
    schedule.play(rhythm[second % rhythm.size], edit ends, now)
    expect ends.size <= jobs
    expect not schedule.previews.any(preview => preview.is_overdue(100s, now))
  }

  // That's time for the chain that's running to end, and then for one more for each preview.
  for _ in 0..=3 * 7 {
    now += 1s
    schedule.play(none, edit ends, now)
  }

  expect schedule.is_settled() and ends.is_empty()
}

test "no rhythm of edits leaves a preview stale for good, and all catch up afterward" (
  rhythm: Rhythm,
  jobs: Jobs,
) {
  expect_to_keep_up(rhythm, jobs)
}

test "switching between two screens in step with their chains starves no screen" {
  between: Beat = each(Beat.edit_all, Beat.edit_screen(0))
  expect_to_keep_up([:select_and_edit(0), between, :select_and_edit(1)], 1)
}

// The selected screen's first preview is built and edited again, once a second.
fn busy_selection(from: MonotonicTime) -> List<(Event, MonotonicTime)> {
  round: List<Event> = [:select(0), :start_next, :finish(0), :revise([0])]
  List.filled_by(40, at => (round[at % 4], from + 1s * (at / 4)))
}

test "an overdue preview waits for a screenful of results that overtake it" {
  now = Clock.monotonic()
  var schedule = Schedule.new(3, 2, Limits { jobs: 1, max_stale })
  schedule.revise(1, [4], now)
  schedule.revise(2, [0], now + 1s)
  expect schedule.results_ahead_of(4, now, busy_selection(now + max_stale)) == 2
  expect schedule.previews[4].is_running()
}

test "the selected screen gives up one turn after a screenful of results" {
  now = Clock.monotonic()
  var schedule = Schedule.new(3, 2, Limits { jobs: 1, max_stale })
  schedule.revise(1, [4], now)
  schedule.revise(2, [0], now + 1s)
  expect schedule.turns_given_up(busy_selection(now + max_stale)[..10]) == (1, 2)
}

test "after the last edit, a canceled preview is started just once more" {
  now = Clock.monotonic()
  var schedule = Schedule.new(3, 2, Limits { jobs: 1, max_stale })
  schedule.revise(1, [0], now)
  expect schedule.start_next(now) == 0
  schedule.revise(2, [0], now)
  round: List<Event> = [:cancel_if_wasteful(0, false), :finish(0), :start_next]
  expect schedule.starts_after_last_edit((round + round).map(event => (event, now))) == 1
  expect schedule.is_settled()
}
