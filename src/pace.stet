// Judges whether a chain is nearly done, from how long its steps took before.
import ./stopwatch { Timing }

pub type Percent = Int where 0 <= it <= 100

// How long each step of a chain took.
pub type Timings = List<Timing>

pub type Pace {
  nearly_done: Percent,
  by_preview: Map<Size, Timings> = Map(),
  // This stands in for a preview that has never been built.
  latest: Timings? = none,
}

pub fn Pace.new(nearly_done: Percent) -> Pace { Pace { nearly_done } }

// Only pass the timings of a chain that succeeded, since one that failed stopped early.
pub fn Pace.record(edit self, preview: Size, timings: Timings) {
  @by_preview[preview] = timings
  @latest = timings
}

// `step` is the position of the step that's running, and `elapsed` is how long it has had to
// itself. `reused` has the real runs' times of the steps that this chain has reused, by position.
pub fn Pace.is_nearly_done(
  self,
  preview: Size,
  step: Size,
  elapsed: Duration,
  reused: Map<Size, Timing> = Map(),
) -> Bool {
  var usual = copy (@by_preview.get(preview) else @latest else return false)
  for position, time in reused { usual[position] = time }

  // A step that's late by more than a whole chain's time may be stuck, however far along it is.
  if elapsed - usual[step].least > total(usual).least { return false }
  is_far_along(total(usual[..step]), usual[step], total(usual[step + 1..]), elapsed, @nearly_done)
}

// It's given the times of the steps before the running one, of that one and of those after it.
fn is_far_along(
  before: Timing,
  running: Timing,
  after: Timing,
  elapsed: Duration,
  percent: Percent,
) -> Bool {
  // Whatever their times really were, the chain is that far along.
  claim if result and elapsed >= 0s {
    every real: (Duration, Duration, Duration) {
      (earlier, own, later) = real
      if is_within(earlier, before) and is_within(own, running) and is_within(later, after) {
        (earlier + min(elapsed, own)) * 100 >= (earlier + own + later) * percent
      }
    }
  }

  [running.least, running.most].all(time => {
    (before.least + min(elapsed, time)) * 100 >= (before.least + time + after.most) * percent
  })
}

spec fn is_within(time: Duration, timing: Timing) -> Bool {
  0s <= timing.least <= time <= timing.most
}

fn total(timings: [Timing]) -> Timing {
  var sum = Timing { least: 0s, most: 0s }
  for timing in timings {
    sum.least += timing.least
    sum.most += timing.most
  }

  sum
}
