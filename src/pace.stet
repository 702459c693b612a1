// Judges whether a chain is nearly done, from how long its steps took before.

pub type Percent = Int where 0 <= it <= 100

// How long each step of a chain took.
pub type Timings = List<Duration>

pub type Pace {
  nearly_done: Percent,
  by_preview: Map<Size, Timings> = Map(),
  // This stands in for a preview that has never been built.
  latest: Timings? = none,
}

pub fn Pace.new(nearly_done: Percent) -> Pace { Pace { nearly_done } }

// Only pass the timings of a chain that succeeded, since one that failed stopped early.
pub fn Pace.record(edit self, preview: Size, timings: Timings) {
  @by_preview[preview] = timings
  @latest = timings
}

// `step` is the position of the step that's running, and `elapsed` is how long it has run.
// `reused` has the real runs' times of the steps that this chain has reused, by position.
pub fn Pace.is_nearly_done(
  self,
  preview: Size,
  step: Size,
  elapsed: Duration,
  reused: Map<Size, Duration> = Map(),
) -> Bool {
  var usual = copy (@by_preview.get(preview) else @latest else return false)
  for position, time in reused { usual[position] = time }
  whole = total(usual)

  // A step that's late by more than a whole chain's time may be stuck, however far along it is.
  if elapsed - usual[step] > whole { return false }
  done = total(usual[..step]) + min(elapsed, usual[step])
  done * 100 >= whole * @nearly_done
}

fn total(timings: [Duration]) -> Duration {
  var sum = 0s
  for timing in timings { sum += timing }
  sum
}
