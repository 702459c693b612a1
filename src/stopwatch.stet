// Measures a step's own time, without any for which keepup held it up. keepup only reads the pipes
// while it waits for the steps. When it's busy or suspended, a step may fill one and have to wait,
// or may end unnoticed.

// How long a step took by itself. The two are far apart if keepup was away as it printed or ended.
pub data Timing { least: Duration, most: Duration }

// One of keepup's waits for the steps, which was to take no longer than `pause`.
pub data Watch { began: MonotonicTime, ended: MonotonicTime, pause: Duration }

// Says that keepup must have been suspended, since a timer isn't that late.
fn Watch.has_overrun(self) -> Bool { @ended - @began > @pause + 10ms }

pub type Stopwatch {
  // The step has surely had this long to itself.
  pub readonly own: Duration = 0s,
  began: MonotonicTime,
  counted_until: MonotonicTime,
}

// The step started at some time from `began` to `now`.
pub fn Stopwatch.new(began: MonotonicTime, now: MonotonicTime) -> Stopwatch {
  Stopwatch { began, counted_until: now }
}

pub fn Stopwatch.timing(self) -> Timing { Timing { least: @own, most: @counted_until - @began } }

// Says that keepup has hardly been away since the last count.
pub fn Stopwatch.was_attended(self, watch: Watch) -> Bool {
  watch.began - @counted_until <= 1ms and not watch.has_overrun()
}

// `is_free` says that the step was still running after the wait, and had room in its pipes. It then
// had the time between the waits too, so constant work can't keep a hung step from its limit.
// `sharers` is how many steps took turns at keepup in the wait, if this was one of them.
pub fn Stopwatch.count(edit self, watch: Watch, is_free: Bool, sharers: Int) {
  if is_free { @own += watch.began - @counted_until }
  if not watch.has_overrun() {
    @own += (watch.ended - watch.began) / sharers
  } else if is_free {
    @own += watch.pause  // The step may have been suspended too.
  }

  @counted_until = watch.ended
}
