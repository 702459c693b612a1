// The rule for a step's own time, which leaves out any for which keepup held it up.
//
// keepup only reads the pipes while it waits for the steps. When it's busy or suspended, a step may
// fill one and have to wait, or may end unnoticed. A step is *free* if it did neither. After each
// wait, a step is charged for:
//
// - the time since the last wait, if it's free, so constant work can't keep a hung step from its
//   limit
// - the wait itself, or an equal share of it if it took turns at keepup with other steps. But if
//   keepup was suspended in the wait, only a free step is charged, and only the time that was
//   planned

// A pipe that had less than this in it wasn't full. It holds 64 KiB, but only half of that if the
// writes are of an awkward size, and an eighth of either once the user has a great many pipes.
const min_pipeful = 4 << 10

// A timer is never later than this, so after a longer overrun keepup must have been suspended.
const max_timer_delay = 10ms

// If keepup is away from the pipes for no longer than this, it hasn't held any step up.
const max_harmless_absence = 1ms

// How long a step took by itself. The two are far apart if keepup was away as it printed or ended.
pub data Timing { least: Duration, most: Duration }

// One of keepup's waits for the steps, and what it read. A step is known by its chain's position.
pub type Wait {
  began: MonotonicTime,
  ended: MonotonicTime,
  // It was meant to take no longer than this.
  planned: Duration,
  // How many bytes came from each step, on both of its pipes.
  received: Map<Size, Int> = Map(),
  // The steps that may have filled their outputs' pipes. Those that flood standard error aren't
  // among them, since only the time limit ever stops those.
  taking_turns: Set<Size> = Set(),
}

pub fn Wait.new(began: MonotonicTime, ended: MonotonicTime, planned: Duration) -> Wait {
  Wait { began, ended, planned }
}

pub fn Wait.note_output(edit self, at: Size, size: Size) {
  @received.get_or_insert(at, 0) += size
  if size >= min_pipeful { @taking_turns.add(at) }
}

pub fn Wait.note_errors(edit self, at: Size, size: Size) { @received.get_or_insert(at, 0) += size }

fn Wait.has_overrun(self) -> Bool { @ended - @began > @planned + max_timer_delay }

fn Wait.may_have_found_full_pipe(self, at: Size) -> Bool {
  (@received.get(at) else 0) >= min_pipeful
}

fn Wait.share_of(self, at: Size) -> Duration {
  (@ended - @began) / if @taking_turns.has(at) { @taking_turns.size } else { 1 }
}

pub type Stopwatch {
  // The step has surely had this long to itself.
  pub readonly own: Duration = 0s,
  pub readonly limit: Duration,
  began: MonotonicTime,
  counted_until: MonotonicTime,
}

// The step started at some time from `began` to `now`.
pub fn Stopwatch.new(limit: Duration, began: MonotonicTime, now: MonotonicTime) -> Stopwatch {
  Stopwatch { limit, began, counted_until: now }
}

// `is_running` says that keepup hasn't heard of the step's end. `has_news` asks the system whether
// it has ended or written all the same, since one wait doesn't hear from every step if many have.
pub fn Stopwatch.count(edit self, wait: Wait, at: Size, is_running: Bool, has_news: fn() -> Bool) {
  absence = wait.began - @counted_until
  was_attended = absence <= max_harmless_absence and not wait.has_overrun()
  is_free =
    is_running and not wait.may_have_found_full_pipe(at) and (was_attended or not has_news())

  if is_free { @own += absence }
  if not wait.has_overrun() {
    @own += wait.share_of(at)
  } else if is_free {
    @own += wait.planned  // The step may have been suspended too.
  }

  @counted_until = wait.ended
}

pub fn Stopwatch.timing(self) -> Timing { Timing { least: @own, most: @counted_until - @began } }

// No wait may take longer than this, or the step would time out late.
pub fn Stopwatch.time_left(self) -> Duration { @limit - @own }

pub fn Stopwatch.is_up(self) -> Bool { @own >= @limit }

// Says that the step would have timed out by now, if keepup hadn't held it up. One that hangs and
// keeps filling its pipe is never free, so it only reaches its limit if keepup goes on waiting.
pub fn Stopwatch.may_be_hung(self) -> Bool { @timing().most > @limit }
