// How far one preview is behind the design, and whether the chain that's building it may go on.
import ./design { Revision }

pub data Run {
  revision: Revision,
  // When the first edit that this run lacks arrived.
  outdated_at: MonotonicTime? = none,
  // A canceled run keeps its place until its processes have gone.
  is_canceled: Bool = false,
}

pub type Progress {
  // The last revision that affected the preview.
  pub readonly wanted: Revision = 0,
  // The revision of the last result or error.
  pub readonly shown: Revision = 0,
  // When the first edit that isn't shown yet arrived.
  pub readonly stale_since: MonotonicTime? = none,
  pub readonly run: Run? = none,
}
  claim (@stale_since is none) == (@shown >= @wanted)
  claim if @run is some(run) { @shown < @wanted and @shown < run.revision }
  claim if @run is some(run) { (run.outdated_at is none) == (run.revision >= @wanted) }
  claim if @run is some(run) and run.is_canceled { run.revision < @wanted }
  // A preview never goes back to an older revision.
  claim every method { @shown >= old @shown }
  // Only a newer result resets the stale clock. Edits and cancels don't, so however fast they come,
  // the clock reaches the limit after which nothing is canceled.
  claim every method {
    if @shown == old @shown and (old @stale_since) is not none { @stale_since == old @stale_since }
  }

pub fn Progress.new() -> Progress { Progress {} }

pub fn Progress.is_up_to_date(self) -> Bool { @shown >= @wanted }

// The schedule's claims are worded with these three, so each has a claim of its own.
pub fn Progress.is_running(self) -> Bool {
  claim result == (@run is not none)

  @run is not none
}

pub fn Progress.is_waiting(self) -> Bool {
  claim result == (@shown < @wanted and @run is none)

  not @is_up_to_date() and not @is_running()
}

pub fn Progress.is_overdue(self, max_stale: Duration, now: MonotonicTime) -> Bool {
  claim if @stale_since is some(since) { result != (now - since < max_stale) } else { not result }

  @stale_since is some(since) and now - since >= max_stale
}

// The highest revision that this preview has heard of.
pub fn Progress.newest(self) -> Revision { max(max(@wanted, @shown), @run?.revision else 0) }

// Notes that an edit has affected the preview.
pub fn Progress.outdate(edit self, revision: Revision, now: MonotonicTime) {
  proved require revision > @newest()
  claim @wanted == revision and @shown == old @shown and not @is_up_to_date()
  claim @stale_since == ((old @stale_since) else now)
  claim @run == (old @run).map(run => Run { ..run, outdated_at: run.outdated_at else now })

  @wanted = revision
  if @stale_since is none { @stale_since = now }
  if edit @run is some(run) and run.outdated_at is none { run.outdated_at = now }
}

pub fn Progress.start(edit self, latest: Revision) {
  proved require @is_waiting() and latest >= @wanted
  claim @run == Run { revision: latest }

  @run = Run { revision: latest }
}

// Returns true if the caller has to stop the chain now.
pub fn Progress.cancel_if_wasteful(
  edit self,
  is_nearly_done: Bool,
  max_stale: Duration,
  now: MonotonicTime,
) -> Bool {
  claim result
    == ((old @run) is some(run)
      and not run.is_canceled
      and run.revision < @wanted
      and not is_nearly_done
      and @stale_since is some(since)
      and now - since < max_stale)
  claim if result { @run?.is_canceled == true } else { self == old self }

  if is_nearly_done or @is_overdue(max_stale, now) { return false }
  edit run = @run else return false
  if run.is_canceled or run.outdated_at is none { return false }
  run.is_canceled = true
  true
}

// Notes that the chain has ended. Returns the revision to show its result or its error as, or none
// if it was canceled.
pub fn Progress.finish(edit self) -> Revision? {
  require @is_running()
  claim not @is_running() and @wanted == old @wanted
  claim (old @run) is some(run)
    and result == if run.is_canceled { none } else { some(run.revision) }
  claim if result is some(revision) { @shown == revision > old @shown } else { @is_waiting() }

  // What's shown now is stale from the first edit that it lacks.
  claim if result is not none { @stale_since == (old @run)?.outdated_at }

  run = @run.take() else panic("a chain is running")
  if run.is_canceled { return none }
  @shown = run.revision
  @stale_since = run.outdated_at
  run.revision
}
