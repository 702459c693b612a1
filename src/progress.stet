// How far one preview is behind the design, and whether the chain that's building it may go on.
import ./design { Revision }

// What the schedule knows of a running chain.
pub data ChainState {
  revision: Revision,
  // When the first edit that this chain lacks arrived.
  outdated_at: MonotonicTime? = none,
  // A canceled chain keeps its place until its processes have gone.
  is_canceled: Bool = false,
}

pub type Progress {
  // The last revision that affected the preview.
  pub readonly wanted: Revision = 0,
  // The revision of the last result or error.
  pub readonly shown: Revision = 0,
  // When the first edit that isn't shown yet arrived.
  pub readonly stale_since: MonotonicTime? = none,
  pub readonly chain: ChainState? = none,
}
  claim (@stale_since is none) == (@shown >= @wanted)
  claim if @chain is some(chain) { @shown < @wanted and @shown < chain.revision }
  claim if @chain is some(chain) { (chain.outdated_at is none) == (chain.revision >= @wanted) }
  claim if @chain is some(chain) and chain.is_canceled { chain.revision < @wanted }
  // A preview never goes back to an older revision.
  claim every method { @shown >= old @shown }
  // Only a newer result resets the stale clock. Edits and cancels don't, so however fast they come,
  // the clock reaches the limit after which nothing is canceled.
  claim every method {
    if @shown == old @shown and (old @stale_since) is not none { @stale_since == old @stale_since }
  }

pub fn Progress.new() -> Progress { Progress {} }

pub fn Progress.is_up_to_date(self) -> Bool { @shown >= @wanted }

// The schedule's claims are worded with these three, so each has a claim of its own.
pub fn Progress.is_running(self) -> Bool {
  claim result == (@chain is not none)

  @chain is not none
}

pub fn Progress.is_waiting(self) -> Bool {
  claim result == (@shown < @wanted and @chain is none)

  not @is_up_to_date() and not @is_running()
}

pub fn Progress.is_overdue(self, max_stale: Duration, now: MonotonicTime) -> Bool {
  claim if @stale_since is some(since) { result != (now - since < max_stale) } else { not result }

  @stale_since is some(since) and now - since >= max_stale
}

// The highest revision that this preview has heard of.
pub fn Progress.newest(self) -> Revision { max(max(@wanted, @shown), @chain?.revision else 0) }

// Notes that an edit has affected the preview.
pub fn Progress.outdate(edit self, revision: Revision, now: MonotonicTime) {
  proved require revision > @newest()
  claim @wanted == revision and @shown == old @shown and not @is_up_to_date()
  claim @stale_since == ((old @stale_since) else now)
  claim @chain
    == (old @chain).map(chain => ChainState { ..chain, outdated_at: chain.outdated_at else now })

  @wanted = revision
  if @stale_since is none { @stale_since = now }
  if edit @chain is some(chain) and chain.outdated_at is none { chain.outdated_at = now }
}

pub fn Progress.start(edit self, latest: Revision) {
  proved require @is_waiting() and latest >= @wanted
  claim @chain == ChainState { revision: latest }

  @chain = ChainState { revision: latest }
}

// Returns true if the caller has to stop the chain now.
pub fn Progress.cancel_if_wasteful(
  edit self,
  is_nearly_done: Bool,
  max_stale: Duration,
  now: MonotonicTime,
) -> Bool {
  claim result
    == ((old @chain) is some(chain)
      and not chain.is_canceled
      and chain.revision < @wanted
      and not is_nearly_done
      and @stale_since is some(since)
      and now - since < max_stale)
  claim if result { @chain?.is_canceled == true } else { self == old self }

  if is_nearly_done or @is_overdue(max_stale, now) { return false }
  edit chain = @chain else return false
  if chain.is_canceled or chain.outdated_at is none { return false }
  chain.is_canceled = true
  true
}

// Notes that the chain has ended. Returns the revision to show its result or its error as, or none
// if it was canceled.
pub fn Progress.finish(edit self) -> Revision? {
  require @is_running()
  claim not @is_running() and @wanted == old @wanted
  claim (old @chain) is some(chain)
    and result == if chain.is_canceled { none } else { some(chain.revision) }
  claim if result is some(revision) { @shown == revision > old @shown } else { @is_waiting() }

  // What's shown now is stale from the first edit that it lacks.
  claim if result is not none { @stale_since == (old @chain)?.outdated_at }

  chain = @chain.take() else panic("a chain is running")
  if chain.is_canceled { return none }
  @shown = chain.revision
  @stale_since = chain.outdated_at
  chain.revision
}
