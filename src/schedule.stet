// Decides which preview is built next.
part waiting

import ./design { Revision }
import ./progress { Progress, ChainState }

pub data Limits { jobs: Count, max_stale: Duration }

pub type Schedule {
  pub readonly limits: Limits,
  // How many previews each screen has. A screen's previews are next to each other in the list.
  pub readonly per_screen: Count,
  pub readonly previews: List<Progress>,
  pub readonly latest: Revision = 0,
  pub readonly selected: Size? = none,
  // How many chains have finished ahead of an overdue preview that had waited longer, since a
  // screen that isn't selected last had a turn or had no need of one.
  pub readonly passed_over: Int = 0,
}
  // No more chains run than the limit allows, counting those that are being stopped.
  claim @previews.count(preview => preview.is_running()) <= @limits.jobs
  claim every preview in @previews { preview.newest() <= @latest }
  claim @passed_over >= 0
  claim every method { @limits == old @limits and @per_screen == old @per_screen }
  // No preview ever goes back to an older revision.
  claim every method {
    @previews.size == (old @previews).size
      and every at in 0..@previews.size { @previews[at].shown >= (old @previews)[at].shown }
  }

pub type Count = Int where it >= 1

pub fn Schedule.new(screens: Size, per_screen: Count, limits: Limits) -> Schedule {
  claim result.limits == limits and result.per_screen == per_screen and result.passed_over == 0
  claim result.previews.size == screens * per_screen

  Schedule { limits, per_screen, previews: List.filled(screens * per_screen, Progress.new()) }
}

pub fn Schedule.select(edit self, screen: Size) {
  claim @selected == screen and @passed_over == old @passed_over and @previews == old @previews

  @selected = screen
}

pub fn Schedule.is_selected(self, at: Size) -> Bool {
  claim result
    == (@selected is some(screen) and screen * @per_screen <= at < (screen + 1) * @per_screen)

  @selected == at / @per_screen
}

pub fn Schedule.is_settled(self) -> Bool {
  claim result == every preview in @previews { preview.shown >= preview.wanted }

  @previews.all(preview => preview.is_up_to_date())
}

// Notes a new revision, and the positions of the previews that it affects.
pub fn Schedule.revise(edit self, revision: Revision, affected: [Size], now: MonotonicTime) {
  require revision > @latest
  claim @latest == revision and @selected == old @selected and @passed_over == old @passed_over
  claim every at in 0..@previews.size {
    if affected.has(at) {
      @previews[at].wanted == revision
        and not @previews[at].is_up_to_date()
        and @previews[at].stale_since == ((old @previews)[at].stale_since else now)
        and @previews[at].chain == (old @previews)[at].chain.map(chain => ChainState {
          ..chain,
          outdated_at: chain.outdated_at else now,
        })
    } else {
      @previews[at] == (old @previews)[at]
    }
  }

  @latest = revision
  for at in affected {
    if @previews[at].wanted < revision { @previews[at].outdate(revision, now) }
  }
}

// Picks a preview to build from the latest revision, if there's room for another chain.
pub fn Schedule.start_next(edit self, now: MonotonicTime) -> Size? {
  // A free place is never left empty while a preview waits.
  claim (result is not none)
    == ((old @previews).count(preview => preview.is_running()) < @limits.jobs
      and (old @previews).any(preview => preview.is_waiting()))

  // So if no chain runs afterward, every preview has caught up.
  claim if not @previews.any(preview => preview.is_running()) { @is_settled() }
  claim if result is some(at) {
    (old @previews)[at].is_waiting() and @previews[at].chain?.revision == @latest
  }

  // Another screen only goes ahead of the selected one if it's overdue and has been passed over.
  claim if result is some(at) and not @is_selected(at) and (old self).has_waiting(:selected) {
    (old @previews)[at].is_overdue(@limits.max_stale, now) and old @passed_over >= @per_screen
  }

  // The selected screen's stalest preview goes next, unless it has none waiting or it owes a turn.
  // Then it's the stalest of all.
  claim if result is some(at) {
    if (old self).has_waiting(:selected) and not (old self).owes_a_turn(now) {
      (old self).is_stalest(at, :selected)
    } else {
      (old self).is_stalest(at, :all)
    }
  }

  // The count starts again after another screen's turn, or if no other screen is held up.
  claim if result is some(at) and not (@is_selected(at) and (old self).holds_up_others(now)) {
    @passed_over == 0
  } else {
    @passed_over == old @passed_over
  }

  claim @selected == old @selected
  claim every at in 0..@previews.size { result == at or @previews[at] == (old @previews)[at] }

  if @previews.count(preview => preview.is_running()) >= @limits.jobs { return none }
  at = try @choose(now)
  if not @is_selected(at) or not @is_holding_up_others(now) { @passed_over = 0 }
  @previews[at].start(@latest)
  at
}

type Among = selected | all

fn Schedule.is_among(self, at: Size, among: Among) -> Bool { among is :all or @is_selected(at) }

spec fn Schedule.has_waiting(self, among: Among) -> Bool {
  any at in 0..@previews.size { @previews[at].is_waiting() and @is_among(at, among) }
}

// Says that this preview is waiting, and that none that's waiting has been stale for longer.
spec fn Schedule.is_stalest(self, at: Size, among: Among) -> Bool {
  at < @previews.size
    and @previews[at].is_waiting()
    and @is_among(at, among)
    and every other in 0..@previews.size {
      if @previews[other].is_waiting() and @is_among(other, among) {
        not is_staler(@previews[other], @previews[at])
      }
    }
}

spec fn is_staler(preview: Progress, than: Progress) -> Bool {
  preview.stale_since is some(earlier) and than.stale_since is some(later) and earlier < later
}

spec fn Schedule.is_held_up(self, preview: Progress, now: MonotonicTime) -> Bool {
  preview.is_waiting() and preview.is_overdue(@limits.max_stale, now)
}

spec fn Schedule.holds_up_others(self, now: MonotonicTime) -> Bool {
  any at in 0..@previews.size { @is_held_up(@previews[at], now) and not @is_selected(at) }
}

spec fn Schedule.overtakes(self, at: Size, now: MonotonicTime) -> Bool {
  at < @previews.size and any preview in @previews {
    @is_held_up(preview, now) and is_staler(preview, @previews[at])
  }
}

// The selected screen has had its screenful, and all that it has waiting would overtake again.
spec fn Schedule.owes_a_turn(self, now: MonotonicTime) -> Bool {
  @passed_over >= @per_screen and every at in 0..@previews.size {
    if @previews[at].is_waiting() and @is_selected(at) { @overtakes(at, now) }
  }
}

fn Schedule.choose(self, now: MonotonicTime) -> Size? {
  selected = @stalest_waiting(:selected) else return @stalest_waiting(:all)
  if @passed_over >= @per_screen and @overtaken_by(selected, now) is some(at) { return at }
  selected
}

// Says whether an overdue preview of a screen that isn't selected is waiting.
fn Schedule.is_holding_up_others(self, now: MonotonicTime) -> Bool {
  claim result == @holds_up_others(now)

  for at, preview in @previews {
    if preview.is_waiting()
        and preview.is_overdue(@limits.max_stale, now)
        and not @is_selected(at) {
      return true
    }
  }

  false
}

// Finds an overdue preview that has waited longer than this one.
fn Schedule.overtaken_by(self, ahead: Size, now: MonotonicTime) -> Size? {
  claim (result is not none) == @overtakes(ahead, now)
  claim if result is some(at) { @is_stalest(at, :all) and @is_held_up(@previews[at], now) }

  at = try @stalest_waiting(:all)
  has_waited_longer = (try @previews[at].stale_since) < (try @previews[ahead].stale_since)
  if has_waited_longer and @previews[at].is_overdue(@limits.max_stale, now) { at } else { none }
}

fn Schedule.stalest_waiting(self, among: Among) -> Size? {
  claim (result is not none) == @has_waiting(among)
  claim if result is some(at) { @is_stalest(at, among) }

  var stalest: Size? = none, earliest = MonotonicTime.distant_future()
  for at, preview in @previews {
    invariant if stalest is some(found) { found < at and @previews[found].stale_since == earliest }
    invariant every seen in 0..at {
      if @previews[seen].is_waiting() and @is_among(seen, among) {
        stalest is not none and @previews[seen].stale_since is some(since) and earliest <= since
      }
    }

    if preview.is_running() or not @is_among(at, among) { continue }
    since = preview.stale_since else continue
    if stalest is none or since < earliest {
      stalest = at
      earliest = since
    }
  }

  stalest
}

// Returns true if the caller has to stop this preview's chain now.
pub fn Schedule.cancel_if_wasteful(
  edit self,
  at: Size,
  is_nearly_done: Bool,
  now: MonotonicTime,
) -> Bool {
  claim result
    == ((old @previews)[at].chain is some(chain)
      and not chain.is_canceled
      and chain.revision < @previews[at].wanted
      and not is_nearly_done
      and not @previews[at].is_overdue(@limits.max_stale, now))
  claim @selected == old @selected and @passed_over == old @passed_over

  @previews[at].cancel_if_wasteful(is_nearly_done, @limits.max_stale, now)
}

// Frees the place of a chain that has ended. Returns the revision to show its result or its error
// as, or none if it was canceled.
pub fn Schedule.finish(edit self, at: Size, now: MonotonicTime) -> Revision? {
  claim if result is some(revision) {
    revision == (old @previews)[at].chain?.revision and revision > (old @previews)[at].shown
  }

  // The count goes up by one for each result that has overtaken an overdue preview.
  claim @passed_over
    == old @passed_over + if result is not none and (old self).overtakes(at, now) { 1 } else { 0 }
  claim @selected == old @selected

  // This doesn't ask which screen is selected, since the selection may have moved on by now.
  has_overtaken = @overtaken_by(at, now) is not none
  revision = try @previews[at].finish()

  // Canceled chains don't count, or fast typing would hand the other screens most of the time.
  if has_overtaken { @passed_over += 1 }
  revision
}
