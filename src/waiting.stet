// Proves that nobody waits forever. The program never calls what's here: each public function plays
// a series of events on a real schedule, so its claim is about every such series.
part of schedule

// All that the event loop can tell a schedule, or ask of it.
pub type Event =
  | revise(affected: List<Size>)
  | select(screen: Size)
  | start_next
  | cancel_if_wasteful(at: Size, is_nearly_done: Bool)
  | finish(at: Size)

type Effect = started(at: Size) | shown | other

fn Schedule.apply(edit self, event: Event, now: MonotonicTime) -> Effect {
  match event {
    :revise(affected) => @revise(@latest + 1, affected, now)
    :select(screen) => @select(screen)
    :start_next => if @start_next(now) is some(at) { return :started(at) }
    :cancel_if_wasteful(at, is_nearly_done) => _ = @cancel_if_wasteful(at, is_nearly_done, now)
    :finish(at) => if @finish(at, now) is not none { return :shown }
  }

  :other
}

// Once the edits stop, a preview that's behind is started just once more, and no other is. This
// counts the starts. start_next claims that they aren't put off while there's room.
pub fn Schedule.starts_after_last_edit(edit self, events: [(Event, MonotonicTime)]) -> Int {
  proved require every (event, _) in events { event is not :revise(_) }
  claim result + @previews.count(preview => lacks_a_chain(preview))
    == (old @previews).count(preview => lacks_a_chain(preview))

  var starts = 0
  for (event, now) in events {
    invariant starts + @previews.count(preview => lacks_a_chain(preview))
      == (old @previews).count(preview => lacks_a_chain(preview))

    if @apply(event, now) is :started(_) { starts += 1 }
  }

  starts
}

// Says that the preview is behind, and that no chain is building a revision that's new enough.
spec fn lacks_a_chain(preview: Progress) -> Bool {
  max(preview.shown, preview.chain?.revision else 0) < preview.wanted
}

// The selected screen gives up at most one turn for each screenful of results. This counts the
// turns that it gives up, and the results.
pub fn Schedule.turns_given_up(edit self, events: [(Event, MonotonicTime)]) -> (Int, Int) {
  claim result.0 * @per_screen <= old @passed_over + result.1

  var turns = 0, results = 0
  for (event, now) in events {
    invariant turns * @per_screen + @passed_over <= old @passed_over + results

    was_waiting = @stalest_waiting(:selected) is not none
    match @apply(event, now) {
      :started(at) => if was_waiting and not @is_selected(at) { turns += 1 }
      :shown => results += 1
      :other => {}
    }
  }

  (turns, results)
}

// However the designer edits and selects, only so many results are shown before a preview that's
// past the stale limit gets its turn. This counts them.
pub fn Schedule.results_ahead_of(
  edit self,
  overdue: Size,
  since: MonotonicTime,
  events: [(Event, MonotonicTime)],
) -> Int {
  proved require @has_waited(overdue, since)
  proved require every (_, now) in events { now > since and now - since >= @limits.max_stale }
  claim result <= (@previews.size + 1) * (@per_screen + @limits.jobs + 2)

  spec most = @results_left(since)
  prove most <= (@previews.size + 1) * (@per_screen + @limits.jobs + 2)
  var results = 0
  for (event, now) in events {
    invariant @has_waited(overdue, since) and results + @results_left(since) <= most
    invariant @limits == old @limits
      and @per_screen == old @per_screen
      and @previews.size == (old @previews).size

    spec before = self
    spec round = @per_screen + @limits.jobs
    effect = @apply(event, now)
    if effect == :started(overdue) { break }
    if effect is :shown { results += 1 }

    // An edit comes after `since`, so it puts nothing ahead of this preview.
    prove if event is :revise(_) {
      every at in 0..@previews.size {
        turn_cost(@previews[at], since, round) == turn_cost(before.previews[at], since, round)
      }
    }

    prove if event is :revise(_) {
      every at in 0..@previews.size {
        @previews[at].is_running() == before.previews[at].is_running()
      }
    }

    prove if event is :revise(_) { @results_left(since) <= before.results_left(since) }

    // A fresher preview only starts while the count isn't full, and doesn't reset it.
    prove if effect is :started(at) and not is_by(before.previews[at].stale_since, since) {
      @passed_over == before.passed_over and @passed_over < @per_screen
    }

    prove @results_left(since) + (if effect is :shown { 1 } else { 0 })
        <= before.results_left(since) by {
      cases event
    }
  }

  results
}

spec fn Schedule.has_waited(self, at: Size, since: MonotonicTime) -> Bool {
  at < @previews.size and @previews[at].is_waiting() and @previews[at].stale_since == since
}

// The most results that can still come before a preview that has been stale since this time. No
// event raises it, and each result lowers it.
spec fn Schedule.results_left(self, since: MonotonicTime) -> Int {
  round = @per_screen + @limits.jobs
  @previews.sum(preview => turn_cost(preview, since, round)) + @overtakes_left()
}

// Fresher previews may start until the count is full. After that, only those that are running can
// still overtake.
spec fn Schedule.overtakes_left(self) -> Int {
  if @passed_over < @per_screen {
    @per_screen - @passed_over + @limits.jobs
  } else {
    @previews.count(preview => preview.is_running())
  }
}

// A preview that's at least as stale may take a turn. That has a result of its own, and starts the
// count again, which lets in a `round` of fresher ones. A running one may need another turn after.
spec fn turn_cost(preview: Progress, since: MonotonicTime, round: Int) -> Int {
  is_as_stale = is_by(preview.stale_since, since)
  chain = preview.chain else return if is_as_stale { round + 1 } else { 0 }
  if is_by(chain.outdated_at, since) or (is_as_stale and chain.is_canceled) { return round + 2 }
  if is_as_stale { 1 } else { 0 }
}

spec fn is_by(time: MonotonicTime?, limit: MonotonicTime) -> Bool {
  time is some(known) and known <= limit
}
