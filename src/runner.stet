// The event loop. It owns all the state, so no edit can arrive while a chain's files are copied.
import error
import io
import streams
import system
import tasks
import ./chains { Chains, Ended }
import ./gallery { Gallery }
import ./messages { Edit }
import ./pace { Pace }
import ./project { Preview, Project }
import ./schedule { Schedule }
import ./store { Store }
import ./design
import ./page
import ./stopping

pub data Options { limits: schedule.Limits, nearly_done: pace.Percent }

// How often the loop looks at the time while there's work to do. It sleeps when there's none.
const tick = 100ms

// While chains end without running a step, or discarded outputs are being removed, the loop waits
// just long enough to look at its pipes.
const glance = 1ms

// The page lists every preview, so it's written at most this often while they're changing.
const page_interval = 250ms

// However much is written to the pipes, a round goes on to its other work after this long.
const max_reading_time = 250ms

pub type Runner {
  plan: Project,
  previews: List<Preview>,
  store: Store,
  gallery: Gallery,
  chains: Chains,
  schedule: Schedule,
  pace: Pace,
  lines: streams.LineReader,
  is_input_open: Bool = true,
  has_refused_a_line: Bool = false,
  // How long the last round left the pipes unread.
  busy_time: Duration = 0s,
  // The lines to print at the end of this round, by when all that they report has been saved.
  news: Text = "",
  is_page_behind: Bool = false,
  page_written: MonotonicTime = MonotonicTime.distant_past(),
}
  // The schedule only knows positions, and the screen that it takes each one for is the right one.
  claim @previews.size == @schedule.previews.size and every at, preview in @previews {
    @plan.screens.get(at / @schedule.per_screen) == preview.screen
  }

pub fn Runner.new(
  take plan: Project,
  take design_store: Store,
  take previews_folder: Gallery,
  take commands: Chains,
  options: Options,
) -> Runner {
  claim result.schedule.limits == options.limits

  Runner {
    previews: plan.previews(),
    schedule: Schedule.new(plan.screens.size, plan.per_screen(), options.limits),
    plan,
    store: design_store,
    gallery: previews_folder,
    chains: commands,
    pace: Pace.new(options.nearly_done),
    lines: streams.LineReader.new(system.no_limit),
  }
}

// Works until the input has ended and every preview has caught up, or until the task is canceled.
// The first revision affects every preview, since the commands may have changed since the last run.
pub fn Runner.run(edit self, take first_change: Edit) {
  // Until the end, chains are only started and stopped where claims tie that to the schedule.
  claim never uses Chains.start except [Runner.start_chains]
  claim never uses Chains.stop except [Runner.cancel_wasteful_chains]
  claim never uses Chains.refresh except [Runner.handle_line]

  _ = @store.revise(first_change)
  @announce(@every_preview())

  {
    @store.save()
    @keep_up()
    @shut_down()
  } catch e {
    @shut_down() catch _ {}  // `e` is the failure to report.
    fail e
  }
}

// The chains go first, since that frees room on the disk for the page.
fn Runner.shut_down(edit self) {
  tasks.uncanceled(forever, () => {
    @chains.close()
    @write_page(false)
    @gallery.remove_replaced_before(Clock.monotonic() - gallery.linger)
  })
}

// Says whether every line was accepted and no preview shows an error.
pub fn Runner.is_all_well(self) -> Bool {
  not @has_refused_a_line
    and @previews.all(preview => @gallery.exhibit(preview.name())?.outcome is some(:built(_)))
}

// Until the discarded outputs have gone, what's on the disk may be over the limit.
fn Runner.is_settled(self) -> Bool { @schedule.is_settled() and not @chains.has_discarded() }

fn Runner.keep_up(edit self) {
  // However it's stopped, what it has read is handled, and what it has handled is saved.
  claim if succeeds {
    (after Runner.wait returned _ { Runner.handle_input returned _ })
      and after Runner.handle_input returned _ { Store.save returned _ }
  }

  // Each round begins with a wait, so that a selection that's already in the pipe counts from the
  // first chain on.
  while @is_input_open or not @is_settled() {
    is_idle = @is_settled() and not @gallery.has_lingering()
    is_busy = @chains.has_endings() or @chains.has_discarded()
    arrival = @wait(if is_idle { forever } else if is_busy { glance } else { tick })

    // A round is played even after a signal, to save what was read. It then skips its long work.
    tasks.uncanceled(forever, () => @play_round(arrival))
    if tasks.is_canceled() { return }
    if @news.is_empty() { continue }
    io.write_stdout(replace(edit @news, "")) catch io.Error { reason: :canceled, .. } { return }
  }
}

fn Runner.play_round(edit self, take arrival: Arrival) {
  was_settled = @is_settled()
  previous = @schedule.latest

  endings = @read_pipes(arrival)
  busy_since = Clock.monotonic()

  // Endings come before cancels, so that a chain which has just finished isn't thrown away.
  for ended in endings { @finish(ended) }
  @cancel_wasteful_chains()

  // A revision is saved before it's built, so that a restart can't go back behind what's shown.
  @store.save(@chains.designs_in_use())
  @start_chains()
  if @chains.has_discarded() { @chains.sweep() }

  if @is_settled() and (not was_settled or @schedule.latest > previous) {
    @report("settled at revision {@schedule.latest}")
  }

  @refresh_page()
  @busy_time = Clock.monotonic() - busy_since
}

// Takes in what the editor and the steps have written, and returns the chains that have ended.
// A pipe holds little, so its writer may have been held up for all of the last round. To let it
// catch up, this reads for as long again. It stops sooner if the pipes go quiet for a tenth of that
// time and no step may be hung, since such a step may only use up its time while keepup waits.
fn Runner.read_pipes(edit self, take first: Arrival) -> List<Ended> {
  reading_time = min(@busy_time, max_reading_time)
  deadline = Clock.monotonic() + reading_time
  var arrival = first, endings = List<Ended>()
  loop {
    while @chains.advance(@store) is some(ended) { endings.push(ended) }
    for reuse in @chains.take_reuses() {
      @report("reused {reuse.preview} {reuse.revision} {reuse.step}")
    }

    @handle_input(arrival.input)
    may_stop_sooner = arrival.is_quiet and not @chains.runs.may_have_hung_step()
    if may_stop_sooner or Clock.monotonic() >= deadline { return endings }
    arrival = @wait(reading_time / 10)
  }
}

// How a wait ended. What the steps wrote is kept by `chains`.
data Arrival { input: Stdin.read, is_quiet: Bool }

fn Runner.wait(edit self, pause: Duration) -> Arrival {
  is_input_open = @is_input_open
  (_, input, sleep) = tasks.race(
    () => @chains.wait(pause),
    () => if is_input_open { Stdin.read(64 << 10) } else { wait_until_canceled() },
    () => tasks.sleep(pause),
  )
  Arrival { input, is_quiet: sleep is :woke }
}

fn wait_until_canceled() -> Stdin.read {
  _ = tasks.sleep(forever)
  :canceled
}

fn Runner.handle_input(edit self, input: Stdin.read) {
  var bytes = List<u8>()
  match input {
    :ok(chunk) => bytes = chunk
    :closed => @is_input_open = false
    :timed_out | :canceled => return
    :failed(reason) => @give_up_reading(error.other("the edits can't be read: {reason}"))
    :malformed => @give_up_reading(error.other("the edits can't be read"))
  }

  while @lines.next_from_buffer(edit bytes, not @is_input_open) {
    if not @lines.line().trim().is_empty() { @handle_line() }
  }
}

// A terminal that hangs up fails the read, which may be in the same round as its last lines.
fn Runner.give_up_reading(edit self, take failure: error.Error) -> never {
  // The failure stops every chain, so no step will need the files of an earlier revision.
  @store.save(in_use: [])
  fail failure
}

fn Runner.handle_line(edit self) {
  // It refreshes just when the line asks for that and is accepted.
  claim before Chains.refresh(_) {
    any Runner.apply(_, accepted) returned _ { accepted.is_refresh }
  }

  claim after Runner.apply(_, accepted) returned _ {
    if accepted.is_refresh { Chains.refresh called }
  }

  claim if Runner.refuse called {
    Chains.refresh never called and identical(self, Runner { ..old self, has_refused_a_line: true })
  }

  message = messages.parse(@lines.line(), @plan.screens) catch e { return @refuse("{e}") }
  is_refresh = message.is_refresh
  @apply(message) catch e { return @refuse("{e}") }

  // A failure here is the disk's and not the line's. It stops keepup before the revision is saved.
  if is_refresh { @chains.refresh() }
}

fn Runner.refuse(edit self, reason: LogLine) {
  Log.line("keepup: line {@lines.number} is refused: {reason}")
  @has_refused_a_line = true
}

fn Runner.apply(edit self, take message: messages.Message) {
  // A line that's refused changes nothing, not even the selection.
  claim if fails { identical(self, old self) }
  claim if succeeds and (old message).change is not none { Store.revise returned _ }

  // A refresh makes one revision, and no preview counts as up to date until it shows that.
  claim if succeeds and (old message).is_refresh {
    @store.design.revision == old @store.design.revision + 1
      and every preview in @schedule.previews {
        preview.shown < preview.wanted and preview.wanted == @store.design.revision
      }
  }

  // No file changes unless the line writes or removes something.
  claim if (old message).change is none {
    every path: project.DesignPath {
      @store.design.files.get(path) == (old @store).design.files.get(path)
    }
  }

  if message.is_refresh and message.change is none { message.change = some(Map()) }
  changed = if take message.change is some(change) { some(@store.revise(change)) } else { none }
  if message.select is some(screen) { @select(screen) }
  if changed is some(files) {
    @announce(
      if message.is_refresh { @every_preview() } else { project.affected(@previews, files) }
    )
  }
}

fn Runner.every_preview(self) -> List<Size> { List.filled_by(@previews.size, at => Size(at)) }

fn Runner.select(edit self, screen: Str) {
  claim @schedule.selected is some(at) and @plan.screens[at] == screen

  at = @plan.screens.find_where(known => known == screen) else panic("parse checks the screen")
  @schedule.select(at)
  @report("selected {screen}")
}

// Tells the schedule of the revision that the store has just made.
fn Runner.announce(edit self, affected: [Size]) {
  claim @schedule.latest == @store.design.revision

  revision = @store.design.revision
  @schedule.revise(revision, affected, Clock.monotonic())
  @report("revision {revision} affects {affected.size.with_noun("preview", "previews")}")
}

fn Runner.cancel_wasteful_chains(edit self) {
  // It stops just the chains that the schedule cancels.
  claim before Chains.stop(_, at) {
    last Schedule.cancel_if_wasteful(_, asked, _, _) returned true and asked == at
  }

  claim after Schedule.cancel_if_wasteful(_, asked, _, _) returned true {
    Chains.stop(at: asked) called
  }

  now = Clock.monotonic()
  for at, chain in copy @chains.running {
    elapsed = @chains.runs.time_in_step(at)
    is_nearly_done = @pace.is_nearly_done(at, chain.step(), elapsed, chain.reused)
    if @schedule.cancel_if_wasteful(at, is_nearly_done, now) {
      @chains.stop(at)
      @report("canceled {chain.preview.name()} {chain.design.revision}")
    }
  }
}

fn Runner.start_chains(edit self) {
  // It starts just the chains that the schedule picks, each once, until it picks no more or keepup
  // has had a signal.
  claim before Chains.start(_, at, preview, _) {
    last Schedule.start_next returned some(picked)
      and picked == at
      and preview == (old @previews)[at]
      and Chains.start.calls.size + 1 == Schedule.start_next.calls.size
  }

  claim if succeeds {
    (last Schedule.start_next returned none
        and Chains.start.calls.size + 1 == Schedule.start_next.calls.size)
      or (stopping.is_asked returned true
        and Chains.start.calls.size == Schedule.start_next.calls.size)
  }

  while not stopping.is_asked() and @schedule.start_next(Clock.monotonic()) is some(at) {
    @report("started {@previews[at].name()} {@schedule.latest}")
    if @chains.start(at, @previews[at], @store) is some(ended) { @finish(ended) }
  }
}

fn Runner.finish(edit self, ended: Ended) {
  // A signal may be what ended the chain, so after one nothing more is shown.
  claim before Runner.show(_, _, _) { stopping.is_asked returned false }

  if stopping.is_asked() { return }
  if ended.ending is :succeeded(_) { @pace.record(ended.at, ended.chain.timings) }
  if @schedule.finish(ended.at, Clock.monotonic()) is some(revision) { @show(ended, revision) }
  @chains.remove_workspace(ended.chain)
}

fn Runner.show(edit self, ended: Ended, revision: design.Revision) {
  require revision == ended.chain.design.revision,
    "a result is labeled with the revision of its files"

  name = ended.chain.preview.name()
  match ended.ending {
    :succeeded(output) => {
      @gallery.show_result(name, revision, @chains.folder, output, @plan.extension)
      @report("built {name} {revision}")
    }
    :failed(message) => {
      @gallery.show_error(name, revision, message)
      @report("failed {name} {revision}")
    }
  }
}

fn Runner.report(edit self, line: Str) {
  @news.add("{line}\n")
  @is_page_behind = true
}

fn Runner.refresh_page(edit self) {
  is_due = @schedule.is_settled() or Clock.monotonic() - @page_written >= page_interval
  if @is_page_behind and is_due { @write_page(true) }

  // The page may refer to a replaced result until it's been written again.
  if not @is_page_behind {
    @gallery.remove_replaced_before(Clock.monotonic() - gallery.linger)
  }
}

fn Runner.write_page(edit self, is_live: Bool) {
  @gallery.show_page(page.draw(@previews, @schedule, @gallery, is_live))
  @is_page_behind = false
  @page_written = Clock.monotonic()
}
