// The steps whose processes are alive, and the chains that wait for each. A run is known by the
// position of the chain that started it.
import children
import exec
import io
import net
import tasks
import ./capture { Capture }
import ./design { Digest }
import ./kept { Kept }
import ./stopwatch { Stopwatch, Wait }
import ./variables { Variables }

// How long a command has to clean up, between SIGTERM and SIGKILL.
pub const grace = 500ms

// A shell line, and all that it's run with.
pub data Command { line: Text, folder: Path, input: Path?, variables: Variables }

pub type Run {
  // It has a key if its output may be kept, and more chains may wait for it.
  pub readonly key: Digest?,
  pub readonly capture: Capture,
  pub readonly stopwatch: Stopwatch,
  // The other chains that need the same work, in the order that they came to it.
  pub readonly waiters: List<Size> = [],
  pub readonly is_canceled: Bool = false,
  has_timed_out: Bool = false,
}

fn Run.is_stopping(self) -> Bool {
  @is_canceled or @has_timed_out or @capture.failure is not none
}

// Says what went wrong with a run that has ended, in words that follow the step's name.
pub fn Run.problem(self, status: exec.ExitStatus) -> Text? {
  if @capture.failure is some(failure) { return failure.describe() }
  match status {
    :exited(0) => none
    :exited(code) => "failed with exit code {code}"
    :killed(signal) => "was killed by signal {signal}"
    :needs_terminal => "tried to use the terminal"
    :canceled if @has_timed_out => "took longer than {@stopwatch.limit}"
    :canceled | :timed_out | :too_large => "was stopped"
    :not_runnable => "couldn't start, since sh can't be run"
    :failed(cause) => "couldn't start: {cause}"
  }
}

pub type Runs {
  timeout: Duration,
  pub readonly by_chain: Map<Size, Run> = Map(),
  processes: children.Children<Size>,
  // The last wait, until `collect` has counted it.
  last_wait: Wait? = none,
}

pub fn Runs.new(timeout: Duration) -> Runs {
  // Steps get their input from files, so they need no room to queue it.
  Runs { timeout, processes: children.Children<Size>.new(0) }
}

// What the command prints is saved in `output`.
pub fn Runs.start(edit self, at: Size, command: Command, key: Digest?, take output: io.File) {
  shell = exec.any_program("sh", ["-c", command.line])
  began = Clock.monotonic()
  started = exec.start(shell, command.start_options())

  // Its time limit is left to its stopwatch, since the clock also runs while keepup holds it up.
  if not @processes.add(at, started, forever, exec.StopOptions { grace }) {
    panic("a preview has only one command running")
  }

  timer = Stopwatch.new(@timeout, began, Clock.monotonic())
  @by_chain[at] = Run { key, capture: Capture.new(output), stopwatch: timer }
}

fn Command.start_options(self) -> exec.Start {
  var start = exec.Start {
    input: if @input is some(file) { :file(file, :read) } else { :discard },
    output: :pipe,
    error: :pipe,
    folder: @folder.any_links(),
    // A step only counts as ended once all that it started has gone, even a daemon. So nothing
    // from a canceled chain runs on beside the chain that takes its place.
    group: :tree(0s),
  }

  @variables.add_to(edit start)
  start
}

// Finds the run of this work. One that's being stopped counts too, so that its work doesn't start
// again beside it.
pub fn Runs.find(self, key: Digest) -> Size? {
  claim if result is some(at) { @by_chain.get(at) is some(run) and run.key == key }

  for at, run in @by_chain {
    if run.key == key { return at }
  }

  none
}

pub fn Runs.add_waiter(edit self, at: Size, waiter: Size) { @by_chain[at].waiters.push(waiter) }

pub fn Runs.remove_waiter(edit self, waiter: Size) {
  for _, edit run in @by_chain { run.waiters.retain(other => other != waiter) }
}

// After this no run is kept, and no more chains wait for one.
pub fn Runs.forget_keys(edit self) {
  claim every _, run in @by_chain { run.key is none }

  for _, edit run in @by_chain { run.key = none }
}

// How long the run that a chain has, or waits for, had had to itself by the last wait.
pub fn Runs.time_in_step(self, at: Size) -> Duration {
  if @by_chain.get(at) is some(run) { return run.stopwatch.own }
  for _, run in @by_chain {
    if run.waiters.has(at) { return run.stopwatch.own }
  }

  panic("a running chain has a run, or waits for one")
}

pub fn Runs.may_have_hung_step(self) -> Bool {
  @by_chain.any((_, run) => not run.is_stopping() and run.stopwatch.may_be_hung())
}

// Waits until a step writes, ends or runs out of time. Canceling this loses nothing, and the caller
// does that after `pause` at the latest. `collect` has to be called before the next wait.
pub fn Runs.wait(edit self, pause: Duration) {
  var limit = forever
  for _, run in @by_chain {
    if not run.is_stopping() { limit = min(limit, run.stopwatch.time_left()) }
  }

  began = Clock.monotonic()
  tasks.limit_waits(limit, () => @processes.wait())
  @last_wait = Wait.new(began, Clock.monotonic(), planned: min(pause, limit))
}

// Saves what the steps have written, for which `spare` may have to make room. Returns how each run
// that has ended did so, and the caller then has to `remove` it.
pub fn Runs.collect(edit self, edit spare: Kept) -> Map<Size, exec.ExitStatus> {
  var exits = Map<Size, exec.ExitStatus>()
  while @processes.next() is some(event) {
    match event {
      :output(at, bytes) => {
        if edit @last_wait is some(wait) { wait.note_output(at, bytes.size) }
        if not @by_chain[at].capture.add_output(bytes, edit spare) { @processes.stop(at) }
      }
      :error(at, bytes) => {
        if edit @last_wait is some(wait) { wait.note_errors(at, bytes.size) }
        @by_chain[at].capture.add_errors(bytes)
      }
      :writable(_) => panic("nothing is sent to a step")
      :exited(at, result) => exits[at] = result.status
    }
  }

  if @last_wait.take() is some(wait) { @count_time(wait) }
  exits
}

// Stops each step that has used up its time.
fn Runs.count_time(edit self, wait: Wait) {
  for at, edit run in @by_chain {
    child = @processes.child(at)
    run.stopwatch.count(wait, at, child is not none, () => child is some(id) and has_news(id))
    if run.stopwatch.is_up() and not run.is_stopping() {
      run.has_timed_out = true
      @processes.stop(at)
    }
  }
}

fn has_news(child: exec.ChildId) -> Bool {
  streams: [exec.Stream] = [:output, :error]
  Exec.has_ended(child)
    or streams.any(
      stream => Exec.stream(child, stream) is some(pipe) and Net.peek(pipe) is :has_input
    )
}

pub fn Runs.remove(edit self, at: Size) -> Run {
  @by_chain.swap_remove(at) else panic("each command has a run")
}

// Begins to stop a run. `collect` reports its end once its processes have gone.
pub fn Runs.cancel(edit self, at: Size) {
  @by_chain[at].is_canceled = true
  @processes.stop(at)
}

// Stops every run, and waits until their processes have gone.
pub fn Runs.close(edit self) {
  @processes.stop_all()
  @by_chain.clear()
}
