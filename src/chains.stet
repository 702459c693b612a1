// Moves each chain from step to step: it reuses a kept output, waits for another chain's run of the
// same work, or starts a run of its own.
import children
import exec
import io
import ./capture { Capture, OutputFailure }
import ./design { Design, Digest }
import ./kept { Kept }
import ./pace { Timings }
import ./project { DesignPath, Preview }
import ./runs { Command, Run, Runs }
import ./stopwatch { Timing }
import ./store { Store }
import ./variables { Variables }
import ./work { Work }
import ./workspaces { Workspace }
import ./outputs
import ./stopping
import ./trees

pub data Options {
  steps: project.Steps,
  // Where the project file is, so that steps can find the tools that are kept beside it.
  project_folder: Text,
  timeout: Duration,
}

pub data Chain {
  preview: Preview,
  // The files that the preview reads, as they were when the chain started.
  design: Frozen<Design>,
  // This has an entry for each step that has finished. A reused one has the time of its real run.
  timings: Timings = [],
  // Just the reused steps' entries, by position.
  reused: Map<Size, Timing> = Map(),
}

// `output` is a path below the store's folder.
pub type Ending = succeeded(output: Text) | failed(message: Text)
pub data Ended { at: Size, chain: Chain, ending: Ending }

// A chain took this step's output without running it.
pub data Reuse { preview: Text, revision: design.Revision, step: Text }

// A chain is known by its preview's position. Each running one has a run, or waits for another's.
pub type Chains {
  options: Options,
  path: Path,
  pub readonly folder: io.Folder,
  pub readonly running: Map<Size, Chain> = Map(),
  pub readonly runs: Runs,
  kept: Kept,
  // What has happened, and hasn't been handed to the caller yet.
  endings: Deque<Ended> = Deque(),
  reuses: List<Reuse> = [],
}

// How long one call of `sweep` goes on for.
const sweep_time = 20ms

// `path` has to be the store's folder.
pub fn Chains.open(path: Path, options: Options, take kept_outputs: Kept) -> Chains {
  folder = io.Folder.open_to_edit(path)
  workspaces.remove_all(folder)
  Chains { options, path, folder, runs: Runs.new(options.timeout), kept: kept_outputs }
}

fn Chain.workspace(self) -> Workspace { Workspace.of(@preview, @design.revision) }

// The position of the step that the chain has come to.
pub fn Chain.step(self) -> Size { @timings.size }

fn Chain.step_design_folder(self) -> Text { @workspace().step_design_folder(@step()) }
fn Chain.output(self) -> Text { @workspace().output(@step()) }
fn Chain.last_output(self) -> Text { @workspace().output(@step() - 1) }

// Starts a chain on the store's latest revision. If its files can't be copied, it ends at once. Any
// other ending comes from `advance`, even if every step is reused, so that the caller attends to
// its pipes between one batch of chains and the next.
pub fn Chains.start(edit self, at: Size, preview: Preview, source: Store) -> Ended? {
  // No command runs until the files have been copied, from the one revision that names the
  // workspace. Only a chain of nothing but reusable steps, which get their own, does without them.
  claim before Chains.proceed(_, position, chain, _) {
    position == at
      and chain.preview == preview
      and chain.design.revision == source.design.revision
      and (every path: DesignPath {
        chain.design.files.get(path)
          == if preview.depends_on(path) { source.design.files.get(path) } else { none }
      })
      and Store.copy_files.calls.size <= 1
      and ((every step in (old @options).steps { step.reads is not none })
        or any Store.copy_files(_, copied, to) returned _ {
          identical(copied, chain.design.files) and to == chain.workspace().design_folder()
        })
  }

  claim never uses files except [Store.copy_files, io.Folder.make_folders, Chains.proceed]
  claim never uses programs except [Chains.proceed]

  given = Frozen.of(source.design_for(preview))
  var chain = Chain { preview, design: given }
  {
    if @options.steps.any(step => step.reads is none) {
      source.copy_files(chain.design.files, chain.workspace().design_folder())
    } else {
      @folder.make_folders(chain.workspace().top(), durable: false)
    }
  } catch e {
    return Ended { at, chain, ending: :failed("its files couldn't be copied: {e}\n") }
  }

  @proceed(at, chain, source)
  none
}

// Lists what the store mustn't remove, since a reusable step's files are only copied when it runs.
pub fn Chains.designs_in_use(self) -> List<Frozen<Design>> {
  if @options.steps.all(step => step.reads is none) { return [] }
  @running.map((_, chain) => chain.design)
}

// Moves a chain on past the steps whose outputs are kept, until it runs one, waits or has ended.
fn Chains.proceed(edit self, at: Size, take chain: Chain, source: Store) {
  while @options.steps.get(chain.step()) is some(step) {
    reusable = Work.of(step, chain.preview, chain.design.value, @options.project_folder)
    key = @key_of(chain, reusable) else return @start_step(at, chain, reusable, none, source)
    if @kept.reuse(key, chain.output()) is some(time) {
      @count_as_reused(edit chain, time)
    } else if @runs.find(key) is some(owner) {
      return @wait_for(owner, at, chain)
    } else {
      return @start_step(at, chain, reusable, key, source)
    }
  }

  @end(at, chain, :succeeded(chain.last_output()))
}

// Returns none if the step has to run in any case.
fn Chains.key_of(self, chain: Chain, reusable: Work?) -> Digest? {
  if @kept.limit == 0 { return none }
  given = try reusable
  if chain.step() == 0 { return given.key(design.digest_of([])) }
  given.key(outputs.digest(@folder, chain.last_output()) catch io.Error(_) { return none })
}

fn Chains.wait_for(edit self, owner: Size, at: Size, take chain: Chain) {
  @running[at] = chain
  @runs.add_waiter(owner, at)
}

fn Chains.count_as_reused(edit self, edit chain: Chain, time: Timing) {
  step = @options.steps[chain.step()].name
  @reuses.push(Reuse { preview: chain.preview.name(), revision: chain.design.revision, step })
  chain.reused[chain.step()] = time
  chain.timings.push(time)
}

fn Chains.end(edit self, at: Size, take chain: Chain, take ending: Ending) {
  @endings.push_back(Ended { at, chain, ending })
}

fn Chains.start_step(
  edit self,
  at: Size,
  take chain: Chain,
  reusable: Work?,
  key: Digest?,
  source: Store,
) {
  // A reusable step doesn't start until just its own files have been copied to its own folder.
  claim before exec.start(_, _) {
    if reusable is some(given) {
      Store.copy_files.calls.size == 1
        and any Store.copy_files(_, copied, to) returned _ {
          identical(copied, given.files) and to == (old chain).step_design_folder()
        }
    }
  }

  if reusable is some(given) {
    source.copy_files(given.files, chain.step_design_folder()) catch e {
      return @end(at, chain, :failed("its files couldn't be copied: {e}\n"))
    }
  }

  output = @folder.create_new(chain.output(), none) catch e {
    return @end(at, chain, :failed(@explain(chain, "couldn't start: {e}", [])))
  }

  @runs.start(at, @command_for(chain, reusable), key, output)
  @running[at] = chain
}

fn Chains.command_for(self, chain: Chain, reusable: Work?) -> Command {
  (folder, told) = match reusable {
    some(given) => (chain.step_design_folder(), Variables.of_work(given))
    none => (
      chain.workspace().design_folder(),
      Variables.of_preview(chain.preview, chain.design.revision, @options.project_folder),
    )
  }

  Command {
    line: @options.steps[chain.step()].run,
    folder: @full_path(folder),
    input: if chain.step() == 0 { none } else { @full_path(chain.last_output()) },
    variables: told,
  }
}

fn Chains.full_path(self, below: Str) -> Path {
  @path.inside(below) else panic("a workspace's paths are relative")
}

// Waits for the steps, as `Runs.wait` does. `advance` has to be called before the next wait.
pub fn Chains.wait(edit self, pause: Duration = forever) { @runs.wait(pause) }

// Says that `advance` has an ending to return, which `wait` wouldn't wake up for.
pub fn Chains.has_endings(self) -> Bool { not @endings.is_empty() }

// Saves what the steps have written, and moves each chain whose step has ended on to its next one.
// Returns a chain that has ended, if there is one.
pub fn Chains.advance(edit self, source: Store) -> Ended? {
  // A shutdown signals the steps too, and one may then exit with 0 though it's half done. So a
  // step's end only counts if keepup still had no signal once it had heard of that end.
  claim before Chains.end_step(_, _, _, _) {
    after children.Children.next returned _ { stopping.is_asked returned false }
  }

  for at, status in @runs.collect(edit @kept) {
    if not stopping.is_asked() { @end_step(at, status, source) }
  }

  @endings.pop_front()
}

pub fn Chains.take_reuses(edit self) -> List<Reuse> { replace(edit @reuses, []) }

// The chains that waited for a run, in the order that they came to it.
type Waiting = Map<Size, Chain>

fn Chains.end_step(edit self, at: Size, status: exec.ExitStatus, source: Store) {
  // A run that failed, timed out or was stopped is never kept, and nor is one that lost any output.
  claim before Kept.keep(_, key, _, _) {
    status is :exited(0)
      and (old @runs).by_chain.get(at) is some(run)
      and run.capture.failure is none
      and run.key == key
  }

  run = @runs.remove(at)
  chain = @take_chain(at)
  var waiting: Waiting = Map()
  for waiter in run.waiters { waiting[waiter] = @take_chain(waiter) }

  if @problem(chain, status, run) is some(problem) {
    ending = Ending.failed(@explain(chain, problem, run.capture.errors))
    @end(at, chain, ending)

    // A cancel says nothing about the work, so the first to have waited starts it again.
    if run.is_canceled { @resume_all(waiting, source) } else { @end_all(waiting, ending) }
  } else {
    @share_output(chain, run, edit waiting)
    @move_past_step(at, chain, run, source)
    @resume_all(waiting, source)
  }
}

// Gives a successful run's output to the chains that waited for it, and keeps it for later ones.
// That comes before any next step starts, which could change the original.
fn Chains.share_output(edit self, chain: Chain, run: Run, edit waiting: Waiting) {
  // The step's own files go first, which frees their room for the copies.
  if @options.steps[chain.step()].reads is not none {
    chain.workspace().remove_step_folder(@folder, chain.step())
  }

  time = run.stopwatch.timing()
  for _, edit other in waiting { @hand_over(chain.output(), edit other, time) }
  if run.key is some(key) { @kept.keep(key, chain.output(), time) }
}

fn Chains.move_past_step(edit self, at: Size, take chain: Chain, run: Run, source: Store) {
  // A step may have just exited by itself when its chain is canceled.
  if run.is_canceled { return @end_stopped(at, chain) }
  chain.timings.push(run.stopwatch.timing())
  @proceed(at, chain, source)
}

fn Chains.resume_all(edit self, take waiting: Waiting, source: Store) {
  for at, chain in take waiting { @proceed(at, chain, source) }
}

fn Chains.end_all(edit self, take waiting: Waiting, ending: Ending) {
  for at, chain in take waiting { @end(at, chain, ending) }
}

fn Chains.take_chain(edit self, at: Size) -> Chain {
  @running.swap_remove(at) else panic("the chain is running")
}

// This doesn't go through the kept outputs, since the output may be too large to keep. If the copy
// fails, the chain stays at its step, and gets the output as it would have without waiting.
fn Chains.hand_over(edit self, output: Str, edit chain: Chain, time: Timing) {
  outputs.duplicate(@folder, output, chain.output()) catch io.Error(_) { return }
  @count_as_reused(edit chain, time)
}

fn Chains.end_stopped(edit self, at: Size, take chain: Chain) {
  @end(at, chain, :failed(@explain(chain, "was stopped", [])))
}

fn Chains.problem(self, chain: Chain, status: exec.ExitStatus, run: Run) -> Text? {
  if run.problem(status) is some(problem) { return problem }
  @reclaim_output(chain, run.capture) catch cause { return OutputFailure.lost(cause).describe() }
  none
}

// Makes sure that a step's output can be read and moved. The step may have removed the file, put
// something else in its place, or made its folder read-only.
fn Chains.reclaim_output(self, chain: Chain, captured: Capture) {
  trees.make_writable(@folder, chain.workspace().top())
  found = @folder.open(chain.output())
  if not captured.is_saved_in(found) { fail found.error(:changed) }
}

fn Chains.explain(self, chain: Chain, problem: Str, errors: [u8]) -> Text {
  "{@options.steps[chain.step()].name} {problem}\n{errors.utf8_lossy()}"
}

// Begins to stop a chain. `advance` reports it as failed once its processes have gone.
pub fn Chains.stop(edit self, at: Size) {
  if @runs.by_chain.has(at) { return @runs.cancel(at) }
  @runs.remove_waiter(at)
  chain = @take_chain(at)
  @end_stopped(at, chain)
}

// Forgets what the tools have made so far, since they may have changed. A step that's running may
// have an old one, so its output only goes to the chains that are already waiting for it.
pub fn Chains.refresh(edit self) {
  claim every _, run in @runs.by_chain { run.key is none }
  claim if succeeds { Kept.discard_all returned _ }

  @runs.forget_keys()
  @kept.discard_all()
}

pub fn Chains.has_discarded(self) -> Bool { @kept.has_discarded() }

// Removes some of what a refresh discarded. There may be too much to keep the edits waiting for.
pub fn Chains.sweep(edit self) {
  began = Clock.monotonic()
  while Clock.monotonic() - began < sweep_time and @kept.sweep_one() {}
}

pub fn Chains.remove_workspace(self, chain: Chain) { chain.workspace().remove(@folder) }

// Stops every chain, and waits until their processes have gone.
pub fn Chains.close(edit self) {
  @runs.close()
  @running.clear()
  workspaces.remove_all(@folder)
}
