// These tests hold up the real main while its steps run, on a simulated machine. test/delays.py and
// slow/large_designs.py do that with real processes and files.
import io
import json { Json }
import sim
import system
import server/scenarios { HostProcess, start_command }
import ./harness { finish, pause, read_shown, stall, wait_for, writing }
import ./main as keepup

type Tenths = Int where 0 <= it <= 4

// This is the least that a real pipe holds.
const pipe_size = 4 << 10

table Amount | bytes: Size {
  nothing    | 0
  line       | 10
  pipeful    | pipe_size
  picture    | 20_000
}

// A step works for a while, prints, and works again.
data Tool { before: Tenths, amount: Amount, after: Tenths }

Tool is Json

data Step { name: Text, run: Text, reads: List<Text>? }

Step is Json

// A simulated pipe never fills, so this waits until keepup has saved each pipeful.
fn print(bytes: Size) {
  workspace = system.any_path(if Env.get("PREVIEW_REVISION") is none { "../.." } else { ".." })
  latest = io.list_names(workspace).filter(name => name.ends_with(".output")).max()
  output = io.open("{workspace}/{latest else panic("it has an output")}")
  for printed in 0..bytes by pipe_size {
    while output.size() < printed { pause(1ms) }
    io.write_stdout("x".repeat(min(bytes - printed, pipe_size)))
  }
}

// A step's `run` is a Tool, or else `hang`.
fn run_step() -> u8 {
  if Env.args()[1] == "hang" {
    pause(300s)
    return 0
  }

  tool = json.decode<Tool>(Env.args()[1])
  pause(100ms * tool.before)
  print(tool.amount.bytes)
  pause(100ms * tool.after)
  0
}

fn Tool.step(self, reads: List<Text>?) -> Step {
  Step { name: "draw", run: json.encode(self), reads }
}

// Starts keepup on one preview, and waits until its chain has started.
fn with_keepup(steps: List<Step>, options: Str, scene: fn(HostProcess)) {
  sim.set_max_delay(0ms)

  // With one name, two steps could be the same work.
  named = List.filled_by(steps.size, at => Step { ..steps[at], name: "step{at}" })
  project = `{"screens":["a"],"languages":["en"],"sizes":["s"],"reads":["theme"],"extension":"txt",`
    + `"steps":`
    + json.encode(named)
    + "}"
  scenarios.run(
    keepup.main,
    autostart: false,
    files: [("project.json", project)],
    other_programs: _ => run_step() catch e { io.report(4, "{e}") },
    () => {
      process = start_command("project.json out {options}")
      wait_for(process, "started")
      scene(process)
    },
  )
}

// Gives a file contents that it hasn't had before.
fn change(process: HostProcess, path: Str) { process.type_text(writing(path, "{Clock.now()}")) }

type Pause = Int where 1 <= it <= 300
type Length = Int where 1 <= it <= 3000

// keepup is left alone for `after` ms. It's then suspended, or kept busy by a slow disk.
data Delay { after: Pause, length: Length, is_suspended: Bool }
type Delays = List<Delay> where it.size <= 4

fn hold_up(process: HostProcess, delay: Delay) {
  pause(1ms * delay.after)
  if delay.is_suspended {
    process.signal(:stop)
    pause(1ms * delay.length)
    process.signal(:cont)
  } else {
    stall("out/.keepup/files")
    revisions = process.stdout().count("affects")
    change(process, "notes")
    pause(1ms * delay.length)
    stall(none)
    while process.stdout().count("affects") == revisions { pause(10ms) }
  }
}

test "however keepup is held up, a step that's within the time limit is built" (
  tool: Tool,
  delays: Delays,
) with scenarios {
  with_keepup([tool.step(none)], "--timeout 1s", process => {
    for delay in delays { hold_up(process, delay) }
    expect finish(process) == 0
    expect read_shown("a.en.s/preview.txt")?.size == tool.amount.bytes
  })
}

test "a suspension counts as 0.1 s at most toward a hung step's time limit" with scenarios {
  with_keepup([Step { name: "draw", run: "hang", reads: none }], "--timeout 1s", process => {
    hold_up(process, Delay { after: 100, length: 3000, is_suspended: true })
    resumed = Clock.monotonic()
    wait_for(process, "failed")
    expect 780ms <= Clock.monotonic() - resumed <= 820ms
    expect finish(process) == 1
    expect read_shown("a.en.s/error.txt") == "step0 took longer than 1s\n"
  })
}

fn taking(time: Tenths) -> Tool { Tool { before: time, amount: :line, after: 0 } }

// Starts a chain, outdates it after this long, and says whether it was canceled.
fn is_canceled_after(process: HostProcess, time: Duration) -> Bool {
  before = process.stdout().size
  change(process, "theme")
  while not process.stdout()[before..].contains("started") { pause(1ms) }
  pause(time)
  change(process, "theme")
  pause(5s)
  process.stdout()[before..].contains("canceled")
}

test "a reused step that keepup was suspended in doesn't make later chains look nearly done"
    with scenarios {
  with_keepup([taking(2).step([]), taking(4).step(none)], "--max-stale 1h", process => {
    hold_up(process, Delay { after: 100, length: 3000, is_suspended: true })
    wait_for(process, "settled")
    expect is_canceled_after(process, 100ms)
    expect not is_canceled_after(process, 350ms)
  })
}

// What an edit of the theme does to a step.
type Fate = runs | runs_though_reusable | is_reused

fn Fate.reads(self) -> List<Text>? {
  match self {
    :runs => none
    :runs_though_reusable => some(["theme"])
    :is_reused => some([])
  }
}

// A plain model of how much of a chain's work is done after this long, and how much there is.
fn progress(steps: [(Tool, Fate)], time: Duration) -> (Duration, Duration) {
  var done = 0s, whole = 0s, left = time
  for (tool, fate) in steps {
    work = 100ms * (tool.before + tool.after)
    whole += work
    if left < 0s { continue }
    done += if fate is :is_reused { work } else { min(work, left) }
    if fate is not :is_reused { left -= work }
  }

  (done, whole)
}

type Millis = Int where 20 <= it <= 1200

test "whatever held keepup up, a later chain is only let finish if it really is nearly done" (
  steps: [(Tool, Fate); 2],
  delays: Delays,
  is_restarted: Bool,
  ms: Millis,
) with scenarios {
  with_keepup(steps.map(((tool, fate)) => tool.step(fate.reads())), "--max-stale 1h", first => {
    // README.md says that a suspension of about 0.1 s or less may go unnoticed.
    for delay in delays {
      hold_up(first, Delay { ..delay, length: max(delay.length, 120) })
    }

    wait_for(first, "settled")
    var process = first
    if is_restarted {
      expect finish(first, 1s) == 0
      process = start_command("project.json out --max-stale 1h --warm")
      wait_for(process, "settled")
    }

    // The model leaves out the few milliseconds that it takes to print and to start a step.
    is_canceled = is_canceled_after(process, 1ms * ms)
    (most_done, whole) = progress(steps, 1ms * ms + 20ms)
    (least_done, _) = progress(steps, 1ms * ms - 20ms)
    if (most_done + 20ms) * 4 < whole * 3 { expect is_canceled }
    if delays.is_empty() and (least_done - 20ms) * 4 > whole * 3 { expect not is_canceled }
  })
}

test "the time that a step waits for keepup doesn't make its own chain look nearly done"
    with scenarios {
  tool = Tool { before: 1, amount: :picture, after: 4 }
  with_keepup([tool.step(none)], "--max-stale 1h", process => {
    wait_for(process, "settled")
    change(process, "theme")
    hold_up(process, Delay { after: 50, length: 500, is_suspended: true })
    change(process, "theme")
    pause(100ms)
    expect process.stdout().contains("canceled a.en.s 2")
  })
}
