// These tests stop the real main by signals, on a simulated machine. test/stopping.py sends real
// ones.
import io
import sockets
import system
import tasks
import unix
import server/scenarios { HostProcess, process_with_pid, start_command }
import ./harness { page_has, pause, read_shown, settle_at, stall, wait_for, writing }
import ./main as keepup

const screens: List<Text> = ["a", "b", "c"]

// The first step is the same work for every screen, so chains also wait for each other's runs.
const project_file = `
  {
    "screens": ["a", "b", "c"], "languages": ["en"], "sizes": ["s"], "reads": ["theme", "{screen}"],
    "steps": [
      {"name": "words", "run": "words", "reads": ["theme"]},
      {"name": "draw", "run": "draw", "reads": ["{screen}"]}
    ],
    "extension": "txt"
  }
  `

shared port Steps = Register { add, pids }

type Register { started: List<Int> = [] }

fn Register.add(edit self, pid: Int) { @started.push(pid) }
fn Register.pids(self) -> List<Int> { copy @started }

with Steps = Register {}

// Prints its input and the theme, if it has that, and later the rest of its picture. An obliging
// tool leaves the rest out when it's told to stop, and exits with 0.
fn run_step(is_obliging: Bool) -> u8 {
  Steps.add(Process.pid())
  theme = io.read_text("theme") catch io.Error { reason: :missing, .. } { "" }
  io.write_stdout(concat([io.read_stdin(), "<{theme}"]))
  work = if is_obliging {
    sockets.until_signal([:int, :term, :hup], 1h, () => tasks.sleep(100ms)).0
  } else {
    tasks.sleep(100ms)
  }

  if work is :woke { io.write_stdout(">") }
  0
}

fn picture_of(theme: Str) -> Text { "<{theme}><>" }

// Starts keepup, and waits until every preview is red, at revision 1.
fn with_keepup(is_obliging: Bool, scene: fn(HostProcess)) {
  scenarios.run(
    keepup.main,
    autostart: false,
    files: [("project.json", project_file), ("design/theme", "red")],
    other_programs: _ => run_step(is_obliging) catch e { io.report(4, "{e}") },
    () => {
      process = start_command("project.json out --import design --jobs 2")
      settle_at(process, 1)
      scene(process)
    },
  )
}

fn pictures() -> List<Text?> {
  screens.map(screen => read_shown("{screen}.en.s/preview.txt"))
}

fn expect_warm_start_to_show(theme: Str) {
  expect scenarios.run_command("project.json out --warm").exit_code == 0
  expect pictures() == List.filled(3, some(picture_of(theme)))
}

table Request | signal: unix.SignalKind | exit_code: Int {
  interrupt   | :int                    | 130
  terminate   | :term                   | 143
  hang_up     | :hup                    | 129
}

type Millis = Int where 0 <= it <= 300

// A call that was stalled goes on up to a second after the stall has ended.
const time_to_resume = 1s

// Has keepup take a second over this edit. It then reads its pipes for longer in the next round.
fn write_slowly(process: HostProcess, theme: Str) {
  stall("out/.keepup/files")
  process.type_text(writing("theme", theme))
  pause(100ms)
  stall(none)
  wait_for(process, "revision 2", interval: 1ms)
}

test "whenever keepup and then its steps are signaled, every picture is whole, now and later" (
  request: Request,
  is_obliging: Bool,
  was_busy: Bool,
  delay: Millis,
) with scenarios {
  with_keepup(is_obliging, process => {
    if was_busy {
      write_slowly(process, "blue")
    } else {
      process.type_text(writing("theme", "blue"))
    }

    for _ in 0..=delay / 10 {
      pause(10ms)
      process.type_text("\n")
    }

    pause(1ms * (delay % 10))
    process.signal(request.signal)
    for pid in Steps.pids() { process_with_pid(pid).signal(request.signal) }

    expect process.wait_for_exit(1s) == request.exit_code and process.stderr() == ""
    for picture in pictures() {
      expect picture == picture_of("red") or picture == picture_of("blue")
    }

    expect_warm_start_to_show("blue")
  })
}

test "a signal keeps an edit that takes ten seconds to save" with scenarios {
  with_keepup(false, process => {
    stall("out/.keepup/files")
    process.type_text(writing("theme", "blue"))
    pause(500ms)
    process.signal(:term)
    pause(10s)
    stall(none)
    expect process.wait_for_exit(time_to_resume + 1s) == 143 and process.stderr() == ""
    expect page_has("Revision 2</h1>\n<p>0 of 3 previews are up to date. keepup has stopped.")
    expect_warm_start_to_show("blue")
  })
}

table Chore | folder: Text {
  saving    | "out/.keepup/files"
  copying   | "out/.keepup/work"
  keeping   | "out/.keepup/kept"
  showing   | "out/revisions"
}

// The simulated disk never answers a listing that it has stalled for much longer than this.
type Minutes = Int where 0 <= it <= 6

fn lines_read() -> Int {
  Stdin.read.calls.sum(call => if call.result is some(:ok(bytes)) {
    bytes.count(byte => byte == '\n')
  } else {
    0
  })
}

test "whatever holds keepup up, a signal keeps each line that it read, and the page is right" (
  request: Request,
  idle: Millis,
  chore: Chore,
  delay: Millis,
  busy: Minutes,
) with scenarios {
  with_keepup(false, process => {
    process.type_text(writing("theme", "blue"))
    pause(1ms * idle)
    stall(chore.folder)
    process.type_text(writing("theme", "pink") + writing("theme", "green") + `{"write":{"theme":"`)
    pause(2ms * delay)
    process.signal(request.signal)
    pause(1m * busy)
    stall(none)
    expect process.wait_for_exit(time_to_resume + 1s) == request.exit_code
      and process.stderr() == ""

    lines = lines_read()
    theme = ["red", "blue", "pink", "green"][lines]
    current = pictures().count(picture => picture == picture_of(theme))
    expect page_has("Revision {1 + lines}</h1>\n<p>{current} of 3 previews are up to date.")
    expect page_has("keepup has stopped.") and not page_has("http-equiv")
    expect_warm_start_to_show(theme)
  })
}

test "a terminal that hangs up loses none of its last lines" with scenarios {
  with_keepup(false, process => {
    write_slowly(process, "pink")
    Stdin.read.answer_next(:ok(writing("theme", "blue").into_bytes()))
    Stdin.read.answer_next(:failed(:closed))
    process.type_text("\n")
    expect process.wait_for_exit(1s) == 2
    expect_warm_start_to_show("blue")
  })
}
