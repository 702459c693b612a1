// These tests run reusable steps through the real main, on a simulated machine.
// test/reuse.py runs them through a real shell.
import io
import json { Json }
import sim
import sockets
import system
import tasks
import unix
import server/scenarios { HostProcess, becomes_true, main_host, start_command, write_file }
import ./main as keepup

// A step's `run` is its name and how many milliseconds it takes.
data Step { name: Text, run: Text, reads: List<Text>? }

data Plan {
  screens: List<Text> = ["a"],
  languages: List<Text> = ["en"],
  sizes: List<Text> = ["s", "l"],
  reads: List<Text> = ["screens/\{screen}", "words/\{language}", "sizes/\{size}", "theme"],
  steps: List<Step>,
  extension: Text = "txt",
}

Plan is Json

fn step(name: Str, time: Duration, reads: [Str]) -> Step {
  Step { name, run: "{name} {time.ms()}", reads: reads.map(path => Text(path)) }
}

fn three_steps(wording_time: Duration) -> List<Step> {
  [
    step("wording", wording_time, [`screens/{screen}`, `words/{language}`]),
    step("layout", 200ms, [`sizes/{size}`]),
    step("drawing", 300ms, ["theme"]),
  ]
}

table File | path: Str   | first: Str {
  a        | "screens/a" | "a"
  b        | "screens/b" | "b"
  en       | "words/en"  | "en"
  de       | "words/de"  | "de"
  s        | "sizes/s"   | "s"
  l        | "sizes/l"   | "l"
  theme    | "theme"     | "red"
}

// A run of a step. `work` has all that it was given.
data Visit { pid: Int, step: Text, work: Text }

port Witness {
  note(visit: Visit)
  visits() -> List<Visit>
}

shared type Notebook { visits: List<Visit> = [] }

Notebook is Witness {
  fn note(edit self, visit: Visit) { @visits.push(visit) }
  fn visits(self) -> List<Visit> { copy @visits }
}

with Witness = Notebook {}

// Prints its input, and then each of its files up to any #. It fails if one says BAD, ignores
// SIGTERM if one says stubborn, and takes ten times as long if one says slow.
fn run_step() -> u8 {
  (name, some(digits)) = Env.args()[1].cut(' ') else panic("it has a time")
  usual_time = 1ms * (digits.to_int() else panic("it's a number"))
  input = io.read_stdin().utf8_lossy()
  paths = io.walk(".", _ => true).filter(entry => entry.stat.kind is :file).map(entry => entry.name)
  texts = paths.map(path => io.read_text(system.any_path(path)))
  work = "{name} {input} {paths} {texts} {Env.get("PREVIEW_REVISION") else ""}"
  Witness.note(Visit { pid: Process.pid(), step: name, work })

  time = if texts.has("slow") { usual_time * 10 } else { usual_time }
  if texts.has("stubborn") {
    _ = sockets.ignore_signals([:term], () => tasks.sleep(time))
  } else {
    _ = tasks.sleep(time)
  }

  if texts.has("BAD") { return 3 }
  io.write_stdout(input + texts.map(text => "[{text.cut('#').0}]").join(""))
  0
}

fn with_plan(plan: Plan, scene: fn()) {
  scenarios.run(
    keepup.main,
    autostart: false,
    other_programs: _ => run_step() catch e { panic("{e}") },
    () => {
      write_file("project.json", json.encode(plan))
      for file in File.all { write_file("design/{file.path}", file.first) }
      scene()
    },
  )
}

fn start(options: Str = "") -> HostProcess {
  start_command("project.json out --import design {options}".trim())
}

fn write(process: HostProcess, file: File, text: Str) {
  process.type_text(`{"write":{"` + file.path + `":"` + text + `"}}` + "\n")
}

fn pause(time: Duration) { _ = tasks.sleep(time) }

fn settle_at(process: HostProcess, revision: Int) {
  expect becomes_true(5m, () => process.stdout().ends_with("settled at revision {revision}\n"))
}

fn finish(process: HostProcess) -> Int? {
  process.close_input()
  process.wait_for_exit(5m)
}

// Lists the rest of each printed line that begins with this word.
fn reported(process: HostProcess, word: Str) -> List<Text> {
  process.stdout().lines().filter_map(line => copy line.strip_prefix("{word} "))
}

fn read_shown(path: Str) -> Text? {
  main_host().run_function(() => {
    io.read_text(system.any_path("out/{path}")) catch e {
      if e.reason is :missing { none } else { panic("{e}") }
    }
  })
}

fn runs_of(name: Str) -> Int { Witness.visits().count(visit => visit.step == name) }

test "a chain waits for work that's already running" with scenarios {
  with_plan(Plan { steps: three_steps(1s) }, () => {
    process = start()
    expect finish(process) == 0 and runs_of("wording") == 1
    expect reported(process, "reused") == ["a.en.l 1 wording"]
    expect read_shown("a.en.l/preview.txt") == "[a][en][l][red]"
  })
}

test "a waiting chain keeps its job" with scenarios {
  with_plan(Plan { languages: ["en", "de"], steps: three_steps(1s) }, () => {
    process = start("--jobs 2")
    pause(900ms)
    expect reported(process, "started") == ["a.en.s 1", "a.en.l 1"] and runs_of("wording") == 1
  })
}

test "canceling the chain that runs the work, or one that waits, harms no other" with scenarios {
  (edited, other) = each((File.s, File.l), (File.l, File.s))
  screen = each("a", "stubborn")
  with_plan(Plan { steps: three_steps(1s) }, () => {
    write_file("design/screens/a", screen)
    process = start()
    pause(300ms)
    write(process, edited, "new")
    expect finish(process) == 0
    expect reported(process, "canceled") == ["a.en.{edited.name} 1"]
    expect Set.of(reported(process, "built"))
      == Set.of(["a.en.{other.name} 1", "a.en.{edited.name} 2"])
    expect read_shown("a.en.{other.name}/preview.txt") == "[{screen}][en][{other.name}][red]"
    expect read_shown("a.en.{edited.name}/preview.txt") == "[{screen}][en][new][red]"
    expect runs_of("wording") == if edited is :s { 2 } else { 1 }
  })
}

test "the waiting chains show the error of a run that fails or times out" with scenarios {
  (screen, timeout, error) = each(
    ("BAD", "1m", "wording failed with exit code 3\n"),
    ("a", "500ms", "wording took longer than 500ms\n"),
  )
  with_plan(Plan { steps: three_steps(1s) }, () => {
    write_file("design/screens/a", screen)
    process = start("--timeout {timeout}")
    expect finish(process) == 1 and runs_of("wording") == 1
    expect reported(process, "reused").is_empty()
    for name in ["a.en.s", "a.en.l"] { expect read_shown("{name}/error.txt") == error }
  })
}

test "a canceled chain's finished steps are kept, and the one that was stopped isn't"
    with scenarios {
  sim.set_max_delay(0ms)
  with_plan(Plan { sizes: ["s"], steps: three_steps(1s) }, () => {
    process = start()
    pause(1200ms)  // The first chain starts after a tick of 100 ms.
    write(process, :theme, "blue")
    expect finish(process) == 0 and reported(process, "reused") == ["a.en.s 2 wording"]
    expect ["wording", "layout", "drawing"].map(name => runs_of(name)) == [1, 2, 1]
  })
}

fn two_steps(first: Duration, second: Duration) -> Plan {
  Plan {
    sizes: ["s"],
    steps: [step("first", first, [`screens/{screen}`]), step("second", second, ["theme"])],
  }
}

test "later chains go by the time that a reused step's real run took" with scenarios {
  sim.set_max_delay(0ms)
  (delay, built) = each((1250ms, "1 2 3 4"), (750ms, "1 2 4"))
  with_plan(two_steps(1500ms, 500ms), () => {
    process = start("--nearly-done 50 --max-stale 1h")
    settle_at(process, 1)
    write(process, :theme, "blue")
    settle_at(process, 2)
    expect reported(process, "reused") == ["a.en.s 2 first"]

    write(process, :a, "one")
    pause(delay)
    write(process, :a, "two")
    expect finish(process) == 0
    expect reported(process, "built").join(" ").replace("a.en.s ", "") == built
  })
}

test "a chain that has just reused a long run is nearly done" with scenarios {
  (screen, canceled) = each(("slow", 0), ("quick", 1))
  with_plan(two_steps(400ms, 1s), () => {
    write_file("design/screens/a", screen)
    process = start("--max-stale 1h")
    settle_at(process, 1)
    write(process, :a, "other")
    settle_at(process, 2)

    process.type_text(`{"write":{"screens/a":"` + screen + `","theme":"blue"}}` + "\n")
    pause(200ms)
    write(process, :theme, "green")
    expect finish(process) == 0 and reported(process, "canceled").size == canceled
  })
}

test "a chain that waits is as far along as the run that it waits for" with scenarios {
  with_plan(Plan { steps: three_steps(4s) }, () => {
    process = start("--nearly-done 50 --max-stale 1h")
    settle_at(process, 1)

    // The second preview's chain is canceled early, and its next one joins the first one's run.
    write(process, :a, "new")
    pause(2s)
    write(process, :l, "one")
    pause(1s)
    write(process, :l, "two")
    expect finish(process) == 0 and reported(process, "canceled") == ["a.en.l 2"]
    expect reported(process, "built").has("a.en.l 3")
  })
}

test "a warm start knows how long the kept outputs' runs took" with scenarios {
  with_plan(two_steps(1500ms, 500ms), () => {
    expect finish(start()) == 0
    process = start("--warm --nearly-done 50 --max-stale 1h")
    settle_at(process, 2)
    expect reported(process, "reused").size == 2

    write(process, :a, "one")
    pause(500ms)
    write(process, :a, "two")
    pause(1250ms)
    write(process, :a, "three")
    expect finish(process) == 0 and reported(process, "canceled") == ["a.en.s 3"]
  })
}

test "a start that's refused discards nothing" with scenarios {
  with_plan(Plan { steps: three_steps(1s) }, () => {
    process = start()
    settle_at(process, 1)
    expect finish(start()) == 2 and finish(process) == 0
    expect finish(start_command("project.json out --import nowhere")) == 2
    expect finish(start("--warm")) == 0 and Witness.visits().size == 5
  })
}
