// These tests run reusable steps through the real main, on a simulated machine.
// test/reuse.py runs them through a real shell.
import io
import json { Json }
import sim
import sockets
import system
import tasks
import unix
import server/scenarios { HostProcess, main_host, start_command, write_file }
import ./harness {
  finish, page_has, pause, read_shown, reported, revision_shown, settle_at, writing,
}
import ./main as keepup

// A step's `run` is its name and how many milliseconds it takes.
data Step { name: Text, run: Text, reads: List<Text>? }

data Plan {
  screens: List<Text> = ["a"],
  languages: List<Text> = ["en"],
  sizes: List<Text> = ["s", "l"],
  reads: List<Text> = ["screens/\{screen}", "words/\{language}", "sizes/\{size}", "theme"],
  steps: List<Step>,
  extension: Text = "txt",
}

Plan is Json

fn step(name: Str, time: Duration, reads: [Str]) -> Step {
  Step { name, run: "{name} {time.ms()}", reads: reads.map(path => Text(path)) }
}

fn three_steps(wording_time: Duration) -> List<Step> {
  [
    step("wording", wording_time, [`screens/{screen}`, `words/{language}`]),
    step("layout", 200ms, [`sizes/{size}`]),
    step("drawing", 300ms, ["theme"]),
  ]
}

table File | path: Str   | first: Str {
  a        | "screens/a" | "a"
  b        | "screens/b" | "b"
  en       | "words/en"  | "en"
  de       | "words/de"  | "de"
  s        | "sizes/s"   | "s"
  l        | "sizes/l"   | "l"
  theme    | "theme"     | "red"
}

// A run of a step. `work` has all that it was given, and `beside` has that of the others alive.
data Visit { pid: Int, step: Text, work: Text, beside: List<Text> }

port Witness {
  note(visit: Visit)
  visits() -> List<Visit>
  set_tool(text: Str)
  tool() -> Text
}

shared type Notebook { visits: List<Visit> = [], tool_text: Text = "" }

Notebook is Witness {
  fn note(edit self, visit: Visit) { @visits.push(visit) }
  fn visits(self) -> List<Visit> { copy @visits }
  fn set_tool(edit self, text: Str) { @tool_text = text }
  fn tool(self) -> Text { copy @tool_text }
}

with Witness = Notebook {}

// Prints its input, each of its files up to any #, and the tool as that was when the step began. It
// fails if a file or the tool says BAD. It ignores SIGTERM if a file says stubborn, and takes ten
// times as long if one says slow.
fn run_step() -> u8 {
  tool = Witness.tool()
  (name, some(digits)) = Env.args()[1].cut(' ') else panic("it has a time")
  usual_time = 1ms * (digits.to_int() else panic("it's a number"))
  input = io.read_stdin().utf8_lossy()
  paths = io.walk(".", _ => true).filter(entry => entry.stat.kind is :file).map(entry => entry.name)
  texts = paths.map(path => io.read_text(system.any_path(path)))
  variables = [
    Env.get("PREVIEW_SCREEN") else "-",
    Env.get("PREVIEW_LANGUAGE") else "-",
    Env.get("PREVIEW_SIZE") else "-",
    Env.get("PREVIEW_REVISION") else "-",
  ]
  work = "{name} {input} {paths} {texts} {variables.map(value => "{value}")}"
  beside = Witness.visits().filter(visit => Process.is_alive(visit.pid)).map(visit => visit.work)
  Witness.note(Visit { pid: Process.pid(), step: name, work, beside })

  time = if texts.has("slow") { usual_time * 10 } else { usual_time }
  if texts.has("stubborn") {
    _ = sockets.ignore_signals([:term], () => tasks.sleep(time))
  } else {
    _ = tasks.sleep(time)
  }

  if texts.has("BAD") or tool == "BAD" { return 3 }
  io.write_stdout(input + texts.map(text => "[{text.cut('#').0}]").join("") + tool)
  0
}

fn with_plan(plan: Plan, scene: fn()) {
  scenarios.run(
    keepup.main,
    autostart: false,
    other_programs: _ => run_step() catch e { io.report(4, "{e}") },
    () => {
      write_file("project.json", json.encode(plan))
      for file in File.all { write_file("design/{file.path}", file.first) }
      scene()
    },
  )
}

fn start(options: Str = "") -> HostProcess {
  start_command("project.json out --import design {options}".trim())
}

fn runs_of(name: Str) -> Int { Witness.visits().count(visit => visit.step == name) }

test "a chain waits for work that's already running" with scenarios {
  with_plan(Plan { steps: three_steps(1s) }, () => {
    process = start()
    expect finish(process) == 0 and runs_of("wording") == 1
    expect reported(process.stdout(), "reused") == ["a.en.l 1 wording"]
    expect read_shown("a.en.l/preview.txt") == "[a][en][l][red]"
  })
}

test "a waiting chain keeps its job" with scenarios {
  with_plan(Plan { languages: ["en", "de"], steps: three_steps(1s) }, () => {
    process = start("--jobs 2")
    pause(900ms)
    expect reported(process.stdout(), "started") == ["a.en.s 1", "a.en.l 1"]
      and runs_of("wording") == 1
  })
}

test "canceling the chain that runs the work, or one that waits, harms no other" with scenarios {
  (edited, other) = each((File.s, File.l), (File.l, File.s))
  screen = each("a", "stubborn")
  with_plan(Plan { steps: three_steps(1s) }, () => {
    write_file("design/screens/a", screen)
    process = start()
    pause(300ms)
    process.type_text(writing(edited.path, "new"))
    expect finish(process) == 0
    expect reported(process.stdout(), "canceled") == ["a.en.{edited.name} 1"]
    expect Set.of(reported(process.stdout(), "built"))
      == Set.of(["a.en.{other.name} 1", "a.en.{edited.name} 2"])
    expect read_shown("a.en.{other.name}/preview.txt") == "[{screen}][en][{other.name}][red]"
    expect read_shown("a.en.{edited.name}/preview.txt") == "[{screen}][en][new][red]"
    expect runs_of("wording") == if edited is :s { 2 } else { 1 }
  })
}

test "the waiting chains show the error of a run that fails or times out" with scenarios {
  (screen, timeout, error) = each(
    ("BAD", "1m", "wording failed with exit code 3\n"),
    ("a", "500ms", "wording took longer than 500ms\n"),
  )
  with_plan(Plan { steps: three_steps(1s) }, () => {
    write_file("design/screens/a", screen)
    process = start("--timeout {timeout}")
    expect finish(process) == 1 and runs_of("wording") == 1
    expect reported(process.stdout(), "reused").is_empty()
    for name in ["a.en.s", "a.en.l"] { expect read_shown("{name}/error.txt") == error }
  })
}

test "a canceled chain's finished steps are kept, and the one that was stopped isn't"
    with scenarios {
  sim.set_max_delay(0ms)
  with_plan(Plan { sizes: ["s"], steps: three_steps(1s) }, () => {
    process = start()
    pause(1200ms)  // The first chain starts after a tick of 100 ms.
    process.type_text(writing("theme", "blue"))
    expect finish(process) == 0 and reported(process.stdout(), "reused") == ["a.en.s 2 wording"]
    expect ["wording", "layout", "drawing"].map(name => runs_of(name)) == [1, 2, 1]
  })
}

fn two_steps(first: Duration, second: Duration) -> Plan {
  Plan {
    sizes: ["s"],
    steps: [step("first", first, [`screens/{screen}`]), step("second", second, ["theme"])],
  }
}

test "later chains go by the time that a reused step's real run took" with scenarios {
  sim.set_max_delay(0ms)
  (delay, built) = each((1250ms, "1 2 3 4"), (750ms, "1 2 4"))
  with_plan(two_steps(1500ms, 500ms), () => {
    process = start("--nearly-done 50 --max-stale 1h")
    settle_at(process, 1)
    process.type_text(writing("theme", "blue"))
    settle_at(process, 2)
    expect reported(process.stdout(), "reused") == ["a.en.s 2 first"]

    process.type_text(writing("screens/a", "one"))
    pause(delay)
    process.type_text(writing("screens/a", "two"))
    expect finish(process) == 0
    expect reported(process.stdout(), "built").join(" ").replace("a.en.s ", "") == built
  })
}

test "a chain that has just reused a long run is nearly done" with scenarios {
  (screen, canceled) = each(("slow", 0), ("quick", 1))
  with_plan(two_steps(400ms, 1s), () => {
    write_file("design/screens/a", screen)
    process = start("--max-stale 1h")
    settle_at(process, 1)
    process.type_text(writing("screens/a", "other"))
    settle_at(process, 2)

    process.type_text(`{"write":{"screens/a":"` + screen + `","theme":"blue"}}` + "\n")
    pause(200ms)
    process.type_text(writing("theme", "green"))
    expect finish(process) == 0 and reported(process.stdout(), "canceled").size == canceled
  })
}

test "a chain that waits is as far along as the run that it waits for" with scenarios {
  with_plan(Plan { steps: three_steps(4s) }, () => {
    process = start("--nearly-done 50 --max-stale 1h")
    settle_at(process, 1)

    // The second preview's chain is canceled early, and its next one joins the first one's run.
    process.type_text(writing("screens/a", "new"))
    pause(2s)
    process.type_text(writing("sizes/l", "one"))
    pause(1s)
    process.type_text(writing("sizes/l", "two"))
    expect finish(process) == 0 and reported(process.stdout(), "canceled") == ["a.en.l 2"]
    expect reported(process.stdout(), "built").has("a.en.l 3")
  })
}

test "a warm start knows how long the kept outputs' runs took" with scenarios {
  with_plan(two_steps(1500ms, 500ms), () => {
    expect finish(start()) == 0
    process = start("--warm --nearly-done 50 --max-stale 1h")
    settle_at(process, 2)
    expect reported(process.stdout(), "reused").size == 2

    process.type_text(writing("screens/a", "one"))
    pause(500ms)
    process.type_text(writing("screens/a", "two"))
    pause(1250ms)
    process.type_text(writing("screens/a", "three"))
    expect finish(process) == 0 and reported(process.stdout(), "canceled") == ["a.en.s 3"]
  })
}

test "a start that's refused discards nothing" with scenarios {
  with_plan(Plan { steps: three_steps(1s) }, () => {
    process = start()
    settle_at(process, 1)
    expect finish(start()) == 2 and finish(process) == 0
    expect finish(start_command("project.json out --import nowhere")) == 2
    expect finish(start("--warm")) == 0 and Witness.visits().size == 5
  })
}

test "kept outputs give their room to a step that needs it" with scenarios {
  with_plan(two_steps(100ms, 100ms), () => {
    write_file("design/theme", "x".repeat(20_000))
    process = start()
    settle_at(process, 1)

    // The next picture only has room once the last one's kept copy has gone.
    main_host().edit_disk(disk => { disk.free_bytes = 50_000 })
    process.type_text(writing("screens/a", "new"))
    expect finish(process) == 0 and read_shown("a.en.s/preview.txt")?.size == 20_007
  })
}

const refresh_line = `{"refresh":true}` + "\n"

fn change_tool(process: HostProcess, text: Str) {
  Witness.set_tool(text)
  process.type_text(refresh_line)
}

const all_new = "[a][en]new[s]new[red]new"

test "a refresh cancels outdated chains, and a preview shows what it did meanwhile" with scenarios {
  with_plan(Plan { sizes: ["s"], steps: three_steps(1s) }, () => {
    process = start()
    settle_at(process, 1)
    process.type_text(writing("screens/a", "b"))
    pause(300ms)
    process.type_text(writing("screens/a", "a"))
    change_tool(process, "new")
    pause(1s)
    expect reported(process.stdout(), "canceled") == ["a.en.s 2"]
    expect read_shown("a.en.s/preview.txt") == "[a][en][s][red]"
    expect finish(process) == 0 and read_shown("a.en.s/preview.txt") == all_new
  })
}

test "a run that spans a refresh serves the chains that waited for it, and isn't kept"
    with scenarios {
  with_plan(Plan { steps: three_steps(1s) }, () => {
    process = start("--max-stale 0s")
    pause(500ms)
    change_tool(process, "new")
    expect finish(process) == 0 and runs_of("wording") == 2
    expect reported(process.stdout(), "reused").has("a.en.l 1 wording")
    expect read_shown("revisions/a.en.s.1/preview.txt") == "[a][en][s]new[red]new"
    expect read_shown("a.en.s/preview.txt") == all_new
  })
}

test "a new chain takes neither the output nor the error of a run from before a refresh"
    with scenarios {
  old_tool = each("old", "BAD")
  plan = Plan {
    steps: [step("drawing", 3s, ["theme"]), Step { name: "size", run: "size 1", reads: none }],
  }

  with_plan(plan, () => {
    process = start("--max-stale 0s")
    settle_at(process, 1)

    // With nothing kept, an edit has just a.en.l run the drawing that both previews need.
    main_host().run_function(() => io.remove_tree("out/.keepup/kept") catch e { panic("{e}") })
    Witness.set_tool(old_tool)
    process.type_text(writing("sizes/l", "xl"))
    pause(1s)
    change_tool(process, "new")
    expect finish(process) == 0 and runs_of("drawing") == 3
    expect reported(process.stdout(), "failed").size == if old_tool == "BAD" { 1 } else { 0 }
    for name in ["a.en.s", "a.en.l"] {
      expect read_shown("{name}/preview.txt") is some(text) and text.starts_with("[red]new[a]")
    }
  })
}

// What a step of the model reads. `plain` has no list.
type Reads = plain | nothing | wording | size | theme | folders

fn Reads.step(self, name: Str) -> Step {
  match self {
    :plain => Step { name, run: "{name} 400", reads: none }
    :nothing => step(name, 400ms, [])
    :wording => step(name, 400ms, [`screens/{screen}`, `words/{language}`])
    :size => step(name, 400ms, [`sizes/{size}`])
    :theme => step(name, 400ms, ["theme"])
    :folders => step(name, 400ms, ["words", "sizes"])
  }
}

// Lists the files that the step is given, in the order of their paths.
fn Reads.files(self, language: File, size: File) -> List<File> {
  match self {
    :plain => [:a, size, :theme, language]
    :nothing => []
    :wording => [:a, language]
    :size => [size]
    :theme => [:theme]
    :folders => [size, language]
  }
}

const model_previews: List<(File, File)> = [(:en, :s), (:en, :l), (:de, :s), (:de, :l)]

// A plain model, which keeps every revision and runs every step afresh.
data Model {
  steps: [Reads; 3],
  designs: List<Map<File, Text>>,
  // The revisions that were refreshes. Each brought a new tool, which prints that number.
  refreshes: List<Int> = [],
}

fn Model.new(steps: [Reads; 3]) -> Model {
  Model { steps, designs: [Map.of(File.all, file => (file, Text(file.first)))] }
}

// The first and last steps share a name, so the same work may be needed at different positions.
const step_names: List<Text> = ["outer", "inner", "outer"]

fn Model.plan(self) -> Plan {
  Plan { languages: ["en", "de"], steps: List.filled_by(3, at => @steps[at].step(step_names[at])) }
}

fn Model.revise(edit self, changes: [(File, Str)]) {
  var next = copy @designs[@designs.size - 1]
  for (file, text) in changes { next[file] = text }
  @designs.push(next)
}

fn Model.tool_at(self, revision: Int) -> Text {
  if @refreshes.last_where(refresh => refresh <= revision) is some(found) {
    "({found})"
  } else {
    ""
  }
}

// Returns the file that a preview of this revision has, and its text.
fn Model.afresh(self, language: File, size: File, revision: Int) -> (Text, Text) {
  var printed = ""
  for at, reads in @steps {
    for file in reads.files(language, size) {
      text = @designs[revision - 1][file]
      if text == "BAD" {
        return ("error.txt", "{step_names[at]} failed with exit code 3\n")
      }

      printed.add("[{text.cut('#').0}]")
    }

    printed.add(@tool_at(revision))
  }

  ("preview.txt", printed)
}

// Expects that each preview shows just what its revision gives, or what the latest one does.
fn Model.look(self, is_settled: Bool) {
  for (language, size) in model_previews {
    name = "a.{language.name}.{size.name}"
    revision = revision_shown(name) else {
      expect not is_settled
      continue
    }

    (file, text) = @afresh(language, size, revision)
    var shown = read_shown("revisions/{name}.{revision}/{file}") else "nothing"

    // A chain that was running at a refresh may have used the newer tool too, but none an older
    // one.
    for later in @refreshes.filter(refresh => refresh > revision) {
      shown = shown.replace(@tool_at(later), @tool_at(revision))
    }

    expect shown == text
    if is_settled {
      expect @refreshes.all(refresh => refresh <= revision)
      expect (file, text) == @afresh(language, size, @designs.size)
    }
  }
}

// Expects that each chain reuses steps only between its start and its one ending.
fn expect_orderly_log(process: HostProcess) {
  var running = Set<Text>()
  for line in process.stdout().lines() {
    [word, preview, revision, ..] = line.words().list() else continue
    chain = "{preview} {revision}"
    match word {
      "started" => expect running.add(chain)
      "reused" => expect running.has(chain)
      "built" | "failed" | "canceled" => expect running.swap_remove(chain)
      else => {}
    }
  }
}

table Contents | text: Str {
  red          | "red"
  blue         | "blue"
  commented    | "red#note"
  bad          | "BAD"
  stubborn     | "stubborn"
}

type Jobs = Int where 1 <= it <= 4
type Tenths = Int where 0 <= it <= 20
type Action = write(File, Contents) | idle(Tenths) | kill(is_warm: Bool) | refresh
type Actions = List<Action> where it.size <= 16

// Plays the actions, and judges the previews after each of them and at the end.
fn play(steps: [Reads; 3], options: Str, actions: [Action]) {
  var model = Model.new(steps), process = start(options)
  for action in actions {
    pause(300ms)
    match action {
      :write(file, contents) => {
        model.revise([(file, contents.text)])
        process.type_text(writing(file.path, contents.text))
      }
      :idle(tenths) => pause(100ms * tenths)
      :refresh => {
        model.revise([])
        model.refreshes.push(model.designs.size)
        change_tool(process, model.tool_at(model.designs.size))
      }
      :kill(is_warm) => {
        process.signal(:kill)
        expect process.wait_for_exit(1s) is not none
        expect_orderly_log(process)
        model.revise([])
        process = start_command("project.json out {options}{if is_warm { " --warm" } else { "" }}")
      }
    }

    model.look(is_settled: false)
  }

  expect finish(process) is some(0 | 1) and process.stderr() == ""
  expect_orderly_log(process)
  model.look(is_settled: true)
}

// A refresh lets the same work run twice, even at once, so it has a test of its own below.
test "whatever is edited, canceled or killed, a preview is what running every step would give" (
  steps: [Reads; 3],
  jobs: Jobs,
  actions: Actions,
) with scenarios {
  set_time_limit(120s)
  with_plan(Model.new(steps).plan(), () => {
    play(steps, "--jobs {jobs} --nearly-done 100", actions.filter(action => action is not :refresh))
    for visit in Witness.visits() {
      expect visit.beside.size < jobs and not visit.beside.has(visit.work)
    }
  })
}

test "if nothing is stopped, no work that succeeds is done twice" (
  steps: [Reads; 3],
  jobs: Jobs,
  actions: Actions,
) with scenarios {
  set_time_limit(120s)
  with_plan(Model.new(steps).plan(), () => {
    edits = actions.filter(action => action is :write(_, _) | :idle(_))
    play(steps, "--jobs {jobs} --max-stale 0s", edits)
    works = Witness.visits().map(visit => visit.work).filter(work => not work.contains("BAD"))
    expect Set.of(works).size == works.size
  })
}

test "whenever the tool is changed and refreshed, no later revision has the old one's work" (
  steps: [Reads; 3],
  jobs: Jobs,
  may_cancel: Bool,
  actions: Actions,
) with scenarios {
  set_time_limit(120s)
  with_plan(Model.new(steps).plan(), () => {
    max_stale = if may_cancel { "5s" } else { "0s" }
    play(steps, "--jobs {jobs} --max-stale {max_stale}", actions)
    for visit in Witness.visits() { expect visit.beside.size < jobs }
  })
}

test "after a crash, a power cut or a bad disk, a warm start shows the right previews"
    with scenarios {
  set_time_limit(120s)
  steps: [Reads; 3] = [:wording, :size, :theme]
  with_plan(Model.new(steps).plan(), () => {
    expect finish(start()) == 0
    write_file("design/words/de", "new")
    _ = simulate(() => scenarios.run_command("project.json out --import design --warm"))

    // A fault may fail a chain, whose error then takes the picture's place.
    for name in ["s", "l"] {
      words = if read_shown("a.de.{name}/revision") == "1\n" { "de" } else { "new" }
      expect read_shown("a.de.{name}/preview.txt") == "[a][{words}][{name}][red]"
        or read_shown("a.de.{name}/error.txt") is not none
    }

    expect finish(start("--warm")) == 0
    for name in ["s", "l"] {
      expect read_shown("a.en.{name}/preview.txt") == "[a][en][{name}][red]"
      expect read_shown("a.de.{name}/preview.txt") == "[a][new][{name}][red]"
    }
  })
}

// Builds the one preview with the old tool, and makes sure that a power cut leaves what's kept.
fn with_old_outputs(scene: fn()) {
  with_plan(Plan { sizes: ["s"], steps: three_steps(100ms) }, () => {
    expect finish(start()) == 0
    main_host().run_function(() => io.sync_tree("out") catch e { panic("{e}") })
    Witness.set_tool("new")
    scene()
  })
}

// Revision 2 is a warm start, and 3 its refresh, so the next start is 4 just if that was saved.
fn expect_refresh_to_last(printed: Str) {
  expect finish(start_command("project.json out --warm")) == 0
  is_saved = read_shown("a.en.s/revision") == "4\n"
  expect is_saved or not printed.contains("revision 3")
  if is_saved { expect read_shown("a.en.s/preview.txt") == all_new }
}

test "after a crash, a power cut or a bad disk, a refresh that was saved has discarded for good"
    with scenarios {
  set_time_limit(120s)
  with_old_outputs(() => {
    var printed = ""
    simulate(() => {
      printed = scenarios.run_command("project.json out --warm", input: refresh_line).stdout
    })

    expect_refresh_to_last(printed)
  })
}

test "a refresh that can't discard the outputs stops keepup, and isn't saved" with scenarios {
  with_old_outputs(() => {
    process = start("--warm")
    settle_at(process, 2)
    main_host().edit_disk(disk => { disk.failing_changes = [0] })
    process.type_text(refresh_line)
    expect process.wait_for_exit(1s) == 2 and not process.stderr().contains("refused")
    expect process.stdout().ends_with("settled at revision 2\n")
    expect page_has("0 of 1 preview")
    expect finish(start("--warm")) == 0 and read_shown("a.en.s/revision") == "3\n"
  })
}
