// The projects that reuse.tests and refresh.tests run, and the stand-in for their steps' shell.
import io
import json { Json }
import sockets
import system
import tasks
import unix
import server/scenarios { HostProcess, start_command, write_file }
import ./harness { pause }
import ./main as keepup

// A step's `run` is its name and how many milliseconds it takes.
pub data Step { name: Text, run: Text, reads: List<Text>? }

pub data Plan {
  screens: List<Text> = ["a"],
  languages: List<Text> = ["en"],
  sizes: List<Text> = ["s", "l"],
  reads: List<Text> = ["screens/\{screen}", "words/\{language}", "sizes/\{size}", "theme"],
  steps: List<Step>,
  extension: Text = "txt",
}

Plan is Json

pub fn step(name: Str, time: Duration, reads: [Str]) -> Step {
  Step { name, run: "{name} {time.ms()}", reads: reads.map(path => Text(path)) }
}

pub fn three_steps(wording_time: Duration) -> List<Step> {
  [
    step("wording", wording_time, [`screens/{screen}`, `words/{language}`]),
    step("layout", 200ms, [`sizes/{size}`]),
    step("drawing", 300ms, ["theme"]),
  ]
}

pub table File | path: Str   | first: Str {
  a            | "screens/a" | "a"
  b            | "screens/b" | "b"
  en           | "words/en"  | "en"
  de           | "words/de"  | "de"
  s            | "sizes/s"   | "s"
  l            | "sizes/l"   | "l"
  theme        | "theme"     | "red"
}

// A run of a step. `work` has all that it was given, and `beside` has that of the others alive.
pub data Visit { pid: Int, step: Text, work: Text, beside: List<Text> }

pub port Witness {
  note(visit: Visit)
  visits() -> List<Visit>
  set_tool(text: Str)
  tool() -> Text
}

pub shared type Notebook { visits: List<Visit> = [], tool_text: Text = "" }

pub fn Notebook.new() -> Notebook { Notebook {} }

pub Notebook is Witness {
  fn note(edit self, visit: Visit) { @visits.push(visit) }
  fn visits(self) -> List<Visit> { copy @visits }
  fn set_tool(edit self, text: Str) { @tool_text = text }
  fn tool(self) -> Text { copy @tool_text }
}

// Prints its input, each of its files up to any #, and the tool as that was when the step began. It
// fails if a file or the tool says BAD. It ignores SIGTERM if a file says stubborn, and takes ten
// times as long if one says slow.
fn run_step() -> u8 {
  tool = Witness.tool()
  (name, some(digits)) = Env.args()[1].cut(' ') else panic("it has a time")
  usual_time = 1ms * (digits.to_int() else panic("it's a number"))
  input = io.read_stdin().utf8_lossy()
  paths = io.walk(".", _ => true).filter(entry => entry.stat.kind is :file).map(entry => entry.name)
  texts = paths.map(path => io.read_text(system.any_path(path)))
  variables = [
    Env.get("PREVIEW_SCREEN") else "-",
    Env.get("PREVIEW_LANGUAGE") else "-",
    Env.get("PREVIEW_SIZE") else "-",
    Env.get("PREVIEW_REVISION") else "-",
  ]
  work = "{name} {input} {paths} {texts} {variables.map(value => "{value}")}"
  beside = Witness.visits().filter(visit => Process.is_alive(visit.pid)).map(visit => visit.work)
  Witness.note(Visit { pid: Process.pid(), step: name, work, beside })

  time = if texts.has("slow") { usual_time * 10 } else { usual_time }
  if texts.has("stubborn") {
    _ = sockets.ignore_signals([:term], () => tasks.sleep(time))
  } else {
    pause(time)
  }

  if texts.has("BAD") or tool == "BAD" { return 3 }
  io.write_stdout(input + texts.map(text => "[{text.cut('#').0}]").join("") + tool)
  0
}

pub fn with_plan(plan: Plan, scene: fn()) {
  scenarios.run(
    keepup.main,
    autostart: false,
    other_programs: _ => run_step() catch e { io.report(4, "{e}") },
    () => {
      write_file("project.json", json.encode(plan))
      for file in File.all { write_file("design/{file.path}", file.first) }
      scene()
    },
  )
}

pub fn start(options: Str = "") -> HostProcess {
  start_command("project.json out --import design {options}".trim())
}

pub fn runs_of(name: Str) -> Int { Witness.visits().count(visit => visit.step == name) }

pub const refresh_line = `{"refresh":true}` + "\n"

pub fn change_tool(process: HostProcess, text: Str) {
  Witness.set_tool(text)
  process.type_text(refresh_line)
}
