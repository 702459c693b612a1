// Plays edits, kills and refreshes, and judges the previews by a model that runs every step afresh.
// It uses none of keepup's own code, so that one slip can't change both.
import server/scenarios { HostProcess, start_command }
import ./harness { finish, pause, read_shown, revision_shown, writing }
import ./plans { File, Plan, Step, change_tool, start, step }

// What a step of the model reads. `plain` has no list.
pub type Reads = plain | nothing | wording | size | theme | folders

fn Reads.step(self, name: Str) -> Step {
  match self {
    :plain => Step { name, run: "{name} 400", reads: none }
    :nothing => step(name, 400ms, [])
    :wording => step(name, 400ms, [`screens/{screen}`, `words/{language}`])
    :size => step(name, 400ms, [`sizes/{size}`])
    :theme => step(name, 400ms, ["theme"])
    :folders => step(name, 400ms, ["words", "sizes"])
  }
}

// Lists the files that the step is given, in the order of their paths.
fn Reads.files(self, language: File, size: File) -> List<File> {
  match self {
    :plain => [:a, size, :theme, language]
    :nothing => []
    :wording => [:a, language]
    :size => [size]
    :theme => [:theme]
    :folders => [size, language]
  }
}

const model_previews: List<(File, File)> = [(:en, :s), (:en, :l), (:de, :s), (:de, :l)]

// A plain model, which keeps every revision and runs every step afresh.
pub data Model {
  steps: [Reads; 3],
  designs: List<Map<File, Text>>,
  // The revisions that were refreshes. Each brought a new tool, which prints that number.
  refreshes: List<Int> = [],
}

pub fn Model.new(steps: [Reads; 3]) -> Model {
  Model { steps, designs: [Map.of(File.all, file => (file, Text(file.first)))] }
}

// The first and last steps share a name, so the same work may be needed at different positions.
const step_names: List<Text> = ["outer", "inner", "outer"]

pub fn Model.plan(self) -> Plan {
  Plan { languages: ["en", "de"], steps: List.filled_by(3, at => @steps[at].step(step_names[at])) }
}

fn Model.revise(edit self, changes: [(File, Str)]) {
  var next = copy @designs[@designs.size - 1]
  for (file, text) in changes { next[file] = text }
  @designs.push(next)
}

fn Model.tool_at(self, revision: Int) -> Text {
  if @refreshes.last_where(refresh => refresh <= revision) is some(found) {
    "({found})"
  } else {
    ""
  }
}

// Returns the file that a preview of this revision has, and its text.
fn Model.afresh(self, language: File, size: File, revision: Int) -> (Text, Text) {
  var printed = ""
  for at, reads in @steps {
    for file in reads.files(language, size) {
      text = @designs[revision - 1][file]
      if text == "BAD" {
        return ("error.txt", "{step_names[at]} failed with exit code 3\n")
      }

      printed.add("[{text.cut('#').0}]")
    }

    printed.add(@tool_at(revision))
  }

  ("preview.txt", printed)
}

// Expects that each preview shows just what its revision gives, or what the latest one does.
fn Model.look(self, is_settled: Bool) {
  for (language, size) in model_previews {
    name = "a.{language.name}.{size.name}"
    revision = revision_shown(name) else {
      expect not is_settled
      continue
    }

    (file, text) = @afresh(language, size, revision)
    var shown = read_shown("revisions/{name}.{revision}/{file}") else "nothing"

    // A chain that was running at a refresh may have used the newer tool too, but none an older
    // one.
    for later in @refreshes.filter(refresh => refresh > revision) {
      shown = shown.replace(@tool_at(later), @tool_at(revision))
    }

    expect shown == text
    if is_settled {
      expect @refreshes.all(refresh => refresh <= revision)
      expect (file, text) == @afresh(language, size, @designs.size)
    }
  }
}

// Expects that each chain reuses steps only between its start and its one ending.
fn expect_orderly_log(process: HostProcess) {
  var running = Set<Text>()
  for line in process.stdout().lines() {
    [word, preview, revision, ..] = line.words().list() else continue
    chain = "{preview} {revision}"
    match word {
      "started" => expect running.add(chain)
      "reused" => expect running.has(chain)
      "built" | "failed" | "canceled" => expect running.swap_remove(chain)
      else => {}
    }
  }
}

pub table Contents | text: Str {
  red              | "red"
  blue             | "blue"
  commented        | "red#note"
  bad              | "BAD"
  stubborn         | "stubborn"
}

pub type Jobs = Int where 1 <= it <= 4
pub type Tenths = Int where 0 <= it <= 20
pub type Action = write(File, Contents) | idle(Tenths) | kill(is_warm: Bool) | refresh
pub type Actions = List<Action> where it.size <= 16

// Plays the actions, and judges the previews after each of them and at the end.
pub fn play(steps: [Reads; 3], options: Str, actions: [Action]) {
  var model = Model.new(steps), process = start(options)
  for action in actions {
    pause(300ms)
    match action {
      :write(file, contents) => {
        model.revise([(file, contents.text)])
        process.type_text(writing(file.path, contents.text))
      }
      :idle(tenths) => pause(100ms * tenths)
      :refresh => {
        model.revise([])
        model.refreshes.push(model.designs.size)
        change_tool(process, model.tool_at(model.designs.size))
      }
      :kill(is_warm) => {
        process.signal(:kill)
        expect process.wait_for_exit(1s) is not none
        expect_orderly_log(process)
        model.revise([])
        process = start_command("project.json out {options}{if is_warm { " --warm" } else { "" }}")
      }
    }

    model.look(is_settled: false)
  }

  expect finish(process) is some(0 | 1) and process.stderr() == ""
  expect_orderly_log(process)
  model.look(is_settled: true)
}
