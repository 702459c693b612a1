// These tests run the real main on a simulated machine, where steps fail, hang and ignore SIGTERM
// side by side while the designer edits. test/trouble.py does that with real processes.
import io
import sockets
import system
import tasks
import unix
import server/scenarios { HostProcess, process_with_pid, start_command }
import ./harness { finish, pause, read_shown, reported, revision_shown, selecting, writing_all }
import ./main as keepup

// Each step reads one file, which holds a mood and the revision that wrote it.
table Mood | time: Duration | error: Str? {
  fine     | 300ms          | none
  slow     | 1500ms         | none
  stubborn | 1500ms         | none  // It ignores SIGTERM.
  obliging | 1500ms         | none  // At SIGTERM it prints early, and exits with 0.
  failing  | 300ms          | "failed with exit code 3\n"
  stuck    | 24h            | "took longer than 3s\n"
  wedged   | 24h            | "took longer than 3s\n"  // It ignores SIGTERM too.
}

table File | path: Str {
  apply    | "screens/apply"
  offer    | "screens/offer"
  en       | "words/en"
  de       | "words/de"
  theme    | "theme/color"
  // No preview reads these two, though their names begin like files that some do.
  english  | "words/english"
  themes   | "themes"
}

table Preview | title: Str       | files: [File; 3] {
  apply_en    | "apply.en.small" | [:en, :apply, :theme]
  apply_de    | "apply.de.small" | [:de, :apply, :theme]
  offer_en    | "offer.en.small" | [:en, :offer, :theme]
  offer_de    | "offer.de.small" | [:de, :offer, :theme]
}

const project_file = `
  {
    "screens": ["apply", "offer"], "languages": ["en", "de"], "sizes": ["small"],
    "reads": ["screens/{screen}", "words/{language}", "theme"],
    "steps": [
      {"name": "step0", "run": "0"}, {"name": "step1", "run": "1"}, {"name": "step2", "run": "2"}
    ],
    "extension": "txt"
  }
  `

// What a step found as it began. `beside` has the previews of the other steps that were alive.
data Visit {
  pid: Int,
  preview: Preview,
  revision: Int,
  mood: Mood,
  given: Map<Text, Text>,
  beside: List<Preview>,
}

port Witness {
  note(visit: Visit)
  visits() -> List<Visit>
}

shared type Notebook { visits: List<Visit> = [] }

Notebook is Witness {
  fn note(edit self, visit: Visit) { @visits.push(visit) }
  fn visits(self) -> List<Visit> { copy @visits }
}

with Witness = Notebook {}

fn variable(name: Literal) -> Text { "{Env.get(name) else panic("{name} is set")}" }

fn run_step() -> u8 {
  name = "{variable("PREVIEW_SCREEN")}_{variable("PREVIEW_LANGUAGE")}"
  preview = Preview.from_name(name) else panic("it's in the project")
  revision = variable("PREVIEW_REVISION").to_int() else panic("it's a number")
  step = Env.args()[1].to_int() else panic("it's a number")
  var given = Map<Text, Text>()
  for entry in io.walk(".", _ => true) {
    if entry.stat.kind is :folder { continue }
    given[entry.name] = io.read_text(system.any_path(entry.name))
  }

  text = given[preview.files[step].path]
  mood = Mood.from_name(text.cut(' ').0) else panic("each file has a mood")
  beside = Witness.visits().filter(visit => Process.is_alive(visit.pid)).map(visit => visit.preview)
  Witness.note(Visit { pid: Process.pid(), preview, revision, mood, given, beside })
  match mood {
    :stubborn | :wedged => _ = sockets.ignore_signals([:term], () => tasks.sleep(mood.time))
    :obliging => _ = sockets.until_signal([:term], 1h, () => tasks.sleep(mood.time))
    :fine | :slow | :stuck => pause(mood.time)
    :failing => {
      pause(mood.time)
      return 3
    }
  }

  io.write_stdout(concat([io.read_stdin(), "[{text}]"]))
  0
}

// A plain model of every revision, beside the program that's given the same edits.
data Session {
  process: HostProcess,
  jobs: Int,
  designs: List<Map<File, (Mood, Int)>>,
  seen: Map<Preview, Int> = Map(),
  // The chains that were reported as canceled, and when that was first seen.
  canceled: Map<(Preview, Int), MonotonicTime> = Map(),
}

fn with_session(jobs: Int, scene: fn(edit Session)) {
  scenarios.run(
    keepup.main,
    autostart: false,
    other_programs: _ => run_step() catch e { panic("{e}") },
    () => {
      scenarios.write_file("project.json", project_file)
      for file in File.all { scenarios.write_file("design/{file.path}", "fine 1") }
      process = start_command("project.json out --import design --timeout 3s --jobs {jobs}")
      var session = Session {
        process,
        jobs,
        designs: [Map.of(File.all, file => (file, (Mood.fine, 1)))],
      }

      scene(edit session)
      session.expect_to_catch_up()
    },
  )
}

fn Session.write(edit self, moods: [(File, Mood)]) {
  revision = @designs.size + 1
  var next = copy @designs[revision - 2], written = Map<Text, Text>()
  for (file, mood) in moods {
    next[file] = (mood, revision)
    written[file.path] = "{mood.name} {revision}"
  }

  @designs.push(next)
  @process.type_text(writing_all(written))
}

fn Session.select(self, screen: Str) { @process.type_text(selecting(screen)) }

fn Session.text_at(self, file: File, revision: Int) -> Text {
  (mood, written) = @designs[revision - 1][file]
  "{mood.name} {written}"
}

fn Session.files_at(self, preview: Preview, revision: Int) -> Map<Text, Text> {
  Map.of(preview.files, file => (Text(file.path), @text_at(file, revision)))
}

fn Session.is_current(self, preview: Preview, revision: Int) -> Bool {
  @files_at(preview, revision) == @files_at(preview, @designs.size)
}

// Returns the file that a preview of this revision has, and its text.
fn Session.outcome_at(self, preview: Preview, revision: Int) -> (Text, Text) {
  for step, file in preview.files {
    if @designs[revision - 1][file].0.error is some(error) {
      return ("error.txt", "step{step} {error}")
    }
  }

  ("preview.txt", preview.files.map(file => "[{@text_at(file, revision)}]").join(""))
}

// Lets time pass, and then expects that each preview shows exactly the picture or the error of its
// revision, and hasn't gone back. A canceled chain has to be gone once its half second is over.
fn Session.watch_for(edit self, time: Duration) {
  pause(time)
  for preview in Preview.all {
    revision = revision_shown(preview.title) else 0
    expect revision >= (@seen.get(preview) else 0)
    @seen[preview] = revision
    if revision == 0 { continue }
    (file, text) = @outcome_at(preview, revision)
    expect read_shown("revisions/{preview.title}.{revision}/{file}") == text
  }

  now = Clock.monotonic()
  for chain in @chains("canceled") { _ = @canceled.get_or_insert(chain, now) }
  for visit in Witness.visits() {
    if @canceled.get((visit.preview, visit.revision)) is some(time_seen)
        and now - time_seen > 600ms {
      expect not is_alive(visit)
    }
  }
}

fn is_alive(visit: Visit) -> Bool { process_with_pid(visit.pid).exit_code() is none }

// Lists the chains in the printed lines that begin with this word.
fn Session.chains(self, word: Str) -> List<(Preview, Int)> {
  reported(@process.stdout(), word).filter_map(chain => {
    (title, number) = chain.cut(' ')
    (try Preview.all.first_where(known => known.title == title), try (try number).to_int())
  })
}

// Ends the input, and then judges the whole run.
fn Session.expect_to_catch_up(edit self) {
  // A chain takes at most 6.5 s, and each preview may end an outdated one and then needs one more.
  exit_code = finish(@process, 7s * (Preview.all.size + 1))
  @watch_for(0s)
  expect Preview.all.all(preview => @is_current(preview, @seen[preview]))
  has_error = Preview.all.any(preview => @outcome_at(preview, @designs.size).0 == "error.txt")
  expect exit_code == if has_error { 1 } else { 0 }
  expect @process.stderr() == ""

  for visit in Witness.visits() {
    expect visit.given == @files_at(visit.preview, visit.revision)
    expect visit.beside.size < @jobs and not visit.beside.has(visit.preview)
    expect not is_alive(visit)
  }

  // Each chain ended in just one way, and only outdated ones were canceled.
  endings = @chains("built") + @chains("failed") + @chains("canceled")
  started = @chains("started")
  expect Set.of(endings) == Set.of(started) and endings.size == started.size == Set.of(started).size
  expect @canceled.all(((preview, revision), _) => not @is_current(preview, revision))
}

test "with every kind of bad step at once, the limit holds and every preview keeps moving"
    with scenarios {
  jobs = each(1, 2, 3)
  with_session(jobs, (edit session) => {
    session.select("offer")

    // Which steps the constant edits happen to cancel depends on the timing, so these make sure.
    for mood in Mood.all {
      session.watch_for(6s)
      session.write(File.all.map(file => (file, mood)))
      session.watch_for(200ms)
      session.write(File.all.map(file => (file, Mood.fine)))
    }

    for _ in 0..2 {
      before = copy session.seen
      for _ in 0..100 {
        // The files go through the moods out of step with each other.
        beat = session.designs.size
        session.write(
          File.all.map(file => (file, Mood.all[(beat / (Int(file) + 1) + Int(file)) % 7]))
        )
        session.watch_for(800ms)
      }

      expect Preview.all.all(preview => session.seen[preview] > (before.get(preview) else 1))
    }

    // The run was hard enough: all the places were taken, and each mood met a cancel.
    visits = Witness.visits()
    expect visits.any(visit => visit.beside.size == jobs - 1)
    last_moods = Map.of(visits, visit => ((visit.preview, visit.revision), visit.mood))
    stopped =
      last_moods.filter_map((chain, mood) => if session.canceled.has(chain) { mood } else { none })
    expect Set.of(stopped) == Set.of(Mood.all)
    expect session.chains("built").size > 0 and session.chains("failed").size > 0
  })
}

type Jobs = Int where 1 <= it <= 3
type Tenths = Int where 0 <= it <= 40

type Action =
  | write(File, Mood)
  | write_two(File, Mood, File, Mood)
  | select_apply
  | select_offer
  | idle(Tenths)

type Actions = List<Action> where it.size <= 16

test "whatever the steps and the designer do, each preview ends with its picture or its error" (
  actions: Actions,
  jobs: Jobs,
) with scenarios {
  with_session(jobs, (edit session) => {
    for action in actions {
      match action {
        :write(file, mood) => session.write([(file, mood)])
        :write_two(first, first_mood, second, second_mood) =>
          session.write([(first, first_mood), (second, second_mood)])
        :select_apply => session.select("apply")
        :select_offer => session.select("offer")
        :idle(tenths) => session.watch_for(100ms * tenths)
      }

      session.watch_for(200ms)
    }
  })
}
