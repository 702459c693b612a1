// These tests run the real main on a simulated machine, with a stand-in for the shell. The scripts
// in test/ use real processes.
import server/scenarios {
  CommandResult, HostProcess, becomes_true, main_host, run_command, start_command, write_file,
}
import ./design
import ./harness {
  finish, page_has, pause, read_shown, reported, revision_shown, selecting, settle_at, writing,
  writing_all,
}

const project_file = `
  {
    "screens": ["apply", "offer"], "languages": ["en", "de"], "sizes": ["small"],
    "reads": ["screens/{screen}", "words/{language}", "theme"],
    "steps": [
      {"name": "wording", "run": "wording"},
      {"name": "layout", "run": "layout"},
      {"name": "drawing", "run": "drawing"}
    ],
    "extension": "txt"
  }
  `

// A chain takes four seconds. Each step reads its file late, and adds it to what it was given. If
// the file says "endless", the step never stops printing.
fn shell() -> u8 {
  step = Env.args()[1]
  screen = Env.get("PREVIEW_SCREEN") else panic("it's set")
  language = Env.get("PREVIEW_LANGUAGE") else panic("it's set")
  pause(if step == "drawing" { 2s } else { 1s })
  file: Path = match step[..] {
    "wording" => "words/{language}"
    "layout" => "screens/{screen}"
    else => "theme"
  }

  text = io.read_text(file) catch _ { return io.report(3, "a file is missing") }
  given = io.read_stdin() catch _ { return 4 }
  io.write_stdout(concat([given, "[{text}]"])) catch _ { return 4 }
  while text == "endless" {
    io.write_stdout("more\n".repeat(1000)) catch _ { return 4 }
  }

  0
}

fn with_design(scene: fn()) {
  files: [(Str, [u8])] = [
    ("project.json", project_file),
    ("design/screens/apply", "Apply"),
    ("design/screens/offer", "Offer"),
    ("design/words/en", "en"),
    ("design/words/de", "de"),
    ("design/theme", "blue"),
  ]
  scenarios.run(main, autostart: false, files: files, other_programs: _ => shell(), scene)
}

const command = "project.json out --import design"

fn picture(name: Str) -> Text? { read_shown("{name}.small/preview.txt") }
fn revision_of(name: Str) -> Int? { revision_shown("{name}.small") }

// Starts the program, and waits until it has built everything once.
fn start_settled(options: Str = "") -> HostProcess {
  process = start_command("{command} {options}")
  settle_at(process, 1)
  process
}

test "with no edits, it builds every preview and exits" with scenarios {
  with_design(() => {
    expect run_command(command).exit_code == 0
    expect picture("apply.en") == "[en][Apply][blue]" and revision_of("apply.en") == 1
    expect picture("offer.de") == "[de][Offer][blue]" and revision_of("offer.de") == 1
  })
}

test "an edit rebuilds only the previews that read its file" with scenarios {
  with_design(() => {
    process = start_settled()
    process.type_text(writing("words/de", "DE") + writing("theme", "blue") + writing("notes", "x"))
    settle_at(process, 4)
    expect reported(process.stdout(), "revision")[1..]
      == ["2 affects 2 previews", "3 affects 0 previews", "4 affects 0 previews"]
    expect reported(process.stdout(), "started")[4..] == ["apply.de.small 4", "offer.de.small 4"]
    expect picture("offer.de") == "[DE][Offer][blue]" and revision_of("offer.en") == 1
  })
}

test "the selected screen is served first" with scenarios {
  with_design(() => {
    result = run_command("{command} --jobs 1", input: selecting("offer"))
    expect reported(result.stdout, "built")
      == ["offer.en.small 1", "offer.de.small 1", "apply.en.small 1", "apply.de.small 1"]
  })
}

test "an outdated chain is canceled, unless it's nearly done" with scenarios {
  (delay, canceled, built) = each((2500ms, 2, 2), (3500ms, 0, 4))
  with_design(() => {
    process = start_settled()
    process.type_text(writing("words/de", "first"))
    pause(delay)
    process.type_text(writing("words/de", "second"))
    settle_at(process, 3)
    expect reported(process.stdout(), "canceled").size == canceled
    expect reported(process.stdout(), "built")[4..].size == built
    expect picture("apply.de") == "[second][Apply][blue]"
  })
}

test "a failed step shows its error until an edit mends it" with scenarios {
  with_design(() => {
    expect run_command(command, input: `{"remove":["screens/offer"]}`).exit_code == 1
    expect read_shown("offer.de.small/error.txt")
      == "layout failed with exit code 3\na file is missing\n"
    expect picture("offer.de") is none and revision_of("offer.de") == 2

    expect run_command("project.json out", input: writing("screens/offer", "New")).exit_code == 0
    expect read_shown("offer.de.small/error.txt") is none
    expect picture("offer.de") == "[de][New][blue]" and revision_of("offer.de") == 4
  })
}

test "a bad line is refused whole, and the lines after it still count" with scenarios {
  with_design(() => {
    bad = `{"write":{"words/de":"bad"},"select":"nowhere"}`
    result = run_command(command, input: "{bad}\n\n{writing("theme", "red")}")
    expect result.exit_code == 1
    expect result.stderr == "keepup: line 1 is refused: the project has no screen named nowhere\n"
    expect picture("apply.de") == "[de][Apply][red]"
  })
}

test "a restart carries on from the last edit, and an import replaces it" with scenarios {
  with_design(() => {
    process = start_settled()
    process.type_text(writing("theme", "red"))
    pause(1s)
    process.signal(:term)
    expect process.wait_for_exit(1s) == 143 and picture("apply.en") == "[en][Apply][blue]"

    expect run_command("project.json out").exit_code == 0
    expect picture("apply.en") == "[en][Apply][red]" and revision_of("apply.en") == 3
    expect run_command(command).exit_code == 0
    expect picture("apply.en") == "[en][Apply][blue]" and revision_of("apply.en") == 4
  })
}

test "the page shows each preview's revision, and says which are behind" with scenarios {
  with_design(() => {
    process = start_settled("--jobs 1")
    process.type_text(`{"select":"offer","remove":["words/de"]}` + "\n")
    pause(500ms)
    expect page_has(
      "<h1>Revision 2</h1>\n<p>2 of 4 previews are up to date.</p>\n<h2>offer <small>"
    )
    expect page_has("revision 1, building 2") and page_has("revision 1, waiting")
    expect page_has("./revisions/offer.de.small.1/preview.txt")

    settle_at(process, 2)
    expect page_has("revision 2, up to date") and page_has("wording failed with exit code 3")
    expect not page_has("offer.de.small.1") and page_has("http-equiv")
    pause(6s)
    expect read_shown("revisions/offer.de.small.1/revision") is none

    process.type_text(writing("theme", "red"))
    pause(500ms)
    process.signal(:int)
    expect process.wait_for_exit(1s) == 130
    expect page_has("revision 1, out of date") and not page_has("http-equiv")
  })
}

test "whenever a signal comes, the last page says truly what's shown" with scenarios {
  delay = each(0..40) * 5ms
  with_design(() => {
    process = start_settled()
    process.type_text(writing("words/de", "DE"))
    pause(4s + delay)
    process.signal(:term)
    expect process.wait_for_exit(1s) == 143 and process.stderr() == ""
    caught_up = ["apply.de", "offer.de"].count(name => revision_of(name) == 2)
    expect page_has("{2 + caught_up} of 4 previews are up to date. keepup has stopped.")
  })
}

test "no more chains run at once than --jobs allows" with scenarios {
  (jobs, rounds) = each((1, 4), (2, 2), (3, 2), (4, 1))
  with_design(() => {
    began = Clock.monotonic()
    expect run_command("{command} --jobs {jobs}").exit_code == 0
    expect (Clock.monotonic() - began) / 4s == rounds
  })
}

fn refusal(message: Str) -> CommandResult {
  CommandResult { exit_code: 2, stderr: "keepup: {message}\n" }
}

test "it only writes in a folder that's its own" with scenarios {
  with_design(() => {
    write_file("site/index.html", "mine")
    expect run_command("project.json site")
      == refusal("the folder site isn't empty, and isn't a preview folder")
    expect run_command("project.json design/out --import design")
      == refusal("the preview folder can't be inside the folder to import")

    _ = start_settled()
    expect run_command(command) == refusal("another keepup is using out")
  })
}

test "an option that's out of range is named, and no preview folder is made" with scenarios {
  (option, value) =
    each(("--jobs", " 0"), ("--nearly-done", " 101"), ("--max-stale", "=-1s"), ("--timeout", " 0s"))
  with_design(() => {
    result = run_command("project.json out {option}{value}")
    expect result.exit_code == 2 and result.stderr.starts_with("keepup: {option}")
    expect not main_host().run_function(() => io.exists("out") catch e { panic("{e}") })
  })
}

const all_previews: List<Text> = ["apply.en", "apply.de", "offer.en", "offer.de"]

table File | path: Str       | first: Str {
  apply    | "screens/apply" | "Apply"
  offer    | "screens/offer" | "Offer"
  en       | "words/en"      | "en"
  de       | "words/de"      | "de"
  theme    | "theme"         | "blue"
}

// A plain model: every revision of the design, and the last revision seen of each preview.
data History {
  designs: List<Map<Text, Text>>,
  seen: Map<Text, Int> = Map(),
  // When a preview's link last led to each of its revisions.
  followed: Map<(Text, Int), MonotonicTime> = Map(),
}

fn History.new() -> History {
  History { designs: [Map.of(File.all, file => (Text(file.path), Text(file.first)))] }
}

// Returns the line for an edit that writes its own revision's number in these files.
fn History.edit_line(edit self, files: [File]) -> Text {
  var next = copy @designs[@designs.size - 1], written = Map<Text, Text>()
  for file in files {
    next[file.path] = "{@designs.size + 1}"
    written[file.path] = "{@designs.size + 1}"
  }

  @designs.push(next)
  writing_all(written)
}

fn History.picture_at(self, name: Str, revision: Int) -> Text {
  (screen, some(language)) = name.cut('.') else panic("a name has a dot")
  files = @designs[revision - 1]
  "[{files["words/{language}"]}][{files["screens/{screen}"]}][{files["theme"]}]"
}

// Expects that no preview has gone back, and that each shows just the revision that it says. What a
// link has led to in the last five seconds has to be there still.
fn History.look(edit self) {
  for name in all_previews {
    revision = revision_of(name) else 0
    shown = picture(name)
    expect revision >= (@seen.get(name) else 0)
    @seen[name] = revision
    if revision > 0 and revision_of(name) == revision {
      expect shown == @picture_at(name, revision)
      @followed[(name, revision)] = Clock.monotonic()
    }
  }

  for (name, revision), time in @followed {
    if Clock.monotonic() - time >= 5s { continue }
    expect read_shown("revisions/{name}.small.{revision}/preview.txt")
      == @picture_at(name, revision)
  }
}

fn History.expect_latest(self) {
  for name in all_previews { expect picture(name) == @picture_at(name, @designs.size) }
}

test "under constant editing, chains are canceled but every preview keeps moving" with scenarios {
  with_design(() => {
    process = start_settled("--jobs 2")
    process.type_text(selecting("offer"))
    var history = History.new()
    for _ in 0..3 {
      // A round of the selected screen takes up to 10 s: the stale limit, an edit and a chain. The
      // other two previews get a turn after the second round and the third, and then take 4 s.
      before = copy history.seen
      for _ in 0..50 {
        process.type_text(history.edit_line(File.all))
        pause(700ms)
        history.look()
      }

      expect all_previews.all(name => history.seen[name] > (before.get(name) else 1))
    }

    expect finish(process) == 0 and reported(process.stdout(), "canceled").size > 0
    history.expect_latest()
  })
}

type Tenths = Int where 0 <= it <= 50
type Action = change(File, File) | select_apply | select_offer | idle(Tenths)
type Actions = List<Action> where it.size <= 12

test "whatever the designer does, each preview shows one revision and ends at the latest" (
  actions: Actions,
  has_one_job: Bool,
) with scenarios {
  with_design(() => {
    process = start_command("{command} --jobs {if has_one_job { 1 } else { 3 }}")
    var history = History.new()
    for action in actions {
      match action {
        :change(first, second) => process.type_text(history.edit_line([first, second]))
        :select_apply => process.type_text(selecting("apply"))
        :select_offer => process.type_text(selecting("offer"))
        :idle(tenths) => pause(100ms * tenths)
      }

      pause(300ms)
      history.look()
    }

    expect finish(process) == 0
    history.look()
    history.expect_latest()
  })
}

test "after a crash, a power cut or a bad disk, no preview goes back" with scenarios {
  set_time_limit(120s)
  with_design(() => {
    expect run_command(command).exit_code == 0
    var history = History.new()
    _ = history.edit_line([])  // The next start is a revision too.
    line = history.edit_line([:apply, :de])
    _ = simulate(() => run_command("project.json out", input: line))

    // A fault may fail a chain, whose error then takes the picture's place.
    before = all_previews.map(name => revision_of(name) else 0)
    for at, name in all_previews {
      expect 1 <= before[at] <= 3
      expect picture(name) == history.picture_at(name, before[at])
        or read_shown("{name}.small/error.txt") is not none
    }

    // The edit is kept whole or not at all, and it's kept if any preview has shown it.
    expect run_command("project.json out").exit_code == 0
    is_kept = picture("apply.de") == history.picture_at("apply.de", 3)
    expect is_kept or not before.has(3)
    for at, name in all_previews {
      expect (revision_of(name) else 0) > before[at]
      expect picture(name) == history.picture_at(name, if is_kept { 3 } else { 1 })
    }
  })
}

test "a saved file that was cut short isn't shown, and an import mends it" with scenarios {
  with_design(() => {
    write_file("design/screens/offer", "APR 19.9%")
    expect run_command(command).exit_code == 0
    write_file("out/.keepup/files/{design.digest_of("APR 19.9%")}", "APR 1")

    expect run_command("project.json out").exit_code == 1
    expect read_shown("offer.en.small/error.txt")
      == "its files couldn't be copied: the saved copy of screens/offer is damaged\n"
    expect picture("apply.en") == "[en][Apply][blue]"

    expect run_command(command).exit_code == 0
    expect picture("offer.en") == "[en][APR 19.9%][blue]"
  })
}

fn expect_lost_output(name: Str) {
  expect read_shown("{name}.small/error.txt") is some(message)
    and message.starts_with("layout lost its output: ")
}

test "a step that never stops printing fails only its own preview" with scenarios {
  with_design(() => {
    main_host().edit_disk(disk => { disk.free_bytes = 100_000 })
    result = run_command(command, input: writing("screens/apply", "endless"))
    expect result.stderr == "" and result.exit_code == 1
    expect_lost_output("apply.en")
    expect picture("offer.de") == "[de][Offer][blue]"
  })
}

type Room = Int where 100_000 <= it <= 300_000
type Jobs = Int where 1 <= it <= 4

test "whatever room there is, endless steps leave some for the edits and the other previews" (
  room: Room,
  jobs: Jobs,
) with scenarios {
  with_design(() => {
    main_host().edit_disk(disk => { disk.free_bytes = room })
    process = start_command("{command} --jobs {jobs}")
    process.type_text(writing("screens/apply", "endless"))
    has_failed = becomes_true(1m, () => {
      process.type_text(writing("notes", "{Clock.now()}"))
      reported(process.stdout(), "failed").size == 2
    })

    expect has_failed
    for name in ["apply.en", "apply.de"] { expect_lost_output(name) }
    process.type_text(writing("screens/apply", "Mended"))
    expect finish(process) == 0 and process.stderr() == ""
    expect reported(process.stdout(), "failed").size == 2
    expect picture("apply.de") == "[de][Mended][blue]"
  })
}

test "a viewer that has just followed a link can read on after keepup exits" with scenarios {
  with_design(() => {
    process = start_settled()
    process.type_text(writing("theme", "red"))
    process.close_input()
    pause(3s)
    expect revision_of("apply.en") == 1
    expect process.wait_for_exit(2s) == 0
    expect read_shown("revisions/apply.en.small.1/preview.txt") == "[en][Apply][blue]"
  })
}

test "a folder to import isn't changed, even if it's inside the preview folder" with scenarios {
  source = each("out/.keepup/work/apply.en.small.1/design", "out/revisions/mine")
  with_design(() => {
    expect run_command(command).exit_code == 0
    write_file("{source}/theme", "mine")
    result = run_command("project.json out --import {source}")
    expect scenarios.read_file("{source}/theme") == "mine"
    expect result == refusal("the folder to import can't be inside the preview folder")
  })
}

fn is_page_stopped() -> Bool {
  page_has("keepup has stopped.") and not page_has("http-equiv") and not page_has("building")
}

test "the page says that keepup has stopped once its output is closed" with scenarios {
  with_design(() => {
    process = start_command("{command} --jobs 1", has_piped_output: true)
    expect becomes_true(1s, () => page_has("building 1"))
    process.close_output()
    expect process.wait_for_exit(1m) == 2
    expect is_page_stopped()
  })
}

test "a second keepup that's refused leaves the first one's page alone" with scenarios {
  with_design(() => {
    _ = start_settled()
    before = read_shown("index.html")
    expect run_command(command) == refusal("another keepup is using out")
    expect read_shown("index.html") == before and page_has("http-equiv")
  })
}

test "whichever change to the disk fails, the last page says truly what's shown" with scenarios {
  set_time_limit(120s)
  failing = each(0..130)
  with_design(() => {
    process = start_settled()
    before = main_host().edit_disk(disk => {
      disk.failing_changes = [failing]
      disk.changes_tried
    })

    process.type_text(`{"remove":["words/de"]}` + "\n")
    expect finish(process) is some(1 | 2)
    expect is_page_stopped()

    // A picture that was built with the removed file isn't called up to date.
    behind = ["apply", "offer"].count(screen => page_has("revisions/{screen}.de.small.1/"))
    expect page_has("{4 - behind} of 4 previews are up to date.")
    expect not page_has("de · small</b><span>revision 1, up to date")

    // The last choice is past the run's last change, so each of them has had its turn.
    expect main_host().edit_disk(disk => disk.changes_tried) - before < 130
  })
}

test "if the stopped page can't be written, the first error is the one reported" with scenarios {
  with_design(() => {
    process = start_command(command, has_piped_output: true)
    pause(500ms)
    main_host().edit_disk(disk => { disk.denied = ["out/.keepup/design.json", "out/index.html"] })
    process.type_text(writing("theme", "red"))
    expect process.wait_for_exit(1m) == 2
    expect process.stderr() == "keepup: \"out/.keepup/design.json\": access is denied\n"
  })
}
