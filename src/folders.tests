// These tests send edits of whole folders to the real main, on a simulated machine. There's one
// preview, whose one step lists the files that it's given.
import io
import json
import server/scenarios { CommandResult, run_command }
import ./design
import ./harness { pause, read_shown }
import ./main as keepup

const project_file = `
  {
    "screens": ["a"], "languages": ["en"], "sizes": ["s"], "reads": ["parts", "parts2"],
    "steps": [{"name": "list", "run": "find . -type f | LC_ALL=C sort"}], "extension": "txt"
  }
  `

fn list_files() -> u8 {
  for entry in io.walk(".", _ => true) {
    if entry.stat.kind is :file { Console.print("./{entry.name}") }
  }

  0
}

fn with_project(scene: fn()) {
  scenarios.run(
    keepup.main,
    autostart: false,
    files: [("project.json", project_file)],
    other_programs: _ => list_files() catch e { panic("{e}") },
    scene,
  )
}

fn send(lines: [Str]) -> CommandResult { run_command("project.json out", input: lines.join("\n")) }

fn listed() -> Text? { read_shown("a.en.s/preview.txt") }

test "a removed folder takes the files below it, by whole names" with scenarios {
  removal = each(`{"remove":["parts"]}`, `{"remove":["parts","parts/y"]}`)
  with_project(() => {
    result = send([`{"write":{"parts/y":"y","parts/q/r":"r","parts2":"z"}}`, removal])
    expect listed() == "./parts2\n"
    expect result.exit_code == 0 and result.stdout.contains("revision 3 affects 1 preview\n")
    expect send([]).exit_code == 0 and listed() == "./parts2\n"
  })
}

test "one line can replace a folder, and only the files that differ count" with scenarios {
  with_project(() => {
    result = send([
      `{"write":{"parts/y":"y"}}`,
      `{"remove":["parts"],"write":{"parts/y":"y"}}`,
      `{"remove":["parts"],"write":{"parts/z":"z"}}`,
    ])
    expect result.stdout.contains("revision 3 affects 0 previews\n")
    expect result.stdout.contains("revision 4 affects 1 preview\n")
    expect result.exit_code == 0 and listed() == "./parts/z\n"
  })
}

fn refusal(line: Int, file: Str, below: Str) -> Text {
  "keepup: line {line} is refused: the file {file} can't also be a folder that holds {below}\n"
}

test "a line that would make a path both a file and a folder is refused whole" with scenarios {
  with_project(() => {
    result = send([
      `{"write":{"parts/y":"y"}}`,
      `{"select":"a","write":{"parts":"x"}}`,
      `{"write":{"parts/y/deep/er":"x"}}`,
      `{"write":{"new":"1"},"write_base64":{"new/b":"AP8="}}`,
    ])
    expect result.stderr
      == refusal(2, "parts", "parts/y")
        + refusal(3, "parts/y", "parts/y/deep/er")
        + refusal(4, "new", "new/b")
    expect not result.stdout.contains("selected")
    expect result.stdout.ends_with("settled at revision 2\n")
    expect result.exit_code == 1 and listed() == "./parts/y\n"
  })
}

test "one line can turn a file into a folder, or back" with scenarios {
  with_project(() => {
    result = send([
      `{"write":{"parts":"x"}}`,
      `{"remove":["parts"],"write":{"parts/y":"y"}}`,
      `{"remove":["parts/y"],"write":{"parts":"x"}}`,
    ])
    expect result.stdout.ends_with("settled at revision 4\n")
    expect result.exit_code == 0 and listed() == "./parts\n"
  })
}

// Saves a design as an earlier keepup would have, which let a path be both a file and a folder.
// Each file holds "x".
fn save_design(paths: [Text]) {
  digest = design.digest_of("x")
  files = Map.of(paths, path => (path, digest))
  scenarios.write_file("out/.keepup/files/{digest}", "x")
  scenarios.write_file(
    "out/.keepup/design.json",
    `{"revision":1,"files":` + json.encode(files) + "}",
  )
}

test "a saved design in which a file is also a folder still takes other edits" with scenarios {
  with_project(() => {
    save_design(["parts", "parts/y"])
    result = send([`{"write":{"parts2":"z"}}`, `{"remove":["parts"]}`])
    expect result.exit_code == 0 and listed() == "./parts2\n"
  })
}

// In sorted order, parts/y.z comes between parts/y and what's below it.
table Place | path: Str {
  top       | "parts"
  lookalike | "parts2"
  child     | "parts/y"
  sibling   | "parts/y.z"
  between   | "parts/y/deep"
  deepest   | "parts/y/deep/er"
}

type Places = List<Place> where it.size <= 3
data Line { removed: Places, written: Places }
type Lines = List<Line> where it.size <= 8

fn paths_of(places: [Place]) -> List<Text> { Set.of(places.map(place => Text(place.path))).keys() }

// A plain model of one line. It returns the files that are left, or none if the line is refused.
fn files_after(before: Set<Text>, removed: [Text], written: [Text]) -> Set<Text>? {
  if written.any(path => removed.has(path)) { return none }
  var after = before.filter(file => not removed.any(path => "{file}/".starts_with("{path}/")))
  after.extend(written)
  for path in written {
    if after.any(file => file.starts_with("{path}/") or path.starts_with("{file}/")) { return none }
  }

  after
}

test "whatever was saved, lines are refused and files are kept as in a plain model" (
  saved: Places,
  lines: Lines,
) with scenarios {
  with_project(() => {
    save_design(paths_of(saved))
    process = scenarios.start_command("project.json out")
    var files = Set.of(paths_of(saved)), revision = 2, refusals = 0
    for line in lines {
      (removed, written) = (paths_of(line.removed), paths_of(line.written))
      if removed.is_empty() and written.is_empty() { continue }
      writes = json.encode(Map.of(written, path => (path, Text("x"))))
      process.type_text(`{"remove":` + json.encode(removed) + `,"write":` + writes + "}\n")
      pause(2s)
      if files_after(files, removed, written) is some(after) {
        revision += 1
        expect process.stdout()
          .contains("revision {revision} affects {if after == files { 0 } else { 1 }} ")
        files = after
      } else {
        refusals += 1
      }

      expect process.stdout().ends_with("settled at revision {revision}\n")
      expect process.stderr().lines().size == refusals

      // A saved pair fails the preview for as long as it's there.
      if files_after(Set(), [], files.keys()) is none { continue }
      expect listed() == files.keys().sorted().map(file => "./{file}\n").join("")
    }
  })
}
