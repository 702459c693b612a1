// These tests send edits of whole folders to the real main, on a simulated machine. There's one
// preview, whose one step lists the files that it's given.
import io
import system
import server/scenarios { CommandResult, main_host, run_command }
import ./main as keepup

const project_file = `
  {
    "screens": ["a"], "languages": ["en"], "sizes": ["s"], "reads": ["parts", "parts2"],
    "steps": [{"name": "list", "run": "find . -type f | LC_ALL=C sort"}], "extension": "txt"
  }
  `

fn list_files() -> u8 {
  for entry in io.walk(".", _ => true) {
    if entry.stat.kind is :file { Console.print("./{entry.name}") }
  }

  0
}

fn with_project(scene: fn()) {
  scenarios.run(
    keepup.main,
    autostart: false,
    files: [("project.json", project_file)],
    other_programs: _ => list_files() catch e { panic("{e}") },
    scene,
  )
}

fn send(lines: [Str]) -> CommandResult { run_command("project.json out", input: lines.join("\n")) }

fn listed() -> Text {
  main_host().run_function(() => {
    io.read_text(system.any_path("out/a.en.s/preview.txt")) catch e { "{e}" }
  })
}

test "a removed folder takes the files below it, by whole names" with scenarios {
  removal = each(`{"remove":["parts"]}`, `{"remove":["parts","parts/y"]}`)
  with_project(() => {
    result = send([`{"write":{"parts/y":"y","parts/q/r":"r","parts2":"z"}}`, removal])
    expect listed() == "./parts2\n"
    expect result.exit_code == 0 and result.stdout.contains("revision 3 affects 1 preview\n")
    expect send([]).exit_code == 0 and listed() == "./parts2\n"
  })
}

test "one line can replace a folder, and only the files that differ count" with scenarios {
  with_project(() => {
    result = send([
      `{"write":{"parts/y":"y"}}`,
      `{"remove":["parts"],"write":{"parts/y":"y"}}`,
      `{"remove":["parts"],"write":{"parts/z":"z"}}`,
    ])
    expect result.stdout.contains("revision 3 affects 0 previews\n")
    expect result.stdout.contains("revision 4 affects 1 preview\n")
    expect result.exit_code == 0 and listed() == "./parts/z\n"
  })
}
