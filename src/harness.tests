// What the tests of the whole program share. They run the real main on a simulated machine, with
// `out` as the preview folder.
import io
import json
import system
import tasks
import server/scenarios { HostProcess, main_host }

pub fn pause(time: Duration) { _ = tasks.sleep(time) }

// The line for an edit that writes these files.
pub fn writing_all(files: Map<Text, Text>) -> Text { `{"write":` + json.encode(files) + "}\n" }

pub fn writing(path: Str, text: Str) -> Text {
  writing_all(Map.of_pairs([(Text(path), Text(text))]))
}

pub fn selecting(screen: Str) -> Text { `{"select":"` + screen + `"}` + "\n" }

// Waits until keepup has printed this text, and looks for it once in each `interval`.
pub fn wait_for(process: HostProcess, text: Str, interval: Duration = 10ms) {
  deadline = Clock.monotonic() + 1m
  while not process.stdout().contains(text) {
    expect Clock.monotonic() < deadline
    pause(interval)
  }
}

pub fn settle_at(process: HostProcess, revision: Int) {
  last_line = "settled at revision {revision}\n"
  wait_for(process, last_line, interval: 400ms)
  expect process.stdout().ends_with(last_line)
}

// Ends the input, and returns the exit code, or none if keepup takes longer than `limit` to exit.
pub fn finish(process: HostProcess, limit: Duration = 1m) -> Int? {
  process.close_input()
  process.wait_for_exit(limit)
}

// Lists the rest of each printed line that begins with this word.
pub fn reported(output: Str, word: Str) -> List<Text> {
  output.lines().filter_map(line => copy line.strip_prefix("{word} "))
}

// Reads a file of the preview folder through any link, as a viewer would. Returns none if it's
// missing, and fails the test if it can't be read for another reason.
pub fn read_shown(path: Str) -> Text? {
  main_host().run_function(() => {
    io.read_text(system.any_path("out/{path}")) catch e {
      if e.reason is :missing { none } else { panic("{e}") }
    }
  })
}

pub fn revision_shown(preview: Str) -> Int? {
  (try read_shown("{preview}/revision")).trim().to_int()
}

pub fn page_has(text: Str) -> Bool {
  read_shown("index.html") is some(html) and html.contains(text)
}

// Holds up keepup's calls on this folder, or with none, lets them go on.
pub fn stall(folder: Text?) { _ = main_host().edit_disk(disk => disk.stall(folder)) }
