import exec { FakeExec, FakeStreams, Script, Scripts }
import file_details
import sim
import system { Disks, FakeDisk }
import ./messages { Edit }
import ./project { Step }
import ./open_files

fn shell() -> FakeExec {
  var fake = FakeExec.new()
  fake.register("sh", Script { steps: [:sleep(1s), :stdout("picture")] })
  fake.register("sh", Script { steps: [:stderr("no such word\n")], code: 3 }, ["broken"])
  fake.register("sh", Script { steps: [:sleep(24h)], ignores_signals: true }, ["stuck"])
  fake.register("sh", Script { steps: [:stderr("x".repeat(99_000) + "end")], code: 1 }, ["noisy"])
  fake.register("sh", Script { steps: [:stdout("x".repeat(200_000))] }, ["large"])
  fake
}

with Fs, Disk, Disks, FileInfo, FileControl = FakeDisk.new(),
  Exec, Scripts = shell(),
  Net = FakeStreams.new(),
  stopping.Requests = stopping.Listener {}

const preview = Preview { screen: "apply", language: "de", size: "small", inputs: ["a"] }

const one_second = Timing { least: 1s, most: 1s }

// Each step's name is also its command.
fn chains_of(names: [project.Name]) -> Chains {
  kept_outputs = Kept.open(io.Folder.open_or_create("state"), 1, is_warm: false)
  steps = names.map(name => Step { name, run: name })
  Chains.open("state", Options { steps, project_folder: "/project", timeout: 1m }, kept_outputs)
}

fn store_with(paths: [project.DesignPath]) -> Store {
  var source = Store.open(io.Folder.open_to_edit("state"), 6), change: Edit = Map()
  for path in paths { change[path] = some([]) }
  _ = source.revise(change)
  source.save()
  source
}

fn Chains.run_to_end(edit self) -> Ended {
  source = Store.open(io.Folder.open_to_edit("state"), 0)
  loop {
    @wait()
    if @advance(source) is some(ended) { return ended }
  }
}

test "the steps run in turn, and are timed" {
  sim.set_max_delay(0ms)
  var chains = chains_of(["wording", "drawing"])
  expect chains.start(4, preview, store_with(["a"])) is none
  ended = chains.run_to_end()
  expect Exec.calls == [["sh", "-c", "wording"], ["sh", "-c", "drawing"]]
  expect ended.at == 4 and ended.chain.timings == List.filled(2, one_second)
  expect ended.ending == :succeeded("work/apply.de.small.7/1.output")
  expect io.read_text("state/work/apply.de.small.7/1.output") == "picture"
  chains.remove_workspace(ended.chain)
  expect io.list_names("state/work").is_empty()
}

test "a step that fails or hangs ends its chain" {
  (step, message) = each(
    ("broken", "broken failed with exit code 3\nno such word\n"),
    ("stuck", "stuck took longer than 60s\n"),
  )
  var chains = chains_of(["wording", project.Name(step), "drawing"])
  expect chains.start(0, preview, store_with([])) is none
  expect chains.run_to_end().ending == :failed(message) and Exec.calls.size == 2
}

test "a stopped chain is killed if it ignores SIGTERM, and runs no more steps" {
  sim.set_max_delay(0ms)
  var chains = chains_of(["stuck", "drawing"])
  expect chains.start(0, preview, store_with([])) is none
  began = Clock.monotonic()
  chains.stop(0)
  expect chains.run_to_end().ending == :failed("stuck was stopped\n") and Exec.calls.size == 1

  // A wait is rounded up to a millisecond.
  expect runs.grace <= Clock.monotonic() - began <= runs.grace + 1ms
}

test "a saved design in which a file is also a folder fails the chain" {
  var chains = chains_of(["wording"])
  _ = store_with(["a", "other"])
  io.save("state/design.json", io.read_text("state/design.json").replace("other", "a/b"))
  expect chains.start(0, preview, store_with([]))?.ending is some(:failed(_))
  expect Exec.calls.is_empty()
}

test "a long error keeps its end" {
  var chains = chains_of(["noisy"])
  expect chains.start(0, preview, store_with([])) is none
  expect chains.run_to_end().ending
    == :failed("noisy failed with exit code 1\n{"x".repeat(capture.max_error_bytes - 3)}end")
}

test "an output may take half of the room on the disk, and no more" {
  (room, fits) = each((400_000, true), (399_999, false))
  var chains = chains_of(["large"])
  expect chains.start(0, preview, store_with([])) is none
  Fs.free_bytes = room
  expect (chains.run_to_end().ending is :succeeded(_)) == fits
}

test "discarded outputs that haven't been removed yet give their room to a step" {
  var chains = chains_of(["large"])
  chains.folder.save("printed", "x".repeat(300_000))
  chains.kept.keep(design.digest_of("old"), "printed", one_second)
  chains.refresh()
  expect chains.start(0, preview, store_with([])) is none
  Fs.free_bytes = 100_000
  expect chains.run_to_end().ending is :succeeded(_)
}

test "an output that can't be saved gives its room back at once" {
  var chains = chains_of(["large"])
  expect chains.start(0, preview, store_with([])) is none
  room = Fs.free_bytes
  Fs.max_file_size = 150_000
  expect chains.run_to_end().ending is :failed(_) and Fs.free_bytes == room
}

const workspace = "work/apply.de.small.7"

test "a read-only folder goes with its workspace" {
  var chains = chains_of(["wording"])
  expect chains.start(0, preview, store_with(["a/b"])) is none
  file_details.set_metadata(chains.folder, "{workspace}/design/a", mode: 0o555)
  chains.remove_workspace(chains.run_to_end().chain)
  expect io.list_names("state/work").is_empty()
}

// The owner's three bits of a mode.
type Rights = Int where 0 <= it <= 7
type Cleanup = after_chain | at_exit | at_next_start

test "whatever modes a step leaves, its workspace goes and nothing outside it changes" (
  rights: [Rights; 5],
  cleanup: Cleanup,
) {
  var chains = chains_of(["wording"])
  expect chains.start(0, preview, store_with(["a/b/c"])) is none

  state = io.Folder.open_to_edit("state")
  state.make_folders("outside/inner")
  state.save("outside/inner/file", "mine")
  file_details.make_symlink_below(state, "{workspace}/design/a/link", "outside")
  file_details.make_hard_link_in(state, "outside/inner/file", "{workspace}/design/a/twin")
  outside: List<Text> = ["outside/inner/file", "outside/inner", "outside"]
  for path in outside { file_details.set_metadata(state, path, mode: 0o500) }
  for at, path in ["/design/a/b/c", "/design/a/b", "/design/a", "/design", ""] {
    file_details.set_metadata(state, "{workspace}{path}", mode: rights[at] << 6)
  }

  // The result can still be taken out, as the gallery does.
  ended = chains.run_to_end()
  expect ended.ending == :succeeded("{workspace}/0.output")
  state.rename("{workspace}/0.output", "result", durable: false)

  match cleanup {
    :after_chain => chains.remove_workspace(ended.chain)
    :at_exit => chains.close()
    :at_next_start => _ = chains_of(["wording"])
  }

  expect not state.exists(workspace) and state.read_text("outside/inner/file") == "mine"
  for path in outside { expect file_details.metadata_in(state, path)?.mode == 0o500 }
}

test "a deep read-only tree goes even when only the spare files can be opened" {
  var chains = chains_of(["wording"])
  deepest = "{workspace}{"/a".repeat(60)}"
  chains.folder.make_folders("{deepest}/b")
  file_details.set_metadata(chains.folder, deepest, mode: 0o555)

  var held = List<io.Folder>()
  loop {
    held.push(io.Folder.open_to_read("state") catch io.Error { reason: :too_many, .. } { break })
  }

  held.truncate(held.size - open_files.spare)
  chains.close()
  held.clear()
  expect not io.exists("state/work")
}
