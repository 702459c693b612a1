import system { Disks, FakeDisk }
import tasks

with Fs, Disk, Disks, FileInfo, FileControl = FakeDisk.new()

fn open(names: [Text] = ["a", "b"]) -> Gallery {
  Gallery.open(io.Folder.open_or_create("out"), Set.of(names))
}

fn Gallery.draw(edit self, name: Str, revision: Revision) {
  work = io.Folder.open_or_create("work")
  work.save("output", "picture {revision}", durable: false)
  @show_result(name, revision, work, "output", "svg")
}

test "a result or an error replaces the last one, along with its revision" {
  var gallery = open()
  gallery.draw("a", 3)
  expect io.read_text("out/a/preview.svg") == "picture 3"
  expect io.read_text("out/a/revision") == "3\n"

  gallery.show_error("a", 5, "no such word")
  expect io.list_names("out/a") == ["error.txt", "revision"]
  expect io.read_text("out/a/error.txt") == "no such word"
  expect io.read_text("out/a/revision") == "5\n"
}

test "a replaced result lingers, and is then removed" {
  var gallery = open()
  for revision in 1..=2 { gallery.draw("a", revision) }
  gallery.remove_replaced_before(Clock.monotonic() - linger)
  expect io.list_names("out/revisions") == ["a.1", "a.2"]
  gallery.remove_replaced_before(Clock.monotonic() + linger)
  expect io.list_names("out/revisions") == ["a.2"] and not gallery.has_lingering()
}

test "a restart keeps what's shown, apart from previews that left the project" {
  var gallery = open(["a", "b", "c"])
  for revision in 1..=2 { gallery.draw("a", revision) }
  gallery.show_error("b", 7, "no such word")
  _ = tasks.sleep(linger)
  gallery.draw("c", 4)

  after = open()
  expect after.exhibit("a") == Exhibit { revision: 2, outcome: :built("preview.svg") }
  expect after.exhibit("b") == Exhibit { revision: 7, outcome: :failed("no such word") }
  expect after.newest() == 7
  expect io.list_names("out") == ["a", "b", "revisions"]
  expect io.list_names("out/revisions") == ["a.2", "b.7"]
}

test "a restart removes a result that was never shown, however new it is" {
  var gallery = open()
  gallery.draw("a", 1)
  _ = gallery.prepare("a", 2)
  expect not open().has_lingering() and io.list_names("out/revisions") == ["a.1"]
}

test "a result that someone removed can still be replaced" {
  var gallery = open()
  gallery.draw("a", 1)
  io.remove_tree("out/revisions/a.1")
  gallery.draw("a", 2)
  expect io.read_text("out/a/preview.svg") == "picture 2"
}

test "a link to a result that someone removed is dropped" {
  var gallery = open()
  gallery.draw("a", 1)
  io.remove_tree("out/revisions")
  expect open().exhibit("a") is none and io.list_names("out") == ["revisions"]
}

test "a power cut leaves a whole result with its own revision" (changes: u8, lost: u8) {
  var gallery = open()
  gallery.draw("a", 1)
  Fs.power_loss_after = Int(changes) % 30
  var is_shown = true
  gallery.draw("a", 2) catch _ { is_shown = false }
  Disk.restart(Int(lost))

  revision = open().revision_of("a")
  expect revision == 2 or (revision == 1 and not is_shown)
  expect io.read_text("out/a/revision") == "{revision}\n"
  expect io.read_text("out/a/preview.svg") == "picture {revision}"
}

type Action = draw | restart | tidy | wait

test "however often it restarts, a replaced result stays for five seconds, and not for good" (
  actions: List<Action>,
) {
  var gallery = open(), replaced_at = Map<Revision, MonotonicTime>()
  gallery.draw("a", 1)
  for action in actions {
    match action {
      :draw => {
        replaced_at[gallery.newest()] = Clock.monotonic()
        gallery.draw("a", gallery.newest() + 1)
      }
      :restart => gallery = open()
      :tidy => gallery.remove_replaced_before(Clock.monotonic() - linger)
      :wait => _ = tasks.sleep(4s)
    }

    for revision, time in replaced_at {
      age = Clock.monotonic() - time
      is_there = io.exists("out/revisions/a.{revision}/preview.svg")
      if age < 5s { expect is_there }
      if age > 10s and action is :restart | :tidy { expect not is_there }
    }
  }
}

// Does what `cp -rL` would, in place.
fn follow_links() {
  out = io.Folder.open_to_edit("out")
  for entry in out.list().filter(entry => entry.stat.kind is :link) {
    result = file_details.link_target_in(out, entry.name).utf8_lossy()
    out.remove(entry.name)
    out.make_folders(entry.name)
    for file in out.list_names(result) { out.copy_file("{result}/{file}", "{entry.name}/{file}") }
  }
}

fn is_link(name: Str) -> Bool { io.stat_no_follow("out/{name}")?.kind is some(:link) }

table Name | text: Text {
  a        | "a"
  b        | "b"
  c        | "c"
}

type Results = List<(Name, Bool)> where it.size <= 6

// What befell the folder, besides being copied.
type Mishap = nothing | unfinished_result | failed_start | failed_start_and_second_copy

// Leaves a result with its link, just before that takes the preview's place.
fn Gallery.leave_unfinished(self) {
  path = @prepare("a", @newest() + 1)
  @folder.save("{path}/preview.svg", "never shown")
  file_details.make_symlink_below(@folder, new_link, path)
}

test "a copy with its links followed shows what the original would, even after a power cut" (
  results: Results,
  mishap: Mishap,
  has_swaps: Bool,
  changes: u8,
  lost: u8,
) {
  names = Name.all.map(name => name.text)
  var original = open(names)
  for at, (name, has_failed) in results {
    if has_failed {
      original.show_error(name.text, at + 1, "no")
    } else {
      original.draw(name.text, at + 1)
    }
  }

  if mishap is :unfinished_result { original.leave_unfinished() }
  follow_links()
  if mishap is :failed_start | :failed_start_and_second_copy {
    io.remove_tree("out/revisions")
    original.leave_unfinished()
    if mishap is :failed_start_and_second_copy { follow_links() }
  }

  io.sync_tree("out")
  Fs.supports_swaps = has_swaps
  if has_swaps {
    Fs.power_loss_after = Int(changes) % 60
    _ = open(names) catch _ {}
    Disk.restart(Int(lost))
    for name, exhibit in original.exhibits {
      expect io.read_text("out/{name}/revision") == "{exhibit.revision}\n"
    }
  }

  var restored = open(names)
  expect restored.exhibits == original.exhibits
  for name, exhibit in original.exhibits {
    expect is_link(name) and io.read_text("out/{name}/revision") == "{exhibit.revision}\n"
    if exhibit.outcome is :built(file) {
      expect io.read_text("out/{name}/{file}") == "picture {exhibit.revision}"
    }
  }

  for name in names { restored.draw(name, results.size + 1) }
  expect io.list_names("out") == ["a", "b", "c", "revisions"]
}

test "a copied preview that has left the project is removed, and no other folder is" {
  var gallery = open(["a", "c"])
  for name in ["a", "c"] { gallery.draw(name, 1) }
  follow_links()
  io.make_folders("out/mine")
  for file in ["revision", "preview.svg"] { io.copy_file("out/a/{file}", "out/mine/{file}") }
  _ = open()
  expect io.list_names("out") == ["a", "mine", "revisions"] and not is_link("mine")
  expect io.list_names("out/revisions") == ["a.1"]
}
