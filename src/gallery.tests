import system { Disks, FakeDisk }
import tasks

with Fs, Disk, Disks, FileInfo, FileControl = FakeDisk.new()

fn open(names: [Text] = ["a", "b"]) -> Gallery {
  Gallery.open(io.Folder.open_or_create("out"), Set.of(names))
}

fn Gallery.draw(edit self, name: Str, revision: Revision) {
  work = io.Folder.open_or_create("work")
  work.save("output", "picture {revision}", durable: false)
  @show_result(name, revision, work, "output", "svg")
}

test "a result or an error replaces the last one, along with its revision" {
  var gallery = open()
  gallery.draw("a", 3)
  expect io.read_text("out/a/preview.svg") == "picture 3"
  expect io.read_text("out/a/revision") == "3\n"

  gallery.show_error("a", 5, "no such word")
  expect io.list_names("out/a") == ["error.txt", "revision"]
  expect io.read_text("out/a/error.txt") == "no such word"
  expect io.read_text("out/a/revision") == "5\n"
}

test "a replaced result lingers, and is then removed" {
  var gallery = open()
  for revision in 1..=2 { gallery.draw("a", revision) }
  gallery.remove_replaced_before(Clock.monotonic() - linger)
  expect io.list_names("out/revisions") == ["a.1", "a.2"]
  gallery.remove_replaced_before(Clock.monotonic() + linger)
  expect io.list_names("out/revisions") == ["a.2"] and not gallery.has_lingering()
}

test "a restart keeps what's shown, apart from previews that left the project" {
  var gallery = open(["a", "b", "c"])
  for revision in 1..=2 { gallery.draw("a", revision) }
  gallery.show_error("b", 7, "no such word")
  _ = tasks.sleep(linger)
  gallery.draw("c", 4)

  after = open()
  expect after.exhibit("a") == Exhibit { revision: 2, outcome: :built("preview.svg") }
  expect after.exhibit("b") == Exhibit { revision: 7, outcome: :failed("no such word") }
  expect after.newest() == 7
  expect io.list_names("out") == ["a", "b", "revisions"]
  expect io.list_names("out/revisions") == ["a.2", "b.7"]
}

test "a restart removes a result that was never shown, however new it is" {
  var gallery = open()
  gallery.draw("a", 1)
  _ = gallery.prepare("a", 2)
  expect not open().has_lingering() and io.list_names("out/revisions") == ["a.1"]
}

test "a result that someone removed can still be replaced" {
  var gallery = open()
  gallery.draw("a", 1)
  io.remove_tree("out/revisions/a.1")
  gallery.draw("a", 2)
  expect io.read_text("out/a/preview.svg") == "picture 2"
}

test "a link to a result that someone removed is dropped" {
  var gallery = open()
  gallery.draw("a", 1)
  io.remove_tree("out/revisions")
  expect open().exhibit("a") is none and io.list_names("out") == ["revisions"]
}

test "a power cut leaves a whole result with its own revision" (changes: u8, lost: u8) {
  var gallery = open()
  gallery.draw("a", 1)
  Fs.power_loss_after = Int(changes) % 30
  var is_shown = true
  gallery.draw("a", 2) catch _ { is_shown = false }
  Disk.restart(Int(lost))

  revision = open().revision_of("a")
  expect revision == 2 or (revision == 1 and not is_shown)
  expect io.read_text("out/a/revision") == "{revision}\n"
  expect io.read_text("out/a/preview.svg") == "picture {revision}"
}

type Action = draw | restart | tidy | wait

test "however often it restarts, a replaced result stays for five seconds, and not for good" (
  actions: List<Action>,
) {
  var gallery = open(), replaced_at = Map<Revision, MonotonicTime>()
  gallery.draw("a", 1)
  for action in actions {
    match action {
      :draw => {
        replaced_at[gallery.newest()] = Clock.monotonic()
        gallery.draw("a", gallery.newest() + 1)
      }
      :restart => gallery = open()
      :tidy => gallery.remove_replaced_before(Clock.monotonic() - linger)
      :wait => _ = tasks.sleep(4s)
    }

    for revision, time in replaced_at {
      age = Clock.monotonic() - time
      is_there = io.exists("out/revisions/a.{revision}/preview.svg")
      if age < 5s { expect is_there }
      if age > 10s and action is :restart | :tidy { expect not is_there }
    }
  }
}
