import system { Disks, FakeDisk }

with Fs, Disk, Disks, FileInfo, FileControl = FakeDisk.new(),
  stopping.Requests = stopping.Listener {}

const preview = Preview { screen: "apply", language: "en", size: "small", inputs: ["a", "theme"] }

fn open(shown: Revision = 0) -> Store { Store.open(io.Folder.open_or_create("state"), shown) }

fn writing(files: [(Str, Str)]) -> Edit {
  var change: Edit = Map()
  for (path, text) in files { change[DesignPath(path)] = copy text.bytes }
  change
}

// Lists what a chain would be given.
fn Store.given(self) -> Text { @copied(@design_for(preview)) }

fn Store.copied(self, wanted: Design) -> Text {
  @folder.remove_tree("copy")
  @copy_files(wanted.files, "copy")
  var files = List<Text>()
  for entry in @folder.walk("copy", _ => true) {
    if entry.stat.kind is :folder { continue }
    files.push("{entry.name}={@folder.read_text("copy/{entry.name}")}")
  }

  files.join(" ")
}

test "a chain is given just the files that it reads, and a restart finds them again" {
  var store = open()
  _ = store.revise(writing([("a", "1"), ("b", "2"), ("theme/dark/ink", "1")]))
  store.save()
  expect store.given() == "a=1 theme/dark/ink=1"
  expect open().design.revision == 1 and open().given() == "a=1 theme/dark/ink=1"
}

test "old contents are removed, and an undo brings them back" {
  var store = open()
  for text in ["first", "second", "first"] {
    _ = store.revise(writing([("a", "skipped")]))
    _ = store.revise(writing([("a", text)]))
    store.save()
    expect store.given() == "a={text}" and io.list_names("state/files").size == 1
  }
}

test "an earlier revision's contents stay while they're in use, and no longer" {
  var store = open()
  _ = store.revise(writing([("a", "first"), ("b", "unread")]))
  store.save()
  earlier = Frozen.of(store.design_for(preview))
  for text in ["second", "third"] {
    _ = store.revise(writing([("a", text), ("b", text)]))
    store.save([earlier])
    store.save([earlier])
    expect store.copied(earlier.value) == "a=first" and store.given() == "a={text}"
    expect io.list_names("state/files").size == 2
  }

  store.save()
  expect io.list_names("state/files") == [design.digest_of("third")]
}

test "revisions are numbered above those that are shown" {
  var store = open(shown: 41)
  _ = store.revise(Map())
  expect store.design.revision == 42
}

test "a damaged design isn't taken for an empty one" {
  Fs.files["state/design.json"] = copy `{"revision":`.bytes
  expect open() fails Damaged { .. }
}

test "an import replaces every file, and leaves out hidden ones" {
  var store = open()
  _ = store.revise(writing([("a", "old"), ("theme/gone", "old")]))
  for path in ["a", "theme/ink", "theme/.ink.swp", ".git/HEAD"] {
    Fs.files["source/{path}"] = copy "new".bytes
  }

  _ = store.revise(store.replacement(io.Folder.open_to_read("source")))
  store.save()
  expect store.given() == "a=new theme/ink=new" and store.design.files.size == 2
}

test "a power cut leaves one whole revision, and no older one than was saved" (
  changes: u8,
  lost: u8,
) {
  var store = open()
  _ = store.revise(writing([("a", "1"), ("theme/ink", "one")]))
  store.save()
  _ = store.revise(writing([("a", "2"), ("theme/ink", "two")]))
  Fs.power_loss_after = Int(changes) % 30
  var is_saved = true
  store.save() catch _ { is_saved = false }
  Disk.restart(Int(lost))

  after = open()
  expect after.design.revision == 2 or not is_saved
  expect after.given() == ["a=1 theme/ink=one", "a=2 theme/ink=two"][after.design.revision - 1]
}

test "an import of a file that's too deep is refused" {
  Fs.files["source/{"a/".repeat(64)}a"] = []
  source = io.Folder.open_to_read("source")
  expect open().replacement(source) fails io.Error { reason: :invalid, .. }
}

test "whatever becomes of a saved file, a chain gets no other contents, and an edit mends it" (
  damaged: List<u8>?,
  is_restarted: Bool,
) {
  var store = open()
  _ = store.revise(writing([("a", "right")]))
  store.save()
  file: Path = "state/files/{design.digest_of("right")}"
  if damaged is some(contents) { io.save(file, contents) } else { io.remove(file) }
  if is_restarted { store = open() }
  given = some(store.given()) catch _ { none }
  expect given == if damaged?.utf8() == "right" { some("a=right") } else { none }

  _ = store.revise(writing([(each("a", "b"), "right")]))
  store.save()
  expect store.given() == "a=right"
}
