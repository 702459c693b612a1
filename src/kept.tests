import system { Disks, FakeDisk }
import ./design

with Fs, Disk, Disks, FileInfo, FileControl = FakeDisk.new()

fn open(limit: Mib = 1, is_warm: Bool = true) -> Kept {
  Kept.open(io.Folder.open_or_create("state"), limit, is_warm)
}

fn key_of(name: Str) -> Digest { design.digest_of(name) }

fn timing_of(size: Size) -> Timing { Timing { least: 1ms * size, most: 2ms * size } }

// An output is its one-letter name, repeated.
fn Kept.make(edit self, name: Str, size: Size) {
  @folder.save("printed", name.repeat(size), durable: false)
  @keep(key_of(name), "printed", timing_of(size))
  @folder.remove("printed", durable: false)
}

// Reuses an output, and returns its size.
fn Kept.fetch(edit self, name: Str) -> Size? {
  time = @reuse(key_of(name), "taken")
  expect @folder.exists("taken") == (time is not none)
  if time is none { return none }
  text = @folder.read_text("taken")
  @folder.remove("taken", durable: false)
  expect text == name.repeat(text.size) and time == timing_of(text.size)
  text.size
}

fn kept_files() -> List<Text> {
  Fs.files.keys().filter(path => path.starts_with("state/kept/"))
}

fn kept_bytes() -> Int { kept_files().sum(path => max(Fs.files[path].size, 4096)) }

test "an output that's larger than the limit isn't kept, and drops no other" {
  var kept = open()
  kept.make("a", 1 << 20)
  kept.make("b", (1 << 20) + 1)
  expect kept.fetch("a") == 1 << 20 and kept.fetch("b") is none
}

test "a small output counts as 4 KiB" {
  var kept = open()
  kept.make("a", (1 << 20) - 8192)
  for name in ["b", "c"] { kept.make(name, 0) }
  expect kept_files().size == 3
  kept.make("d", 1)
  expect kept.fetch("a") is none and kept.fetch("b") == 0 and kept.fetch("d") == 1
}

test "the limit may be 0, or more than any disk" {
  var kept = open(each(0, Int.max_value()))
  kept.make("a", 0)
  expect (kept.fetch("a") is none) == (kept.limit == 0)
}

test "kept outputs leave half of the disk free, and the oldest make way" {
  var kept = open()
  Fs.free_bytes = 500_000
  for name in ["a", "b", "c"] { kept.make(name, 50_000) }
  kept.make("d", 100_000)
  kept.make("e", 240_000)
  expect ["a", "b", "c", "d", "e"].map(name => kept.fetch(name))
    == [none, 50_000, 50_000, 100_000, none]
}

test "whatever becomes of a kept file, nothing else is reused in its place" (
  damaged: List<u8>?,
  is_restarted: Bool,
) {
  var kept = open()
  kept.make("a", 2)
  file = kept_files()[0]
  if damaged is some(contents) { Fs.files[file] = contents } else { io.remove_tree("state/kept") }
  if is_restarted { kept = open() }
  expect (kept.fetch("a") is not none) == (damaged?.utf8() == "aa")
  kept.make("a", 2)
  expect kept.fetch("a") == 2 and kept_files().size == 1
}

test "whichever change to the disk fails, what's kept is whole and within the limit" {
  var kept = open()
  for name in ["a", "b"] { kept.make(name, 400_000) }
  io.save("state/next", "c".repeat(400_000))
  Fs.failing_changes = [each(0..12)]
  kept.keep(key_of("c"), "next", timing_of(400_000))
  Fs.failing_changes = []
  expect kept_bytes() <= 1 << 20 and kept.fetch("b") == 400_000
  expect kept.fetch("c") is none | some(400_000)
}

test "a lower limit holds from the start, and drops the least recently used" {
  var kept = open(4)
  for name in ["a", "b", "c"] { kept.make(name, 400_000) }
  expect kept.fetch("a") == 400_000
  kept.make("d", 2_000_000)

  kept = open(1)
  expect kept_bytes() == 800_000 and kept.fetch("a") == 400_000 and kept.fetch("c") == 400_000
  _ = open(0)
  expect kept_files().is_empty()
}

test "a warm start removes what isn't a kept output, or would be a second one for its work" {
  var kept = open()
  kept.make("a", 2)
  file = kept_files()[0]
  stem = file.trim_suffix(".0")
  twin = file.replace(key_of("a"), key_of("b"))
  for path in ["{file}.tmp", "{stem}.00", "{stem}.1/inner", "{stem}.2", twin, "state/kept/x"] {
    Fs.files[path] = copy "aa".bytes
  }

  kept = open()
  expect kept_files().size == kept.by_key.size == kept.by_use.size and kept.fetch("a") == 2
}

test "an earlier keepup's output is reused, and its run took at most the time that it gives" {
  Fs.files["state/kept/{key_of("a")}.{design.digest_of("aa")}.2300000.7"] = copy "aa".bytes
  for _ in 0..2 {
    var kept = open()
    expect kept.reuse(key_of("a"), "taken") == Timing { least: 0s, most: 2300ms }
  }
}

test "a power cut during a plain start or a discard leaves all of the kept outputs or none" {
  (is_start, has_discarded) = each((true, false), (false, false), (false, true))
  var kept = open()
  if has_discarded {
    kept.make("c", 2)
    kept.discard_all()
  }

  for name in ["a", "b"] { kept.make(name, 2) }
  io.sync_tree("state")
  Fs.power_loss_after = each(0..8)
  var has_finished = true
  {
    if is_start { _ = open(is_warm: false) } else { kept.discard_all() }
  } catch _ {
    has_finished = false
  }

  Disk.restart(each(0..8))

  kept = open()
  found = ["a", "b"].count(name => kept.fetch(name) is not none)
  expect found == 0 or (found == 2 and not has_finished)
  expect not io.exists("state/discarded")
}

test "discarded files go one at a time, even if more are discarded meanwhile" {
  var kept = open()
  for _ in 0..3 {
    for name in ["a", "b"] { kept.make(name, 2) }
    kept.discard_all()
    _ = kept.sweep_one()
  }

  var left = List<Int>()
  while kept.sweep_one() { left.push(Fs.files.size) }
  expect left == [2, 2, 1, 1, 0, 0] and not io.exists("state/discarded")
}

table Sample | size: Size {
  a          | 0
  b          | 5000
  c          | 300_000
  d          | 400_000
  e          | 740_000
  f          | 1_100_000
}

type Action = make(Sample) | reuse(Sample) | restart_warm | restart | discard | sweep
type Actions = List<Action> where it.size <= 16

test "the output that was least recently made or reused goes first" (actions: Actions) {
  var kept = open(), oldest_first = List<Sample>()
  for action in actions {
    match action {
      :make(sample) => {
        kept.make(sample.name, sample.size)
        if sample.size > 1 << 20 { continue }
        oldest_first = oldest_first.filter(other => other != sample) + [sample]
      }
      :reuse(sample) => {
        expect (kept.fetch(sample.name) == sample.size) == oldest_first.has(sample)
        if oldest_first.find(sample) is some(at) { oldest_first.push(oldest_first.remove(at)) }
      }
      :restart_warm => kept = open()
      :restart => {
        kept = open(is_warm: false)
        oldest_first.clear()
      }
      :discard => {
        kept.discard_all()
        oldest_first.clear()
      }
      :sweep => _ = kept.sweep_one()
    }

    while oldest_first.sum(sample => max(sample.size, 4096)) > 1 << 20 {
      _ = oldest_first.remove(0)
    }

    expect kept_bytes() == oldest_first.sum(sample => max(sample.size, 4096))
    expect io.exists("state/discarded") == kept.has_discarded()
  }
}
