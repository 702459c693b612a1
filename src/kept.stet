// Keeps the outputs of reusable steps in the store's folder, each under the key of its work. All
// that a later run needs to know is in a file's name. Nothing is synced, since a file that a power
// cut has damaged no longer matches its digest.
//
//   kept/KEY.DIGEST.LEAST-MOST.LAST_USE   what a successful run printed. Times are in microseconds
//   discarded/                            outputs that are never used again, until they're removed
import io
import sorted { SortedMap }
import system
import ./design { Digest }
import ./stopwatch { Timing }
import ./outputs

// `time` is how long its run took, and `last_use` is higher for one that was made or reused later.
data Output { size: Size, time: Timing, digest: Digest, last_use: Int }

pub type Kept {
  folder: io.Folder,
  pub readonly limit: Int,
  by_key: Map<Digest, Output> = Map(),
  by_use: SortedMap<Int, Digest> = SortedMap.new(),
  used: Int = 0,
  next_use: Int = 0,
  // The paths that are still to be removed, last first. A folder comes before its files.
  discarded: List<Text> = [],
}
  // What's kept is within the limit, where each output counts as its size or as 4 KiB.
  claim @used == @by_key.values().sum(output => max(output.size, 4096))
  claim @used <= @limit
  claim every method { @limit == old @limit }

pub type Mib = Int where it >= 0

fn Output.cost(self) -> Int { max(@size, 4 << 10) }

// A least time of 0 is left out. An earlier keepup only gave the most, which had its own delays in
// it.
fn Output.name(self, key: Digest) -> Text {
  least = if @time.least.micros() == 0 { "" } else { "{@time.least.micros()}-" }
  "{key}.{@digest}.{least}{@time.most.micros()}.{@last_use}"
}

fn Output.path(self, key: Digest) -> Text { "kept/{@name(key)}" }

// Returns none for anything that isn't a kept output.
fn read_entry(entry: io.Entry) -> (Digest, Output)? {
  [key, digest, micros, last_use] = entry.name.split('.').list() else return none
  (least, most) = if micros.cut('-') is (low, some(high)) { (low, high) } else { ("0", micros) }
  output = Output {
    size: try Size.of(entry.stat.size),
    time: Timing { least: 1us * try least.parse_digits(10), most: 1us * try most.parse_digits(10) },
    digest: try Digest.of(digest),
    last_use: try Size.of(try last_use.parse_digits(10)),
  }

  known = try Digest.of(key)
  if entry.stat.kind is not :file or output.path(known) != "kept/{entry.name}" { return none }
  (known, output)
}

// `folder` has to be the store's. What earlier runs kept is only taken over if `is_warm`.
pub fn Kept.open(take folder: io.Folder, limit: Mib, is_warm: Bool) -> Kept {
  claim if succeeds { result.limit == min(limit * 1024 * 1024, Int.max_value()) }
  claim if succeeds and not is_warm { result.by_key.is_empty() }

  var kept = Kept { folder, limit: limit.saturating_mul(1 << 20) }
  kept.folder.remove_tree("discarded", durable: false)
  if is_warm and kept.folder.stat("kept")?.kind is some(:folder) {
    kept.take_over()
  } else {
    kept.discard_all()
    while kept.sweep_one() {}
  }

  kept
}

// Removing all the files may take many seconds, so that's left to `sweep_one`.
pub fn Kept.discard_all(edit self) {
  claim if succeeds { @used == 0 and @by_key.is_empty() }

  if @folder.stat("kept") is not none {
    // The name is free, since a folder is named after its position in the list, and is only taken
    // off that once it has gone. The first is discarded/ itself, which `open` has removed.
    bin = if @discarded.is_empty() { "discarded" } else { "discarded/{@discarded.size}" }

    // They go in one step, so that a crash can't leave some for a later start with --warm.
    @folder.rename("kept", bin)
    @discarded.push(bin)
    for key, output in @by_key { @discarded.push("{bin}/{output.name(key)}") }
  }

  @by_key.clear()
  @by_use = SortedMap.new()
  @used = 0
}

pub fn Kept.has_discarded(self) -> Bool { not @discarded.is_empty() }

// Removes something that was discarded. Returns false if there's nothing left.
pub fn Kept.sweep_one(edit self) -> Bool {
  path = @discarded.last() else return false
  @folder.remove_tree(path, durable: false)
  _ = @discarded.pop()
  true
}

fn Kept.take_over(edit self) {
  var found = List<(Digest, Output)>()
  for entry in @folder.list("kept") {
    if read_entry(entry) is some(output) {
      found.push(output)
    } else {
      @folder.remove_tree("kept/{entry.name}", durable: false)
    }
  }

  // A power cut may bring back a dropped file, whose key or place in the order was used again.
  for (key, output) in found.sorted_by(((_, output)) => output.last_use) {
    @drop(key)
    if output.last_use >= @next_use and @make_room(output.cost(), @limit) {
      @add(key, output)
    } else {
      @folder.remove(output.path(key), durable: false)
    }
  }
}

// Keeps a copy of a run's output, if there's room. A chain can do without, so this never fails.
pub fn Kept.keep(edit self, key: Digest, path: Str, time: Timing) {
  @try_to_keep(key, path, time) catch io.Error(_) {}
}

fn Kept.try_to_keep(edit self, key: Digest, path: Str, time: Timing) {
  size = @folder.open(path).size()
  if size > @room() { return }
  output = Output { size, time, digest: outputs.digest(@folder, path), last_use: @next_use }
  @drop(key)
  if not @make_room(output.cost(), @room()) { return }

  @folder.make_folders("kept", durable: false)
  outputs.duplicate(@folder, path, output.path(key))
  @add(key, output)
}

// Kept outputs take at most half of what would be free without them, so they never fill the disk.
fn Kept.room(self) -> Int {
  :ok(free) = Disk.free_space(@folder.handle) else return @limit
  min(@limit, (free + @used) / 2)
}

// Drops nothing for an output that wouldn't fit even so.
fn Kept.make_room(edit self, cost: Int, room: Int) -> Bool {
  claim if result { @used + cost <= room }
  claim every key, _ in @by_key { (old @by_key).has(key) }

  if cost > room { return false }
  while @used > room - cost {
    if not @drop_oldest() { return false }
  }

  true
}

fn Kept.add(edit self, key: Digest, output: Output) {
  proved require not @by_key.has(key) and @used + output.cost() <= @limit

  @by_key[key] = output
  _ = @by_use.put(output.last_use, key)
  @used += output.cost()
  @next_use = output.last_use + 1
}

// Copies the output of this work to `path`, and returns how long its run took. Returns none, and
// leaves nothing there, unless the copy is just what the run printed.
pub fn Kept.reuse(edit self, key: Digest, path: Str) -> Timing? {
  claim if result is some(time) {
    (old @by_key).get(key) is some(output)
      and time == output.time
      and last outputs.digest(_, checked) returned found
      and checked == path
      and found == output.digest
  }

  output = copy try @by_key.get(key)
  if not @copy_intact(key, output, path) {
    @folder.remove(path, durable: false) catch _ {}  // If it stays, the step can't start.
    @drop(key) catch _ {}                            // If it stays, it's checked again.
    return none
  }

  @mark_as_used(key, output) catch _ {}  // It keeps its old place in the order.
  output.time
}

fn Kept.mark_as_used(edit self, key: Digest, output: Output) {
  proved require @by_key.get(key) == output

  renewed = Output { ..output, last_use: @next_use }
  @folder.rename(output.path(key), renewed.path(key), durable: false)
  @forget(key)
  @add(key, renewed)
}

fn Kept.copy_intact(self, key: Digest, output: Output, path: Str) -> Bool {
  {
    outputs.duplicate(@folder, output.path(key), path)
    outputs.digest(@folder, path) == output.digest
  } catch io.Error(_) {
    false
  }
}

// Returns false if there's none, or its file can't be removed.
pub fn Kept.drop_oldest(edit self) -> Bool {
  claim every key, _ in @by_key { (old @by_key).has(key) }

  key = copy (@by_use.first() else return false).value
  @drop(key) catch _ { return false }
  true
}

// An output counts toward the limit until its file has gone.
fn Kept.drop(edit self, key: Digest) {
  output = @by_key.get(key) else return
  @folder.remove_tree(output.path(key), durable: false)
  @forget(key)
}

fn Kept.forget(edit self, key: Digest) {
  output = @by_key.swap_remove(key) else return
  _ = @by_use.remove(output.last_use)
  @used -= output.cost()
}
