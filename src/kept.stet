// Keeps the outputs of reusable steps in the store's folder, each under the key of its work.
//
//   kept/KEY   what a successful run printed
import io
import sorted { SortedMap }
import system
import ./design { Digest }
import ./outputs

// `time` is how long its run took, and `last_use` is higher for one that was made or reused later.
data Output { size: Size, time: Duration, digest: Digest, last_use: Int }

pub type Kept {
  folder: io.Folder,
  pub readonly limit: Int,
  by_key: Map<Digest, Output> = Map(),
  by_use: SortedMap<Int, Digest> = SortedMap.new(),
  used: Int = 0,
  next_use: Int = 0,
}
  // What's kept is within the limit, where each output counts as its size or as 4 KiB.
  claim @used == @by_key.values().sum(output => max(output.size, 4096))
  claim @used <= @limit
  claim every method { @limit == old @limit }

pub type Mib = Int where it >= 0

fn Output.cost(self) -> Int { max(@size, 4 << 10) }

// `folder` has to be the store's.
pub fn Kept.open(take folder: io.Folder, limit: Mib) -> Kept {
  claim if succeeds { result.limit == min(limit * 1024 * 1024, Int.max_value()) }

  folder.remove_tree("kept")
  Kept { folder, limit: limit.saturating_mul(1 << 20) }
}

// Keeps a copy of a run's output, if there's room. A chain can do without, so this never fails.
pub fn Kept.keep(edit self, key: Digest, path: Str, time: Duration) {
  @try_to_keep(key, path, time) catch io.Error(_) {}
}

fn Kept.try_to_keep(edit self, key: Digest, path: Str, time: Duration) {
  size = @folder.open(path).size()
  if size > @room() { return }
  output = Output { size, time, digest: outputs.digest(@folder, path), last_use: @next_use }
  @drop(key)
  if not @make_room(output.cost(), @room()) { return }

  @folder.make_folders("kept", durable: false)
  outputs.duplicate(@folder, path, "kept/{key}")
  @add(key, output)
}

// Kept outputs take at most half of what would be free without them, so they never fill the disk.
fn Kept.room(self) -> Int {
  :ok(free) = Disk.free_space(@folder.handle) else return @limit
  min(@limit, (free + @used) / 2)
}

// Drops nothing for an output that wouldn't fit even so.
fn Kept.make_room(edit self, cost: Int, room: Int) -> Bool {
  if cost > room { return false }
  while @used > room - cost {
    if not @drop_oldest() { return false }
  }

  true
}

fn Kept.add(edit self, key: Digest, output: Output) {
  proved require not @by_key.has(key) and @used + output.cost() <= @limit

  @by_key[key] = output
  _ = @by_use.put(output.last_use, key)
  @used += output.cost()
  @next_use = output.last_use + 1
}

// Copies the output of this work to `path`, and returns how long its run took. Returns none, and
// leaves nothing there, unless the copy is just what the run printed.
pub fn Kept.reuse(edit self, key: Digest, path: Str) -> Duration? {
  output = copy try @by_key.get(key)
  if not @copy_intact(key, output, path) {
    @folder.remove(path, durable: false) catch _ {}  // If it stays, the step can't start.
    @drop(key) catch _ {}                            // If it stays, it's checked again.
    return none
  }

  @forget(key)
  @add(key, Output { ..output, last_use: @next_use })
  output.time
}

fn Kept.copy_intact(self, key: Digest, output: Output, path: Str) -> Bool {
  {
    outputs.duplicate(@folder, "kept/{key}", path)
    outputs.digest(@folder, path) == output.digest
  } catch io.Error(_) {
    false
  }
}

// Returns false if there's none, or its file can't be removed.
pub fn Kept.drop_oldest(edit self) -> Bool {
  key = copy (@by_use.first() else return false).value
  @drop(key) catch _ { return false }
  true
}

// An output counts toward the limit until its file has gone.
fn Kept.drop(edit self, key: Digest) {
  if not @by_key.has(key) { return }
  @folder.remove_tree("kept/{key}", durable: false)
  @forget(key)
}

fn Kept.forget(edit self, key: Digest) {
  output = @by_key.swap_remove(key) else return
  _ = @by_use.remove(output.last_use)
  @used -= output.cost()
}
