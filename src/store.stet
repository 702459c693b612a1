// Saves the latest revision on disk, so that a restart carries on from it and not from an older
// one.
//
//   design.json    the revision's number, and each file's digest
//   files/DIGEST   a file's contents
import io
import json
import ./design { Design, Digest, Revision }
import ./messages { Edit }
import ./project { DesignPath, Preview }
import ./stopping

pub type Store {
  folder: io.Folder,
  pub readonly design: Design,
  // The revision in design.json, and the contents that it refers to.
  saved: Revision,
  stored: Set<Digest>,
  unsaved: Map<Digest, List<u8>> = Map(),
  // Whether files/ has an earlier revision's contents too, which a running chain needed.
  has_leftovers: Bool = false,
  // Every folder that has held a file in this run. Most edits name none, and so need no search.
  known_folders: Set<Text>,
}
  claim every path, _ in @design.files {
    every folder: Text {
      if project.is_below(path, folder) { @known_folders.has(folder) }
    }
  }
  claim every digest, contents in @unsaved { digest == design.digest_of(contents) }

pub data Damaged { file: Text, cause: json.Error }

pub Damaged is Shown {
  fn text(self) -> LogLine { "{@file} is damaged: {@cause}" }
}

pub data DamagedCopy { path: DesignPath }

pub DamagedCopy is Shown {
  fn text(self) -> LogLine { "the saved copy of {@path} is damaged" }
}

pub data Clash { upper: DesignPath, lower: DesignPath }

pub Clash is Shown {
  fn text(self) -> LogLine {
    "the file {@upper} can't also be a folder that holds {@lower}"
  }
}

// New revisions are numbered above `shown`, even if someone has removed design.json.
pub fn Store.open(take folder: io.Folder, shown: Revision) -> Store {
  folder.make_folders("files")
  var design = load(folder)
  saved = design.revision
  stored = Set.of(design.files.values())
  design.revision = max(saved, shown)
  var known_folders = Set<Text>()
  note_folders(edit known_folders, design.files.keys())
  Store { folder, design, saved, stored, known_folders }
}

fn note_folders(edit known: Set<Text>, paths: [DesignPath]) {
  claim every folder in old known { known.has(folder) }
  claim every path in paths {
    every folder: Text {
      if project.is_below(path, folder) { known.has(folder) }
    }
  }

  for path in paths {
    for folder in project.folders_above(path) { known.add(folder) }
  }
}

fn load(folder: io.Folder) -> Design {
  text = folder.read("design.json") catch io.Error { reason: :missing, .. } { return Design {} }
  json.decode<Design>(text) catch cause {
    fail Damaged { file: folder.name_of("design.json"), cause }
  }
}

// Makes the next revision in memory, and returns the files that it changed.
pub fn Store.revise(edit self, take change: Edit) -> List<DesignPath> {
  // An edit is only refused for the clash that's named, and then it changes nothing.
  claim if fails Clash { upper, lower } { (old self).clashes(old change, upper, lower) }
  claim if fails { identical(self, old self) }

  claim if succeeds { @design.revision == old @design.revision + 1 }
  claim if succeeds {
    every path: DesignPath {
      @design.files.get(path)
        == if (old change).get(path) is some(some(contents)) {
          some(design.digest_of(contents))
        } else if messages.removes(old change, path) {
          none
        } else {
          (old @design.files).get(path)
        }
    }
  }

  claim if succeeds {
    every path: DesignPath {
      result.has(path) == (@design.files.get(path) != (old @design.files).get(path))
    }
  }

  // A file that it writes has no other file above or below it.
  claim if succeeds {
    every upper, _ in @design.files {
      every lower, _ in @design.files {
        if project.is_below(lower, upper) {
          not (old change).has(upper) and not (old change).has(lower)
        }
      }
    }
  }

  if @find_clash(change) is some(clash) { fail clash }

  swept = @files_below(messages.paths_to(:remove, change))
  prove every path, _ in @design.files {
    if not change.has(path) { swept.has(path) == messages.removes(change, path) }
  }

  var digests = @stage_all(change)
  spec named = digests
  for at, path in swept {
    invariant every other: DesignPath {
      digests.get(other)
        == if not named.has(other) and swept[..at].has(other) {
          some(none)
        } else {
          named.get(other)
        }
    }

    if not digests.has(path) { digests[path] = none }
  }

  note_folders(edit @known_folders, digests.keys())
  @design.revise(digests)
}

// Says that the design would have this file once the edit is applied.
spec fn Store.has_after(self, change: Edit, path: DesignPath) -> Bool {
  change.get(path) is some(some(_))
    or (@design.files.has(path) and not messages.removes(change, path))
}

// Says that the edit would leave one of these files below the other, and writes either of them.
spec fn Store.clashes(self, change: Edit, upper: DesignPath, lower: DesignPath) -> Bool {
  project.is_below(lower, upper)
    and @has_after(change, upper)
    and @has_after(change, lower)
    and (change.has(upper) or change.has(lower))
}

// A saved design may have a clash already, which mustn't hold up the edits of other files.
fn Store.find_clash(self, change: Edit) -> Clash? {
  claim if result is some(clash) { @clashes(change, clash.upper, clash.lower) }
  claim if result is none {
    every upper: DesignPath {
      every lower: DesignPath { not @clashes(change, upper, lower) }
    }
  }

  written = messages.paths_to(:write, change)
  suspects = written.keys() + @files_below(written)
  prove every upper: DesignPath {
    every lower: DesignPath {
      if @clashes(change, upper, lower) { suspects.has(lower) }
    }
  }

  for lower in suspects {
    if @clash_above(change, lower) is some(upper) { return Clash { upper, lower } }
  }

  none
}

fn Store.clash_above(self, change: Edit, lower: DesignPath) -> DesignPath? {
  claim if result is some(upper) { @clashes(change, upper, lower) }
  claim if result is none {
    every upper: DesignPath { not @clashes(change, upper, lower) }
  }

  if not @will_have(change, lower) { return none }
  for upper in project.folders_above(lower) {
    if @will_have(change, upper) and (change.has(upper) or change.has(lower)) {
      return DesignPath(upper)
    }
  }

  none
}

fn Store.will_have(self, change: Edit, path: Str) -> Bool {
  claim every file: DesignPath {
    if file == path { result == @has_after(change, file) }
  }

  if change.get(path) is some(contents) { return contents is not none }
  @design.files.has(path)
    and not project.folders_above(path).any(folder => change.get(folder) is some(none))
}

// Lists the files that are below any of these paths.
fn Store.files_below(self, paths: Set<DesignPath>) -> List<DesignPath> {
  claim every file: DesignPath {
    result.has(file)
      == (@design.files.has(file) and any path in paths { project.is_below(file, path) })
  }

  if not paths.any(path => @known_folders.has(path)) { return [] }
  var found = List<DesignPath>()
  for file, _ in @design.files {
    if project.folders_above(file).any(folder => paths.has(folder)) { found.push(file) }
  }

  found
}

// Returns the edit with a digest in place of each file's contents.
fn Store.stage_all(edit self, take change: Edit) -> Map<DesignPath, Digest?> {
  claim every path: DesignPath {
    result.get(path)
      == (old change).get(path).map(written => written.map(bytes => design.digest_of(bytes)))
  }

  var digests = Map<DesignPath, Digest?>()
  spec var count = 0
  for path, contents in take change {
    invariant every done, digest in digests {
      (old change).get(done) is some(written)
        and digest == written.map(bytes => design.digest_of(bytes))
    }

    invariant every at in 0..count { digests.has((old change).entry_list()[at].key) }

    spec count += 1

    digests[path] = if take contents is some(bytes) { @stage(bytes) } else { none }
  }

  digests
}

// Holds contents in memory until the next save.
fn Store.stage(edit self, take contents: List<u8>) -> Digest {
  digest = design.digest_of(contents)
  @unsaved[digest] = contents
  digest
}

// Returns none if someone has removed or changed the stored file.
fn Store.read_intact(self, digest: Digest) -> List<u8>? {
  contents = @folder.read("files/{digest}") catch io.Error { reason: :missing, .. } { return none }
  if design.digest_of(contents) == digest { contents } else { none }
}

// Saves the latest revision. Those since the last save are skipped, so a burst of edits costs one
// save. Whenever the power fails, design.json refers only to contents that are whole.
// The contents of the earlier revisions in `in_use` stay, so that their files can still be copied.
pub fn Store.save(edit self, in_use: [Frozen<Design>] = []) {
  claim identical(@design, old @design) and if succeeds { @saved == @design.revision }

  // Contents are only ever stored under their own digest, so a chain can't be given another's.
  claim before io.Folder.save(_, name, contents, _) {
    name == "design.json" or name == "files/{design.digest_of(contents)}"
  }

  if @saved == @design.revision {
    if @has_leftovers and in_use.is_empty() { @remove_old_contents(in_use) }
    return
  }

  needed = Set.of(@design.files.values())
  var written = List<Text>()
  for digest, contents in @unsaved {
    if not needed.has(digest) { continue }
    if @stored.has(digest) and @read_intact(digest) is not none { continue }
    @folder.save("files/{digest}", contents, durable: false)
    written.push("files/{digest}")
  }

  @folder.sync_all(written + ["files"])
  @folder.save("design.json", json.encode(@design))
  @saved = @design.revision
  @stored = needed
  @unsaved.clear()
  @remove_old_contents(in_use)
}

fn Store.remove_old_contents(edit self, in_use: [Frozen<Design>]) {
  var wanted = Set<Digest>()
  for earlier in in_use { wanted.extend(earlier.files.values()) }

  @has_leftovers = false
  for name in @folder.list_names("files") {
    match Digest.of(name) {
      some(digest) if @stored.has(digest) => {}
      some(digest) if wanted.has(digest) => @has_leftovers = true
      else => @folder.remove("files/{name}", durable: false)
    }
  }
}

// Returns the part of the latest revision that a preview reads.
pub fn Store.design_for(self, preview: Preview) -> Design {
  require @saved == @design.revision
  claim result.revision == @design.revision
  claim every path: DesignPath {
    result.files.get(path) == if preview.depends_on(path) { @design.files.get(path) } else { none }
  }

  Design { revision: @design.revision, files: @design.files_for(preview) }
}

// Copies files to `to`, a path below the store's folder. They aren't links, so nothing that a chain
// does to them reaches another.
pub fn Store.copy_files(self, wanted: Map<DesignPath, Digest>, to: Str) {
  // It copies only these files, each with the contents that its digest stands for.
  claim before io.Folder.save(_, target, contents, _) {
    any path, digest in wanted {
      design.digest_of(contents) == digest and target == "{to}/{path}"
    }
  }

  // It fails unless it has copied them all.
  claim if succeeds {
    every path, digest in wanted {
      any io.Folder.save(_, target, contents, _) returned _ {
        design.digest_of(contents) == digest and target == "{to}/{path}"
      }
    }
  }

  claim never uses files except [files.read, io.Folder.make_folders, io.Folder.save]

  @folder.make_folders(to, durable: false)
  for entry in wanted.entry_list() {
    if stopping.is_asked() { fail @folder.error(to, :canceled) }
    MapEntry { key: path, value: digest } = entry
    if path.cut_last('/') is (parent, some(_)) {
      @folder.make_folders("{to}/{parent}", durable: false)
    }

    contents = @read_intact(digest) else fail DamagedCopy { path }
    @folder.save("{to}/{path}", contents, durable: false)
  }
}

// Returns the edit that replaces the whole design with the files in `source`, apart from hidden
// ones such as .git.
pub fn Store.replacement(self, source: io.Folder) -> Edit {
  var change: Edit = Map()
  for path, _ in @design.files { change[path] = none }
  for entry in source.walk("", below => not is_hidden(below)) {
    if is_hidden(entry.name) or entry.stat.kind is :folder { continue }
    path = DesignPath.of(entry.name) else fail source.error(entry.name, :invalid)
    change[path] = source.read(path)
  }

  change
}

fn is_hidden(path: Str) -> Bool { path.split('/').any(name => name.starts_with(".")) }
