// The preview folder. A result is put together under revisions/ and never changes there, and one
// rename then points the preview's link at it. So a result and its revision appear together.
//
//   apply.de.small -> revisions/apply.de.small.12
//   revisions/apply.de.small.12/revision
//   revisions/apply.de.small.12/preview.svg, or error.txt
import file_details
import io
import markup
import system
import ./design { Revision }

pub type Outcome = built(file: Text) | failed(message: Text)
pub data Exhibit { revision: Revision, outcome: Outcome }

pub type Gallery {
  folder: io.Folder,
  exhibits: Map<Text, Exhibit> = Map(),
  // The results that were replaced, oldest first, and when.
  replaced: Deque<(Text, MonotonicTime)> = Deque(),
}

// A replaced result stays this long, for a viewer that has just followed the link to it.
pub const linger = 5s

const new_link = ".link"

pub fn result_path(name: Str, revision: Revision) -> Text { "revisions/{name}.{revision}" }

// Takes over what an earlier run showed of these previews, and what it has only just replaced.
// Removes any other results.
pub fn Gallery.open(take folder: io.Folder, names: Set<Text>) -> Gallery {
  folder.make_folders("revisions")
  var gallery = Gallery { folder }
  gallery.restore_links(names)
  for entry in gallery.folder.list() {
    if entry.stat.kind is not :link { continue }
    revision = gallery.linked_revision(entry.name) else continue
    if names.has(entry.name) and gallery.read_outcome(entry.name, revision) is some(outcome) {
      gallery.exhibits[entry.name] = Exhibit { revision, outcome }
    } else {
      gallery.folder.remove(entry.name, durable: false)
    }
  }

  // If the last run was killed before it synced a link, a power cut could bring back the old one.
  gallery.folder.sync()
  gallery.sort_out_results()
  gallery
}

// A copy that followed the links has a folder in place of each. That may be all that's left of the
// result, since an earlier keepup removed the rest as it failed to start on such a copy.
fn Gallery.restore_links(self, names: Set<Text>) {
  with_results = Set.of(@folder.list_names("revisions").map(entry => Text(entry.cut_last('.').0)))
  for entry in @folder.list() {
    is_preview = names.has(entry.name) or with_results.has(entry.name)
    if is_preview
        and entry.stat.kind is :folder
        and @copied_revision(entry.name) is some(revision) {
      @restore_link(entry.name, result_path(entry.name, revision))
    }
  }
}

// Returns none for a folder that isn't a copy of a result.
fn Gallery.copied_revision(self, name: Str) -> Revision? {
  text = @folder.read("{name}/revision") catch io.Error { reason: :missing, .. } { return none }
  Revision.of(try text.trim().parse_digits(10))
}

fn Gallery.restore_link(self, name: Str, path: Str) {
  @folder.sync_tree(name)
  @folder.remove_tree(path, durable: false)

  // The link is made where the folder belongs, so that they can change places in one step.
  @put_link(path, path)
  if @folder.swap(name, path) { return }

  // A signal mustn't leave the preview missing.
  as_cleanup(() => {
    @folder.remove(path, durable: false)
    @folder.rename(name, path)
    @put_link(name, path)
  })
}

// Returns none for a link that isn't a preview's.
fn Gallery.linked_revision(self, name: Str) -> Revision? {
  target = system.decode_file_name(file_details.link_target_in(@folder, name))
  Revision.of(try (try target.strip_prefix("revisions/{name}.")).parse_digits(10))
}

// Returns none if someone has removed the result.
fn Gallery.read_outcome(self, name: Str, revision: Revision) -> Outcome? {
  path = result_path(name, revision)
  files = @folder.list_names(path) catch io.Error { reason: :missing, .. } { return none }
  if files.has("error.txt") {
    return :failed(@folder.read("{path}/error.txt").utf8_lossy())
  }

  :built(try files.first_where(file => file.starts_with("preview.")))
}

pub fn Gallery.exhibit(self, name: Str) -> read Exhibit? { @exhibits.get(name) }

pub fn Gallery.revision_of(self, name: Str) -> Revision { @exhibit(name)?.revision else 0 }

pub fn Gallery.newest(self) -> Revision {
  @exhibits.map((_, exhibit) => exhibit.revision).max() else 0
}

// Moves a chain's last output into the gallery.
pub fn Gallery.show_result(
  edit self,
  name: Str,
  revision: Revision,
  from: io.Folder,
  output: Str,
  extension: Str,
) {
  file = "preview.{extension}"
  from.rename(output, "{@prepare(name, revision)}/{file}", durable: false, into: @folder)
  @publish(name, Exhibit { revision, outcome: :built(file) })
}

pub fn Gallery.show_error(edit self, name: Str, revision: Revision, message: Str) {
  @folder.save("{@prepare(name, revision)}/error.txt", message, durable: false)
  @publish(name, Exhibit { revision, outcome: :failed(message) })
}

fn Gallery.prepare(self, name: Str, revision: Revision) -> Text {
  require revision > @revision_of(name), "a preview is never replaced by an older revision"

  path = result_path(name, revision)
  @folder.make_folders(path, durable: false)
  @folder.save("{path}/revision", "{revision}\n", durable: false)
  path
}

fn Gallery.publish(edit self, name: Str, take exhibit: Exhibit) {
  path = result_path(name, exhibit.revision)
  @folder.sync_tree(path)
  @folder.sync("revisions")
  previous = @exhibit(name).map(shown => result_path(name, shown.revision))
  if previous is some(replaced) { @mark_replaced(replaced) }
  @put_link(name, path)

  if previous is some(replaced) { @replaced.push_back((replaced, Clock.monotonic())) }
  @exhibits[name] = exhibit
}

fn Gallery.put_link(self, at: Str, target: Str) {
  @folder.remove_tree(new_link, durable: false)  // In a copy, one that was left over is a folder.
  file_details.make_symlink_below(@folder, new_link, target)
  @folder.rename(new_link, at)
}

// A result's modification time tells the next run when it was replaced.
fn Gallery.mark_replaced(self, path: Str) {
  now = system.FileTime.of(Clock.now())
  file_details.set_metadata(@folder, path, modified: now) catch io.Error { reason: :missing, .. } {}
}

fn Gallery.was_just_replaced(self, path: Str) -> Bool {
  @folder.stat(path) is some(stat) and Clock.now() - stat.modified.moment() < linger
}

pub fn Gallery.show_page(self, page: Html) { @folder.save("index.html", page.text()) }

pub fn Gallery.has_lingering(self) -> Bool { not @replaced.is_empty() }

pub fn Gallery.remove_replaced_before(edit self, time: MonotonicTime) {
  while @replaced.first() is some((path, replaced_at)) and replaced_at < time {
    @folder.remove_tree(path, durable: false)
    _ = @replaced.pop_front()
  }
}

// Only a result that's older than the one shown may linger, since a newer one's name may be needed.
fn Gallery.sort_out_results(edit self) {
  for entry in @folder.list_names("revisions") {
    path = "revisions/{entry}"
    (name, number) = entry.cut_last('.')
    shown = @revision_of(name)
    match number?.to_int() {
      some(revision) if revision == shown => {}
      some(revision) if revision < shown and @was_just_replaced(path) =>
        @replaced.push_back((path, Clock.monotonic()))
      else => @folder.remove_tree(path, durable: false)
    }
  }
}
