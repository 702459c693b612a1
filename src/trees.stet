// Removes trees of files in which a step may have left read-only folders.
import file_details
import io

// The mode that lets a folder's owner list it and change it.
const owner_rights = 0o700

pub fn force_remove(folder: io.Folder, top: Str) {
  folder.remove_tree(top, durable: false) catch io.Error { reason: :denied, .. } {
    make_removable(folder, top)
    folder.remove_tree(top, durable: false)
  }
}

// Makes every folder in a tree writable. Each is also moved up to the top, so that however deep the
// tree is, this needs no long paths and few open files.
fn make_removable(folder: io.Folder, top: Str) {
  make_writable(folder, top)
  var unlisted: List<Text> = [top]
  while unlisted.pop() is some(parent) {
    for entry in folder.list(parent) {
      if entry.stat.kind is not :folder { continue }
      path = "{parent}/{entry.name}"
      moved = "{top}/.removing.{entry.stat.inode}"
      make_writable(folder, path)
      folder.rename(path, moved, durable: false)
      unlisted.push(moved)
    }
  }
}

// This follows no link. A file keeps its mode, since it may have another name outside.
pub fn make_writable(folder: io.Folder, path: Str) {
  found = file_details.metadata_in(folder, path) else return
  if found.kind is :folder and (found.mode & owner_rights) != owner_rights {
    file_details.set_metadata(folder, path, mode: owner_rights)
  }
}
