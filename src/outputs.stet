// The files that hold what steps have printed. They may be large, so none is read whole.
import codec
import io
import sha256
import system
import ./design { Digest }

pub fn digest(folder: io.Folder, path: Str) -> Digest {
  var hash = sha256.Sha256.new()
  folder.open(path).read_with(chunk => hash.add(chunk))
  codec.hex(hash.digest())
}

// Makes a copy and not a link, so that nothing which is done to one file reaches the other. Like
// any output, it may take up to half of the room on the disk.
pub fn duplicate(folder: io.Folder, from: Str, to: Str) {
  size = folder.open(from).size()
  if Disk.free_space(folder.handle) is :ok(free) and size > free - size {
    fail folder.error(to, :too_large)
  }

  folder.copy_file(from, to, durable: false)
}
