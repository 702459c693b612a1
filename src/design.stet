// The design at one revision: which files it has, and a digest of each one's contents.
import codec
import json { Json }
import sha256
import ./project { DesignPath, Preview }

// Revisions count up from 1, and 0 stands for the time before the first.
pub type Revision = Int where it >= 0

// Equal contents have equal digests, so a digest also serves as the name of a stored file.
pub type Digest = Text where it.size == 64 and it.bytes.all(byte => byte is '0'..='9' | 'a'..='f')

pub data Design { revision: Revision = 0, files: Map<DesignPath, Digest> = Map() }

pub Design is Json { is_saved = true }

pub fn digest_of(contents: [u8]) -> Digest { codec.hex(sha256.sha256(contents)) }

// Makes the next revision, in which a file with no digest is removed. Returns the files that differ
// from the last revision's, which leaves out any that was saved again unchanged.
pub fn Design.revise(edit self, changes: Map<DesignPath, Digest?>) -> List<DesignPath> {
  claim @revision == old @revision + 1
  claim every path, digest in changes { @files.get(path) == digest }
  claim every path: DesignPath {
    if not changes.has(path) { @files.get(path) == (old @files).get(path) }
  }

  claim every path: DesignPath {
    result.has(path) == (@files.get(path) != (old @files).get(path))
  }

  var changed = List<DesignPath>()
  for path, digest in changes {
    if @files.get(path) == digest { continue }
    changed.push(path)
    if digest is some(written) { @files[path] = written } else { @files.swap_remove(path) }
  }

  @revision += 1
  changed
}

// The files that a preview's chain is given.
pub fn Design.files_for(self, preview: Preview) -> Map<DesignPath, Digest> {
  // It gets every file that it reads, as that is in this revision, and no other.
  claim every path: DesignPath {
    result.get(path) == if preview.depends_on(path) { @files.get(path) } else { none }
  }

  var files = Map<DesignPath, Digest>()
  for path, digest in @files {
    if preview.reads(path) { files[path] = digest }
  }

  files
}

// A preview that an edit doesn't affect counts as up to date. That hides no change, since its chain
// would be given the same files as before. Nor is a preview rebuilt for nothing.
pub fn is_affected_just_when_its_files_differ(
  before: Design,
  changes: Map<DesignPath, Digest?>,
  previews: [Preview],
  at: Size,
) -> Bool {
  require at < previews.size
  claim result

  var after = copy before
  is_affected = project.affected(previews, after.revise(changes)).has(at)
  is_affected == (after.files_for(previews[at]) != before.files_for(previews[at]))
}
