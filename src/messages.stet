// The lines that arrive on the pipe. Each is a JSON object that edits files, selects a screen, asks
// for a refresh, or does several of those.
import json { Json }
import ./project { DesignPath }

// The paths that change together in one revision. One with no contents is removed, along with every
// file below it, before the others are written.
pub type Edit = Map<DesignPath, List<u8>?>

// Says that an edit removes a file, by its own name or its folder's. It may also write it again.
pub spec fn removes(change: Edit, path: DesignPath) -> Bool {
  any removed, contents in change {
    contents is none and (removed == path or project.is_below(path, removed))
  }
}

pub type Action = remove | write

// The paths that an edit says to remove, or to write.
pub fn paths_to(action: Action, change: Edit) -> Set<DesignPath> {
  claim every path: DesignPath {
    result.has(path)
      == (change.get(path) is some(contents) and (contents is none) == (action is :remove))
  }

  var paths = Set<DesignPath>()
  for path, contents in change {
    if (contents is none) == (action is :remove) { paths.add(path) }
  }

  paths
}

pub data Message { select: Text?, change: Edit?, is_refresh: Bool = false }

pub type Refusal = malformed(json.Error) | unknown_screen(Text) | repeated_path(Text)

pub Refusal is Shown {
  fn text(self) -> LogLine {
    match self {
      :malformed(cause) => "{cause}"
      :unknown_screen(screen) => "the project has no screen named {screen}"
      :repeated_path(path) => "{path} is changed twice in one edit"
    }
  }
}

data Line {
  select: Text?,
  write: Map<DesignPath, Text> = Map(),
  write_base64: Map<DesignPath, List<u8>> = Map(),
  remove: List<DesignPath> = [],
  refresh: Bool = false,
}

Line is Json

// A line is accepted or refused as a whole, so that no revision holds just a part of an edit.
pub fn parse(text: [u8], screens: [project.Name]) -> Message {
  line = json.decode_strict<Line>(text) catch e { fail Refusal.malformed(e) }
  if line.select is some(screen) and not screens.any(known => known == screen) {
    fail Refusal.unknown_screen(screen)
  }

  var change: Edit = Map()
  for path, contents in line.write { add(edit change, path, copy contents.bytes) }
  for path, contents in line.write_base64 { add(edit change, path, contents) }
  for path in line.remove { add(edit change, path, none) }
  Message {
    select: line.select,
    change: if change.is_empty() { none } else { change },
    is_refresh: line.refresh,
  }
}

fn add(edit change: Edit, path: DesignPath, take contents: List<u8>?) {
  if change.has(path) { fail Refusal.repeated_path(path) }
  change[path] = contents
}
