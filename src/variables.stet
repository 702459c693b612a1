// The environment variables that tell a step what it's building.
import exec
import ./design { Revision }
import ./project { Name, Preview }
import ./work { Work }

pub type Variables {
  project_folder: Text,
  screen: Name?,
  language: Name?,
  size: Name?,
  revision: Revision?,
}

// A step that isn't reusable is told everything.
pub fn Variables.of_preview(
  preview: Preview,
  revision: Revision,
  project_folder: Str,
) -> Variables {
  Variables {
    project_folder,
    screen: preview.screen,
    language: preview.language,
    size: preview.size,
    revision,
  }
}

pub fn Variables.of_work(given: Work) -> Variables {
  Variables {
    project_folder: given.project_folder,
    screen: given.screen,
    language: given.language,
    size: given.size,
    revision: none,
  }
}

pub fn Variables.add_to(self, edit start: exec.Start) {
  put(edit start, "PREVIEW_PROJECT", @project_folder)
  put(edit start, "PREVIEW_SCREEN", @screen)
  put(edit start, "PREVIEW_LANGUAGE", @language)
  put(edit start, "PREVIEW_SIZE", @size)
  put(edit start, "PREVIEW_REVISION", @revision.map(revision => "{revision}"))
}

// What a step isn't given, it mustn't inherit from whoever started keepup.
fn put(edit start: exec.Start, name: Literal, given: Text?) {
  if given is some(value) {
    start.env.push(exec.Variable { name: "{name}", value })
  } else {
    start.settings.push(exec.unset(name))
  }
}
