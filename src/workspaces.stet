// Where each chain works. All these paths are below the store's folder.
//
//   work/NAME.REVISION/design/     a copy of the files that it reads, and its working folder
//   work/NAME.REVISION/N/design/   the same for step N alone, if that step is reusable
//   work/NAME.REVISION/N.output    what step N printed, which is the next step's input
import io
import ./design { Revision }
import ./project { Preview }
import ./stopping
import ./trees

const parent = "work"

// How long keepup goes on removing workspaces, once it has had a signal.
const tidying_time = 2s

pub type Workspace { name: Text }

pub fn Workspace.of(preview: Preview, revision: Revision) -> Workspace {
  Workspace { name: "{preview.name()}.{revision}" }
}

pub fn Workspace.top(self) -> Text { "{parent}/{@name}" }
pub fn Workspace.design_folder(self) -> Text { "{@top()}/design" }
fn Workspace.step_folder(self, step: Int) -> Text { "{@top()}/{step}" }
pub fn Workspace.step_design_folder(self, step: Int) -> Text { "{@step_folder(step)}/design" }
pub fn Workspace.output(self, step: Int) -> Text { "{@top()}/{step}.output" }

pub fn Workspace.remove(self, state: io.Folder) { remove_or_warn(state, @top()) }

pub fn Workspace.remove_step_folder(self, state: io.Folder, step: Int) {
  remove_or_warn(state, @step_folder(step))
}

// A large design's take too long to keep a signal waiting for, so they're left for the next start.
pub fn remove_all(state: io.Folder) {
  began = Clock.monotonic()
  for name in state.list_names(parent) catch _ { [] } {
    if Clock.monotonic() - began > tidying_time and stopping.is_asked() { return }
    trees.force_remove(state, Workspace { name }.top()) catch _ {}  // It's tried again below.
  }

  remove_or_warn(state, parent)
}

// A step may leave what can't be removed, such as another user's folder. That harms no preview,
// because a workspace's name is never used again.
fn remove_or_warn(state: io.Folder, path: Str) {
  trees.force_remove(state, path) catch e { Log.line("keepup: couldn't clean up: {e}") }
}
