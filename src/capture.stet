// Takes in what a running step writes. That comes through pipes and not straight into files,
// because many commands exit with 0 even if a full disk cut their output short.
import io
import system
import ./kept { Kept }

// The most that one step may print.
const max_output_mib = 256

// An error shows this much from the end of what the step wrote to standard error.
pub const max_error_bytes = 16 << 10

pub type Capture {
  output: io.File,
  printed: Int = 0,
  pub readonly errors: List<u8> = [],
  pub readonly failure: OutputFailure? = none,
}

pub type OutputFailure = too_long | lost(io.Error)

// This follows the step's name in its preview's error.
pub fn OutputFailure.describe(self) -> Text {
  match self {
    :too_long => "printed more than {max_output_mib} MiB"
    :lost(cause) => "lost its output: {cause}"
  }
}

pub fn Capture.new(take output: io.File) -> Capture { Capture { output } }

pub fn Capture.is_saved_in(self, file: io.File) -> Bool { file.stat().is_same_file(@output.stat()) }

// Returns false if the output can't be saved.
pub fn Capture.add_output(edit self, bytes: [u8], edit spare: Kept) -> Bool {
  if @failure is not none { return false }
  @printed += bytes.size
  if @printed > max_output_mib << 20 {
    @discard_output(:too_long)
  } else {
    add_leaving_room(@output, bytes, edit spare) catch e { @discard_output(:lost(e)) }
  }

  @failure is none
}

fn Capture.discard_output(edit self, take failure: OutputFailure) {
  @failure = failure

  // Under a quota, the error may need this room. The file goes with its workspace in any case.
  @output.resize(0) catch _ {}
}

// An output may take up to half of the room on the disk. So a step that never stops printing fails
// while edits, errors and other previews can still be saved. Discarded outputs give up their room
// first, and then kept ones.
fn add_leaving_room(output: io.File, bytes: [u8], edit spare: Kept) {
  while Disk.free_space(output.handle) is :ok(free)
      and output.size() + bytes.size > free - bytes.size {
    if not spare.sweep_one() and not spare.drop_oldest() { fail output.error(:too_large) }
  }

  output.add(bytes)
}

pub fn Capture.add_errors(edit self, bytes: [u8]) {
  @errors.extend(bytes)
  if @errors.size > max_error_bytes { @errors.remove_range(0, @errors.size - max_error_bytes) }
}
