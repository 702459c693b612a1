// keepup PROJECT PREVIEWS [--import FOLDER]
//
// Reads edits from standard input, and keeps the previews in the folder PREVIEWS up with them.
import cli
import error
import io
import json
import sockets
import ./chains { Chains }
import ./gallery { Gallery }
import ./kept { Kept }
import ./messages { Edit }
import ./runner { Runner }
import ./store { Store }
import ./open_files
import ./pace
import ./project
import ./schedule
import ./stopping

// Keeps a folder of previews up with the edits that arrive on standard input.
data Arguments {
  project: cli.File,               // the JSON file that lists the screens and the commands
  previews: cli.File,              // the folder to show the previews in
  source: cli.File?,               // replace the saved design with this folder's files
  jobs: schedule.Count = 4,        // how many chains to run at once
  nearly_done: pace.Percent = 75,  // let an outdated chain finish if it's this far along
  max_stale: StaleLimit = 5s,      // or if its preview has been stale for this long
  timeout: Timeout = 1m,           // the time limit for each step
  keep_mib: kept.Mib = 1024,       // how much output to keep for reuse, or 0 to run every step
  warm: Bool,                      // reuse what earlier runs kept, since no tool has changed
}

Arguments is cli.Cli {
  project as "PROJECT"
  previews as "PREVIEWS"
  source as "--import FOLDER"
  nearly_done as "--nearly-done PERCENT"
  max_stale as "--max-stale DURATION"
  timeout as "--timeout DURATION"
  keep_mib as "--keep-mib N"
}

type StaleLimit = Duration where it >= 0s, "can't be negative"
type Timeout = Duration where it > 0s, "must be more than 0s"

// Where the store and the workspaces are, inside the preview folder.
const state_folder = ".keepup"

fn read_project(file: Path) -> project.Project {
  project.parse(io.read(file)) catch json.Error(e) { fail error.other("{file.display()}: {e}") }
}

fn folder_of(file: Path) -> Text {
  path = io.real_path(file)
  (folder, _) = path.cut_last('/')
  if folder.is_empty() { "/" } else { folder }
}

// This program replaces and removes files in the preview folder, so it has to be its own.
fn claim_folder(folder: io.Folder) -> io.Lock {
  // The system releases the lock however this process ends, so it's never left stale.
  lock = folder.lock(0s) catch io.Error { reason: :busy, .. } {
    fail error.other("another keepup is using {folder.name}")
  }

  names = folder.list_names()
  if not names.is_empty() and not names.has(state_folder) {
    fail error.other("the folder {folder.name} isn't empty, and isn't a preview folder")
  }

  folder.make_folders(state_folder)
  lock
}

// The folder to import is never changed, and anything in the preview folder may be.
fn check_apart(previews: Path, source: Path) {
  if io.is_within(previews, source) {
    fail error.other("the preview folder can't be inside the folder to import")
  }

  if io.is_within(source, previews) {
    fail error.other("the folder to import can't be inside the preview folder")
  }
}

fn read_import(arguments: Arguments, saved: Store) -> Edit {
  source = arguments.source?.path() else return Map()
  saved.replacement(io.Folder.open_to_read(source))
}

// Lowers --jobs if its chains would need more open files than this process may have.
fn fit_jobs(jobs: schedule.Count, previews: Size, state: Path) -> schedule.Count {
  claim if succeeds { result <= jobs }

  wanted = min(jobs, previews)
  room = open_files.room_for(wanted, state)
  if room == wanted { return jobs }
  if room == 0 {
    fail error.other("the limit on open files is too low, even for --jobs 1")
  }

  Log.line("keepup: --jobs is lowered to {room}, to stay within the limit on open files")
  room
}

fn run(arguments: Arguments) -> u8 {
  plan = read_project(arguments.project.path())
  top = arguments.previews.path()
  if arguments.source is some(source) { check_apart(top, source.path()) }

  folder = io.Folder.open_or_create(top)
  _lock = claim_folder(folder)

  names = Set.of(plan.previews().map(preview => preview.name()))
  shown = Gallery.open(io.Folder.open_to_edit(top), names)
  saved = Store.open(folder.subfolder(state_folder), shown.newest())
  first_change = read_import(arguments, saved)

  project_folder = folder_of(arguments.project.path())
  chain_options = chains.Options { steps: plan.steps, project_folder, timeout: arguments.timeout }
  kept_outputs = Kept.open(folder.subfolder(state_folder), arguments.keep_mib, arguments.warm)
  state: Path = "{top}/{state_folder}"
  commands = Chains.open(state, chain_options, kept_outputs)

  // This comes last, so that it counts all that stays open.
  jobs = fit_jobs(arguments.jobs, names.size, state)
  limits = schedule.Limits { jobs, max_stale: arguments.max_stale }
  options = runner.Options { limits, nearly_done: arguments.nearly_done }
  var work = Runner.new(plan, saved, shown, commands, options)
  work.run(first_change)
  if work.is_all_well() { 0 } else { 1 }
}

fn main() -> u8 {
  arguments = cli.read<Arguments>("keepup") catch e { return cli.report(e) }

  (exit_code, received) = sockets.until_signal(stopping.signals, stopping.grace, () => {
    stopping.listen(listener => with stopping.Requests = listener {
      run(arguments) catch e { io.report(2, "keepup: {e}") }
    })
  })

  if received is some(signal) { Signals.exit_with_signal(signal) }
  exit_code
}
