// Finds out how many chains the limit on open files has room for.
import io

// A running step keeps its output open, two pipes, and three handles on its processes.
const per_chain = 6

// What's open for a moment as a step is started, a revision is saved or a result is shown.
pub const spare = 10

// Says how many of the `wanted` chains fit. It finds out by opening this folder again and again,
// since the limit doesn't tell how many files this process has inherited.
pub fn room_for(wanted: Int, folder: Path) -> Int {
  var held = List<io.Folder>()
  for room in 0..wanted {
    while held.size < spare + (room + 1) * per_chain {
      held.push(io.Folder.open_to_read(folder) catch io.Error { reason: :too_many, .. } {
        return room
      })
    }
  }

  wanted
}
