# Reviews

## 2027-01-08, at 857f9c5
Two bugs, both with large designs. They were seen on 4 cores, and the sizes that show them will
depend on the machine.

### 1. SIGTERM while busy loses an edit, or leaves a page that calls old previews up to date
Import 20,000 files, `d/0` to `d/19999`, where `d/N` holds `icon` and its number. There's one
language and one size, the project reads `d`, and its one step is `cat d/0`, with no `reads`.

**The edit**
- Input: 32 screens and `--jobs 32`. Once .keepup/work appears, send `{"write": {"d/0": "new"}}`.
  Wait until keepup has read it (FIONREAD on the pipe gives 0), and send SIGTERM 0.5 s later. Then
  restart without `--import`.
- Right answer: the previews show `new`. NOTES.md says that a signal keeps the edits read so far.
- What it did: it printed `stopped: the grace period after a signal ran out`. The restart showed
  `icon0` and exited with 0, so the edit was gone, in both of two tries. Its `revision` line had not
  been printed. With 4 or 16 screens and jobs, the edit was kept.

**The page**
- Input: 8 screens and `--jobs 8`. Once it has settled, send that edit, and SIGTERM 0.5 s later.
- Right answer: the page says "keepup has stopped.", and calls no outdated preview up to date.
  README.md excuses only SIGKILL.
- What it did: it ended after 5.5 s with the same message, and with revision 2 saved. The page went
  on reloading, with "Revision 1" and "8 of 8 previews are up to date."

### 2. A step that's well within `--timeout` shows a timeout, if its picture and the design are large
- Input: 16 screens in one language and size, which read `d`. Import 5,000 files of 1,000 bytes into
  it, or 10 files of 15 MiB. The one step is `sleep .5; head -c 300000 /dev/zero`. Run with
  `--jobs 8 --timeout 1s` and no edits, and keep reading the output.
- Right answer: 16 pictures, and exit 0. The step takes 0.5 s, and README.md advises a timeout "a
  little above the slowest step's time". NOTES.md allows for a false timeout only while nobody reads
  keepup's output.
- What it did: 6 previews showed `took longer than 1s` in place of a picture, and it exited with 1.
  With `--jobs 16`, 10 to 12 did. Giving the step `reads` of `d` and `{screen}` made no difference.
  With the default jobs, 20,000 small files and `--timeout 2s`, 7 of 12 failed. None failed with
  `--jobs 1`, with an empty design, or with `echo ok` as the picture.
- It also happened to 4 of 24 previews, with the default jobs and an empty design, when one line
  wrote 200 MiB to a file that no preview reads.

### For the owner to decide
Each was seen, and each is documented or may be deliberate.
- **Running the same command again discards the designer's edits,** if it has `--import`, as
  README.md's first one does. Nothing warns of it, or of the hidden files that are skipped.
- **A refresh doesn't rescue a hung tool** once its previews are past the stale limit. With all four
  jobs hung and `--timeout 15s`, a mended tool that was refreshed at 6 s built nothing until 15 s.
  The old tool's timeouts were shown first. By default that wait is up to a minute.
- **A refresh doesn't follow a switched link to the project's folder.** Start on `cur/p.json` with
  `cur -> v1`, switch it to `v2`, and refresh. `$PREVIEW_PROJECT/tool` is still the one in `v1`, so
  the old tool's picture is shown at the refresh's revision, with no warning.
- **An editor that dies in mid-line costs the next editor its first edit,** on a shared pipe. The
  two are refused as one line, and only keepup's standard error says so.
- **A step may also show a timeout after keepup is suspended,** by SIGSTOP and then SIGCONT.
- **A second Ctrl-C leaves the page reloading and "building",** as SIGKILL does, if a step is slow
  to stop. No process was left.
- **A design.json that's cut short refuses every start,** even with `--import`. Removing it lets
  keepup start with an empty design, and it then deletes the saved contents.
- **A start without `--warm` takes 15 s on a full store** of 262,000 outputs, and 1 s with it.

### Tried, with nothing found
- 104 random runs of 70 lines with real processes, checked against a model. They mixed edits,
  selections, changed tools with refreshes, failing and stubborn steps, and signals and SIGKILL
  followed by `--warm`. No preview went back, mixed revisions, kept an old tool's work after a
  refresh, or failed to catch up.
- Odd values of `refresh`, repeated fields, odd and longest paths, and extreme options.
- A step that exits with 0 on SIGTERM after half its output, signals its group or its parent, stops
  itself or starts a daemon. `nohup`, closed input, and piping keepup into itself.
- A preview folder that's reached through a link, or is moved, emptied or removed while in use. Kept
  outputs replaced by pipes and links, and saved contents cut short.
- 20,000 previews (35 s), 100,000 refreshes in a row, and 3,000 edits with an eye on memory and
  open files.

Not tried: a full disk, a power cut, and running as anyone but root.
