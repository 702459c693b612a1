# Reviews
The bugs below have been fixed, as have the timeouts after a suspension and the copied preview
folder. The owner has settled the other points as the program works.

## 2027-01-08, at 857f9c5
Two bugs, both with large designs. They were seen on 4 cores, and the sizes that show them will
depend on the machine.

### 1. SIGTERM while busy loses an edit, or leaves a page that calls old previews up to date
Import 20,000 files, `d/0` to `d/19999`, where `d/N` holds `icon` and its number. There's one
language and one size, the project reads `d`, and its one step is `cat d/0`, with no `reads`.

**The edit**
- Input: 32 screens and `--jobs 32`. Once .keepup/work appears, send `{"write": {"d/0": "new"}}`.
  Wait until keepup has read it (FIONREAD on the pipe gives 0), and send SIGTERM 0.5 s later. Then
  restart without `--import`.
- Right answer: the previews show `new`. NOTES.md says that a signal keeps the edits read so far.
- What it did: it printed `stopped: the grace period after a signal ran out`. The restart showed
  `icon0` and exited with 0, so the edit was gone, in both of two tries. Its `revision` line had not
  been printed. With 4 or 16 screens and jobs, the edit was kept.

**The page**
- Input: 8 screens and `--jobs 8`. Once it has settled, send that edit, and SIGTERM 0.5 s later.
- Right answer: the page says "keepup has stopped.", and calls no outdated preview up to date.
  README.md excuses only SIGKILL.
- What it did: it ended after 5.5 s with the same message, and with revision 2 saved. The page went
  on reloading, with "Revision 1" and "8 of 8 previews are up to date."

### 2. A step that's well within `--timeout` shows a timeout, if its picture and the design are large
- Input: 16 screens in one language and size, which read `d`. Import 5,000 files of 1,000 bytes into
  it, or 10 files of 15 MiB. The one step is `sleep .5; head -c 300000 /dev/zero`. Run with
  `--jobs 8 --timeout 1s` and no edits, and keep reading the output.
- Right answer: 16 pictures, and exit 0. The step takes 0.5 s, and README.md advises a timeout "a
  little above the slowest step's time". NOTES.md allows for a false timeout only while nobody reads
  keepup's output.
- What it did: 6 previews showed `took longer than 1s` in place of a picture, and it exited with 1.
  With `--jobs 16`, 10 to 12 did. Giving the step `reads` of `d` and `{screen}` made no difference.
  With the default jobs, 20,000 small files and `--timeout 2s`, 7 of 12 failed. None failed with
  `--jobs 1`, with an empty design, or with `echo ok` as the picture.
- It also happened to 4 of 24 previews, with the default jobs and an empty design, when one line
  wrote 200 MiB to a file that no preview reads.

### For the owner to decide
Each was seen, and each is documented or may be deliberate.
- **Running the same command again discards the designer's edits,** if it has `--import`, as
  README.md's first one does. Nothing warns of it, or of the hidden files that are skipped.
- **A refresh doesn't rescue a hung tool** once its previews are past the stale limit. With all four
  jobs hung and `--timeout 15s`, a mended tool that was refreshed at 6 s built nothing until 15 s.
  The old tool's timeouts were shown first. By default that wait is up to a minute.
- **A refresh doesn't follow a switched link to the project's folder.** Start on `cur/p.json` with
  `cur -> v1`, switch it to `v2`, and refresh. `$PREVIEW_PROJECT/tool` is still the one in `v1`, so
  the old tool's picture is shown at the refresh's revision, with no warning.
- **An editor that dies in mid-line costs the next editor its first edit,** on a shared pipe. The
  two are refused as one line, and only keepup's standard error says so.
- **A step may also show a timeout after keepup is suspended,** by SIGSTOP and then SIGCONT.
- **A second Ctrl-C leaves the page reloading and "building",** as SIGKILL does, if a step is slow
  to stop. No process was left.
- **A design.json that's cut short refuses every start,** even with `--import`. Removing it lets
  keepup start with an empty design, and it then deletes the saved contents.
- **A start without `--warm` takes 15 s on a full store** of 262,000 outputs, and 1 s with it.

### Tried, with nothing found
- 104 random runs of 70 lines with real processes, checked against a model. They mixed edits,
  selections, changed tools with refreshes, failing and stubborn steps, and signals and SIGKILL
  followed by `--warm`. No preview went back, mixed revisions, kept an old tool's work after a
  refresh, or failed to catch up.
- Odd values of `refresh`, repeated fields, odd and longest paths, and extreme options.
- A step that exits with 0 on SIGTERM after half its output, signals its group or its parent, stops
  itself or starts a daemon. `nohup`, closed input, and piping keepup into itself.
- A preview folder that's reached through a link, or is moved, emptied or removed while in use. Kept
  outputs replaced by pipes and links, and saved contents cut short.
- 20,000 previews (35 s), 100,000 refreshes in a row, and 3,000 edits with an eye on memory and
  open files.

Not tried: a full disk, a power cut, and running as anyone but root.

## 2027-01-08, at c5bd59e
A second look at the same code, where the review above didn't go. Two more bugs, seen on 4 cores.
Those above are still open.

### 1. SIGTERM to keepup and its steps together can show an error, or keep half a picture
That's how a service manager usually stops a program, and how a machine shuts down. Here a script
sent SIGTERM to keepup first, and straight afterward to each of its descendants.

- Input: 40 screens in one language and size, an empty design and the default options. Each preview
  has a picture from an earlier run. Start again with one of these as the only step, and send the
  signals just as keepup prints a line, while chains are running.
  - A: `sleep .$(($$ % 3 + 1)); echo ok`
  - B: `trap 'exit 0' TERM; echo top; sleep .$(($$ % 3 + 1)) & wait; echo bottom`, with `reads` of
    `{screen}`. It stands for a tool that exits cleanly when it's told to stop.
- Right answer: each preview has its earlier picture or a whole new one. NOTES.md says that SIGTERM
  stops the chains without showing errors, and its rule 10 says that reuse never changes a preview.
- What it did, with A: in 2 of 30 tries, two or three pictures were replaced by errors. It also
  happened in 7 of 100 tries with such steps and the signals at a random moment. The errors that I
  read said `was killed by signal 15`.
- What it did, with B: in 11 of 30 tries, one to three previews showed just `top` as their picture.
  A restart with `--warm` showed the same half pictures at its new revision, and exited with 0.
- With SIGTERM to keepup alone, neither happened, in 30 tries each.

### 2. After keepup has been busy, chains that have barely begun are no longer canceled
- Input: 4 screens in one language and size, which read `t` and `d`. The steps are
  `sleep .05; echo a`, with empty `reads`, and `sleep .5; cat - t`, with no `reads`. Import `t` and
  20,000 small files in `d`, with `--max-stale 1h`. Once it has settled, remove `d`, so that the
  design is tiny, and let it settle again. Then write `t`, and write it again 0.1 s after the chains
  start.
- Right answer: all four are canceled, as they are if `d` was never there. They're 0.15 s into
  0.55 s of work, far short of 75%. See rule 6 in NOTES.md, and its line that a reused step goes by
  its real run's time.
- What it did: it canceled none, and built all four at the outdated revision, in three of three
  tries. The same happened on the next pair of edits, and after a restart with `--warm`. A refresh
  ended it. The name of the 0.05 s step's file in .keepup/kept gave its time as 2.3 s.
- Suspending keepup for 10 s during a 0.2 s reusable step did the same, with a design of one file.
  No preview was wrong, but the latest edit waits behind work that's already outdated.

### For the owner to decide
Each was seen.
- **A preview folder that was copied with its links followed can't be used,** as after `cp -rL` or
  a zip. Every start exits with 2 and `"out/a.en.s": it's a folder`, which doesn't say what to do.
  That folder has the only copy of the designer's edits, so it's one that people will back up.
  A copy by `cp -a` works.
- **The page holds every error in full.** When 20,000 previews each failed with 16 KB of messages,
  index.html was 372 MB, which a browser is told to reload every second. keepup took 1 GB and 109 s,
  against 28 MB and 41 s with short messages. With 2,000 previews the page was 37 MB.
- **If the project file is a link, `PREVIEW_PROJECT` is its target's folder,** so a tool of the same
  name beside the link is passed over. README.md doesn't say which is meant.
- **SIGQUIT (Ctrl-\\) leaves the page reloading,** as SIGKILL does. No process was left. But SIGKILL
  to every process that runs keepup's file, its helpers too, leaves what the steps started running.

### Tried, with nothing found
- SIGTERM or SIGINT right on the heels of an edit, 1,200 times, with small designs. Every line that
  had been read was saved. Ctrl-C and a hangup on a real terminal, and a step that reads it.
- 500 runs with "no space left" injected by strace into one kind of call, once or from then on, each
  followed by `--warm`. None went back, mislabeled a result or lost a reported edit. Also a limit
  on file size.
- Steps that take the permissions off their workspace, with root's power to override them dropped.
- Steps that ignore SIGTERM while they flood either stream, close their streams, or exit with 1 MB
  still in the pipe. A hung step's timeout under a flood of edits.
- Input from a socket, from a file of 20,000 edits, and from two editors at once. CR LF, a byte-order
  mark, odd base64, and 20,000 refused lines.
- Names that aren't UTF-8, odd folder names, options in any order, an import through a link, an
  empty environment, and an ignored SIGCHLD. Control characters and markup in an error.
- 2,000 previews that each list 100 of 20,000 files (9 s).

Not tried: a disk that's really full, a power cut, another user, a real service manager, and the
page in a browser.
