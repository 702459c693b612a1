# Notes

## Open questions
SPEC.md is a brief, so these were decided here.

- **What is "the latest revision" of a preview that the last edit didn't affect?** It keeps the
  revision that it was built from, and counts as up to date, since its files haven't changed.
- **May the selected screen hold up the others for as long as it's edited?** No. It goes first, but
  once it has finished a screenful of chains while another screen's preview waited past the stale
  limit, one such preview gets a turn. The count starts again whenever a chain starts while none is
  waiting like that.
- **Does selecting a screen cancel other screens' chains?** No. Only outdated chains are canceled,
  so the selected screen may have to wait for one chain to end.
- **Does an edit hold its contents, or only name a file?** It holds them. A file that's read later
  may already have part of the next edit in it, which would mix revisions.
- **Should the other screens get a larger share?** They get one turn per screenful, so they can stay
  behind for minutes while the selected screen is edited without a break. Keeping one job for them
  would help, and would slow the selected screen.
- **Should the edit that mends a hung step cancel it?** Not once its preview is past the stale
  limit. It then keeps its job until `--timeout`, even if the selected screen is waiting. Canceling
  it would need another guard against canceling a slow chain forever.
- **Should `remove` take a folder?** It doesn't. A path that names no file is accepted and changes
  nothing, so previews go on showing the folder's files. It could remove them, or be refused. An edit
  that makes one path both a file and a folder is accepted too, and fails the previews that read both.
- **Should a step's output have a fixed limit?** It has none, so a step that never stops printing
  takes up to half of the room on the disk before it fails.
- **Should keepup carry on while nobody reads its output?** It waits once that pipe is full, and a
  step that's held up meanwhile may show a timeout. It could drop lines instead.
- **Should a change to a tool rebuild the previews?** It doesn't, until a restart. A chain that's
  running as a file outside its copy changes may use both versions.
- **Should the page say when keepup has died?** After SIGKILL or an exit with 2, it stays as it was
  last written, and may still say "building". It could show the time that it was written.
- **Should keepup force out a read-only folder that a step leaves?** It warns and leaves it, so such
  a step uses more of the disk with each chain.

## Rules that must always hold
1. My preview is never replaced by an older revision, even after a crash or a restart.
2. My preview is built from one revision, and is labeled with that revision.
3. However fast I edit, the same preview isn't canceled forever.
4. Once I stop editing, every preview that I affected catches up or shows its error.
5. The screen that I selected is served first.
6. A chain is canceled when it's outdated, unless it's nearly done or its preview has been stale for
   too long, and never otherwise.
7. No more chains run than I allowed, and a canceled one leaves no process behind.

## Other rules that a user would notice
- Each start is a new revision that rebuilds every preview, since the commands may have changed.
- `--import` discards earlier edits that the imported folder doesn't have. It skips hidden files,
  keeps no permissions, and refuses links and special files. Neither that folder nor the preview
  folder may be inside the other.
- If the saved copy of a file is damaged or missing, the previews that read it show an error.
  `--import` mends it, and so does writing the file again and restarting.
- A line that's refused changes nothing, makes no revision, and is reported on standard error.
- An edit that leaves a file as it was makes a revision, but affects no preview.
- A path in the design has at most 64 names, since a far deeper one would stall every preview.
- Apart from the selected screen, the preview that has been stale for longest goes next. A preview
  is stale from the first edit that it doesn't show.
- How far along a chain is goes by its steps' times in that preview's last success, or else in the
  last success of any preview. Until this run has had one, no chain is nearly done. Nor is one whose
  step is late by more than a whole chain's time.
- An error takes the picture's place, and is tried again only after an edit that affects it or a
  restart. It has the last 16 KiB of the step's messages.
- A step's messages on standard error don't count toward its 256 MiB, since they take no disk.
- A step fails with "lost its output" if it removes or replaces the file that its output is kept in.
- A step that's canceled or too slow gets SIGTERM, and SIGKILL half a second later. Whatever a step
  leaves running is killed when it exits.
- SIGINT, SIGTERM and SIGHUP stop the chains without showing errors, and keep the edits read so far.
- A result that was replaced in a run's last five seconds stays in revisions/ until a later run.
- A preview that leaves the project is removed from the preview folder at the next start.
- A folder that holds other files isn't used as the preview folder, and only one keepup can use it.
