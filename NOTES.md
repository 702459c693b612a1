# Notes

## Open questions
- Should a hung step always get the rest of its `--timeout` after keepup is suspended? It doesn't if
  the suspension begins in the moment between two of keepup's waits, which comes every 0.1 s. The
  step may then time out as soon as keepup resumes.

## Rules that must always hold
1. My preview is never replaced by an older revision, even after a crash or a restart, or in a
   restored copy.
2. My preview is built from one revision, and is labeled with that revision.
3. A chain is canceled when it's outdated, unless it's nearly done or its preview has been stale for
   too long, and never otherwise. So however fast I edit, the same preview isn't canceled forever.
4. Once I stop editing, every preview that I affected catches up or shows its error. One that's
   called up to date was built without any file that I removed, by its own name or its folder's, and
   haven't written again.
5. The screen that I selected is served first.
6. No more chains run than I allowed. A canceled one leaves no process behind, and never fails or
   strands another preview.
7. No line that's accepted makes a path both a file and a folder.
8. A line that's refused changes nothing. It makes no revision, selects nothing and refreshes
   nothing.
9. So long as I keep my promises about `reads` and `--warm`, and refresh when I change a tool, reuse
   never changes a preview. It's byte for byte what running every step afresh on its revision would
   give.
10. Once keepup has settled, the kept outputs are within my limit.
11. A refresh by itself changes no file of my design. A preview at its revision, or a later one, has
    nothing from a run that began before it, even after a crash and a start with `--warm`.
12. Stopping keepup by SIGINT, SIGTERM or SIGHUP loses no edit that it has read, and spoils no
    picture, then or after `--warm`.
13. A step that's within my time limit isn't failed because keepup was busy, and one that hangs
    still is.

## Other rules that a user would notice
### Starting
- A folder that holds other files isn't used as the preview folder, and only one keepup can use it.
- `--import` skips hidden files, keeps no permissions, and refuses links and special files. Neither
  that folder nor the preview folder may be inside the other.
- A start that's refused for its options, its project file or its folders discards no kept output.
- A preview that leaves the project is removed from the preview folder at the next start.
- In a copy, a folder is taken for a preview if it has a `revision` file, and has the name of one in
  the project or in revisions/. Any other is left alone. On a disk that can't swap two names, a
  crash just as it becomes a link leaves that preview missing until it's built again.

### The design
- A preview that an edit doesn't affect keeps its revision, and counts as up to date. An edit that
  writes what a file already holds makes a revision, but affects no preview.
- A path in the design has at most 64 names, since a far deeper one would stall every preview.
- A saved design in which a path is both a file and a folder still opens, and takes other edits.
  A preview shows an error if one of its steps would be given both, and a line that writes either
  is refused while the other stays. Removing the upper path takes both.
- If the saved copy of a file is damaged or missing, a preview shows an error if it has to run a
  step that's given that file. `--import` mends it, and so does writing it again and restarting.

### Turns and cancels
- Selecting a screen cancels nothing, so that screen may have to wait for a chain to end.
- Apart from the selected screen, the preview that has been stale for longest goes next.
- Other screens get one turn per screenful, and no more: once the selected screen has finished a
  screenful of chains while another screen's preview waited past the stale limit, one such preview
  goes next. The count starts again whenever a chain starts while none is waiting like that.
- How far along a chain is goes by its steps' times in that preview's last success, or else in the
  last success of any preview. Until keepup has had one since it started, no chain is nearly done.
  Nor is one whose step is late by more than a whole chain's time. A step that this chain reused
  goes by its real run's time instead, and a chain that's waiting for a run is as far into its step
  as that run is. That's the time which counts toward the run's `--timeout`.

### Steps
- Time for which keepup was busy counts toward a step's `--timeout`, unless the step ended meanwhile
  or may have filled a pipe, as 4 KiB can. A suspension counts as 0.1 s at most, if keepup was
  waiting at the time, and otherwise as busy time. Steps that print a lot at once share the time
  that it takes to read them. A step that has ended by the time that keepup looks doesn't time out,
  however long it took.
- A step that's canceled or too slow gets SIGTERM, and SIGKILL half a second later. Whatever a step
  leaves running is killed when it exits.
- A step's messages on standard error don't count toward its 256 MiB, since they take no disk.
- A step fails with "lost its output" if it removes or replaces the file that its output is saved
  in.
- An error takes the picture's place, and is tried again only after an edit that affects it, a
  refresh or a restart. It has the last 16 KiB of the step's messages, and so does the page.

### Reuse
- When a chain is canceled while others wait for its run, the one that has waited longest starts it
  again, once its processes have gone, and with a new `--timeout`.
- `PREVIEW_PROJECT` is one of the variables that make work the same, so after the project file moves
  to another folder, `--warm` reuses nothing.
- The disk has room for kept outputs while they take at most half of what would be free without
  them. The oldest are dropped to stay within that, and to make room for what a step is printing.
- The order in which kept outputs go is carried over by `--warm` too. A power cut may lose the
  newest ones, whose steps then run again.
- An output that an earlier version of keepup kept is reused. Its time may include keepup's delays,
  so it counts as anything from 0 up to that.

### Refreshes
- A chain that's running as a tool changes may use both versions.
- A step that's running at a refresh still gives its output or its error to the chains that were
  already waiting for it, and another chain may run that work again beside it. A step that starts
  after the refresh is reused as usual, even in an outdated chain.
- A refresh discards the kept outputs before its revision is saved. Their files are then removed a
  few at a time, while edits and chains go on, and keepup isn't settled until they've gone. What a
  signal or a crash leaves of them goes at the next start. If the disk won't let a refresh or a
  start discard or remove them, keepup exits with 2.

### Stopping
- After a signal, keepup shows no more results, even of chains that had just ended. It removes the
  chains' copies for about two seconds, and the next start removes any that are left.
- A signal before a start's own revision is saved may abandon the start, and its `--import` with it.
- A signal that was ignored when keepup started, as SIGHUP is under `nohup`, doesn't stop it.
- A result that was replaced in a run's last five seconds stays in revisions/ until a later run.
