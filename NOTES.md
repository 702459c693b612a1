# Notes

## Open questions
SPEC.md is a brief, so these were decided here.

- **What is "the latest revision" of a preview that the last edit didn't affect?** It keeps the
  revision that it was built from, and counts as up to date, since its files haven't changed.
- **May the selected screen hold up the others for as long as it's edited?** No. It goes first, but
  once it has finished a screenful of chains while another screen's preview waited past the stale
  limit, one such preview gets a turn.
- **Does selecting a screen cancel other screens' chains?** No. Only outdated chains are canceled,
  so the selected screen may have to wait for one chain to end.
- **Does an edit hold its contents, or only name a file?** It holds them. A file that's read later
  may already have part of the next edit in it, which would mix revisions.

## Rules that must always hold
1. My preview is never replaced by an older revision, even after a crash or a restart.
2. My preview is built from one revision, and is labeled with that revision.
3. However fast I edit, the same preview isn't canceled forever.
4. Once I stop editing, every preview that I affected catches up or shows its error.
5. The screen that I selected is served first.
6. A chain is canceled when it's outdated, unless it's nearly done or its preview has been stale for
   too long, and never otherwise.
7. No more chains run than I allowed, and a canceled one leaves no process behind.
