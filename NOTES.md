# Notes

## Open questions
- **Can a restart be a crash?** SPEC.md wants every accepted message accounted for, which a count
  kept in memory can't promise after a crash. So a restart is a clean stop and a new start: each
  logger writes its pending count, and then forgets all that it knew.
- **Do the rules bind the old logger too?** We assume so. It keeps all of them, and differs from the
  new policy only in when it rotates, how it reports repeats and how much it prunes.
- **Which messages are "accepted"?** SPEC.md names no filter, so every message in a valid script is.

## Rules that must always hold
1. A line is never split between files.
2. Pruning always takes the oldest closed file first, and never the file that's being written.
3. Before pruning, written lines plus repeat counts account for every accepted message.
4. A restart never overwrites a file that should be kept.
5. Both loggers get the same messages at the same times, and format a message in the same way.
6. The report describes the files that are really in the two folders.
7. A rehearsal never changes the files of an earlier one.
