# Notes

## Open questions
- **Can a restart be a crash?** SPEC.md wants every accepted message accounted for, which a count
  kept in memory can't promise after a crash. So a restart is a clean stop and a new start: each
  logger writes its pending count, and then forgets all that it knew.
- **Do the rules bind the old logger too?** We assume so. It keeps all of them, and differs from the
  new policy only in when it rotates, how it reports repeats and how much it prunes.
- **Which messages are "accepted"?** SPEC.md names no filter, so every message in a valid script is.
- **Is the "oldest" file the one that was started first, or the one with the earliest date?** They
  differ only if the clock goes backward, and we take the first. So one file that's dated in the
  future holds up all pruning by age until it's pruned for room, and the files behind it outlive
  `--new-keep-days`. Going by the date would prune those, but leave a gap in the middle of the logs.
- **Should one wrong date be able to prune everything?** With `--new-keep-days`, a clock that jumps
  far ahead makes every closed file too old, and the report shows them as lost. The policy could
  instead always keep some number of files.
- **May a script be one of the old logger's own files?** One is accepted, but a line such as
  `last message repeated 2 times` is then one message, and not two more of the one before. The
  report counts it so, though a reader of the old logger's files couldn't tell it from a count. The
  script could instead expand such lines, or refuse them.

## Rules that must always hold
1. A line is never split between files.
2. Pruning always takes the oldest closed file first, and never the file that's being written.
3. Before pruning, written lines plus repeat counts account for every accepted message.
4. A restart never overwrites a file that should be kept. A file should be kept until its logger's
   limits require pruning it.
5. Both loggers get the same messages at the same times, and format a message in the same way.
6. The report describes the files that are really in the two folders.
7. A rehearsal never changes the files of an earlier one.

## Other rules
- A message is lost if its file was pruned, or if all that's left is an old-style count whose
  message was pruned. A repeat whose count and text both survive is kept, though its own time isn't.
- A repeat has the same level and text as the message before it. A restart ends a run of repeats.
- The clock may go backward, and any change of day starts a file.
- Files are started and pruned only when a line is written, so none is ever empty.
- The two folders' files are paired in the order that they were started. Pruned files are compared
  too, and names aren't. Two files differ if their lines do, or if just one of them was pruned.
- A line is never shortened or refused for its length. ASCII's control characters are written as `#`
  and three octal digits. Others go into the files as they are, and the report shows them and
  direction marks as U+FFFD.
- A script has to be UTF-8, and spaces and tabs around a message's text are dropped. One bad line
  refuses the whole script before any log is written.
- The `--out` folder itself may be made even if the rehearsal is refused.
- The `--out` folder's name has to be UTF-8, with no line break.
- If another program holds a lock on the `--out` folder, as `flock` does, the rehearsal waits for
  5 seconds and is then refused.
- An I/O error in either logger fails the rehearsal, with no report. So does a file that outgrows
  `ulimit -f`, but with that below about 550 KB the command can't call C at all, and panics.
- A rehearsal that fails or is killed leaves what it had written. Nothing is synced to the disk.
