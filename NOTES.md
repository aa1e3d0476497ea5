# Notes

## Open questions
None.

## Rules that must always hold
They bind the old logger too. It differs from the new policy only in when it rotates, how it reports
repeats and how much it prunes.

1. A line is never split between files.
2. Pruning always takes the oldest closed file first, and never the file that's being written.
3. Before pruning, written lines plus repeat counts account for every accepted message.
4. A restart never overwrites a file that should be kept. A file should be kept until its logger's
   limits require pruning it.
5. Both loggers get the same messages at the same times, and format a message in the same way.
6. The report describes the files that are really in the two folders.
7. A rehearsal never changes the files of an earlier one.
8. PASS means that at least one message was rehearsed, and that after every script line, and at the
   end, the new policy still had every protected message that the old logger had.
9. A rerun with the suggested limits, and the same `--new-keep-error-days`, passes. With one byte
   less, or one day less, it fails.
10. Unless the run is refused, `--protect` never changes what's in the two folders.
11. A file with an ERROR is never pruned for its age while it's within `--new-keep-error-days`,
    whatever restarts came in between.
12. After every script line, the new policy's closed files together are within `--new-keep-bytes`,
    whether or not they hold an ERROR.
13. `--new-keep-error-days` never shortens a file's life. If it's at most `--new-keep-days`, or
    there's no limit on days, it changes nothing in the folders.
14. A report warns that the clock goes back just when some message or restart is earlier than the
    one just before it.
15. One bad option or script line refuses the whole run. A run whose options or script are refused
    exits with 2, prints no report, and makes neither `old` nor `new`, though it may make the `--out`
    folder itself.

## Other rules
### Messages and repeats
- Every message in a valid script is accepted as one message, even if it looks like a count, such as
  `last message repeated 2 times`.
- A line is never shortened or refused for its length. ASCII's control characters are written as `#`
  and three octal digits. Others go into the files as they are, and the report shows them and
  direction marks as U+FFFD.
- A repeat has the same level and text as the message before it, and is a message of its own.
- A restart is a clean stop and a new start. Each logger writes its pending count, and then forgets
  all that it knew, so a restart ends a run of repeats.
- A logger loses a message when it prunes that message's file. It also loses a repeat under an
  old-style count as soon as it prunes the file with the text. A repeat whose count and text both
  survive is kept, though its own time isn't.

### Files and pruning
- Any change of day starts a file, even a change to an earlier day.
- Files are started and pruned only when a line is written, so none is ever empty.
- The oldest file is the one that was started first, whatever its date. So one that's dated in the
  future holds up all pruning by age until it's pruned for room.
- Once a file that was kept for its ERROR is pruned, those behind it that are too old go with it.
- For pruning, and for `too old`, a file's age is counted from the day of the file that was then
  open. If a `REPEAT` line started that file, it's the last repeat's day, and not the script line's.
  With `--new-keep-days`, one far-future date may prune every closed file.
- The two folders' files are paired in the order that they were started. Pruned files are compared
  too, and names aren't. Two files differ if their lines do, or if just one of them was pruned.

### Options and failures
- `--new-keep-error-days` takes just the values that `--new-keep-days` does, including 0.
- The `--out` folder's name has to be UTF-8, with no line break.
- If another program holds a lock on the `--out` folder, as `flock` does, the rehearsal waits for
  5 seconds and is then refused.
- An I/O error in either logger fails the rehearsal, with no report. So does a file that outgrows
  `ulimit -f`, but with that below about 550 KB the command can't call C at all, and panics.
- A rehearsal that fails or is killed leaves what it had written. Nothing is synced to the disk.
