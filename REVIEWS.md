# Reviews

## 2027-01-06, of 534c9b1
No bug was found.

### What was tried
All of it went through the built program.
- The 16 given cases, and 4,000 random scripts against a separate model. Both folders, the losses,
  the first file that differs, the verdict and the suggested limits all matched, as did reruns with
  those limits and with one byte or one day less. The scripts had restarts, a clock that goes back,
  dates before 1970 and in 9999, control characters, and text that looks like an ERROR or a count.
- Each limit at 0 or 1, very large values and malformed ones. Scripts that are empty, piped in,
  reached through a link, or are a logger's own file.
- An `--out` that's a link, a file, oddly named, locked, already used or inside an earlier
  rehearsal. Four runs at once on one folder, of which just one went ahead each time.
- A log cut short, removed or added during a run, a limit on file size and a full standard output.
  Each gave exit code 1. A killed run's folder is refused afterward.
- Two million messages (30 s), 2.3 GB of long lines (35 s), and a million files with restarts as
  their numbers outgrow six digits (52 s).

### For the owner to decide
1. **Quiet files that are past their age can push an ERROR out.** This follows from the open
   question in NOTES.md. Give `2027-03-01 03:00:00 ERROR disk failed`, and then
   `2027-03-02 09:00:00 INFO all quiet` and the same on each day to 03-07, with
   `--new-keep-days 1 --new-keep-error-days 30`. All seven files stay, though four are quiet and too
   old. Add `--new-keep-bytes 150`, and those take up the room, so the ERROR is pruned after 5 of its
   30 days. If they went by `--new-keep-days`, as the ticket says, 74 bytes would keep it. The report
   says "pruned at script line 6 (day change)", which doesn't show that it went for room. Should
   they go first, against SPEC.md's "oldest closed file first"?
2. **One wrong date defeats `--new-keep-error-days`.** After the same ERROR and with the same days, a
   line dated 2072-03-02 prunes it at once. That line's file then stops all pruning by age: a quiet
   file from 2027-03-02 is still there on 04-20. NOTES.md allows both, but that was settled before
   this option promised to keep an ERROR.
3. **A crash loop is slow with just hundreds of kept files.** With the default options, a day with
   an ERROR and a restart in every second takes 10 s. After 730 days of one line each, it takes
   103 s. README.md gives the reason, but warns only of thousands of files. Is that fast enough?
4. **An empty script passes.** With `--protect WARN`, it gives PASS, exit code 0 and
   `--new-keep-bytes 0 --new-keep-days 0`. The report does say "Rehearsed 0 messages", but a job
   that goes by the exit code would approve any limits if its export had failed. Should it be refused?

### Small things
- A tab straight after the level refuses the script, with "expected DEBUG, INFO, WARN, ERROR or
  restart". Form feeds around a message's text are dropped, though NOTES.md names only spaces and tabs.
- The sandbox refuses an `--out` on the system's shared-memory disk, with exit code 2. Neither
  README.md nor NOTES.md says so.

## 2027-01-06, of ac4adb9
No bug was found. The code is the same as above, so this review looked where that one didn't.

### What was tried
- When files are really pruned, which the audit takes on trust. Each of 400 random scripts with no
  repeats was cut off after every line, and the folders read. They agreed with the verdict and with
  both moments of each early loss, and the closed files always fitted their room.
- The same scripts against a build of 165f534. Without `--new-keep-error-days`, the reports, exit
  codes and folders are as before.
- The C in legacy/ by itself, under the address and undefined-behavior sanitizers, with 200,000
  messages of any bytes, restarts and dates from the year 0 on. They found nothing.
- A script from a pipe or a FIFO that stalls for over a minute, a report that's read as late, and a
  run that's suspended for as long. All finished.
- SIGINT, SIGTERM and SIGHUP, killing either C process, replacing `--out` during a run, and a limit
  on file size that only the new logger or the report meets. None exited with 0 or 3.
- Closed standard streams, an empty environment, another umask, one processor, eight runs side by
  side, the program reached through a link, and options in other orders and forms.
- CRLF, UTF-16, a leap second, a stack trace, Unicode spaces and line separators, and a script twice
  over. Each was read rightly, or refused with its line's number.
- Two million repeats of one ERROR (10 s), 200,000 restarts with 64 file descriptors (3 s), and
  2.4 GB of which nothing is pruned (58 s).

### For the owner to decide
1. **A script made by `cat app.log*` can approve limits that lose ERRORs.** Give
   `2027-03-01 09:00:00 ERROR failure 1`, and so on for each day to `failure 6` on 03-06, with
   `--protect ERROR --new-keep-days 0`. That fails, with five ERRORs lost early, and suggests 5 days.
   Now use `cat old/app.log*` from that run as the script, with the same options. It gives PASS and
   exit code 0, and suggests `--new-keep-days 0`. The shell puts the newest file first, so the clock
   only goes back and no file ever ages. NOTES.md allows that clock, but this is the obvious way to
   make a script from real logs, and there's no warning. Should the report say how often the clock
   went back?
2. **A script whose lines end in just a carriage return passes.** Put examples/crash_loop.txt through
   `tr '\n' '\r'`, and give `--old-backups 3 --new-keep-days 2 --protect WARN`, which fails in
   README.md. It's read as one comment, and gives PASS and exit code 0. Without the comment it's one
   INFO message, and passes too, so refusing an empty script wouldn't catch it. Such files are rare.
   Should they be refused?
3. **A large ERROR file is slow to keep, if there are many restarts with new files between them.**
   A file of 49 MB that ends in an ERROR was followed by 1,000 restarts, each with a change of day,
   all within its error days. That took 28 s, against 6 s when `--new-keep-days` kept it. README.md
   gives this cost only for 1 MB. Is that fast enough?

### Small things
- If an option is given twice, the last one counts, with no warning. So
  `--protect DEBUG --protect ERROR` protects only ERROR.
- The sandbox also refuses an `--out` that's the home folder or the program's own, with exit code 2
  and a clear message. Neither README.md nor NOTES.md says so.
- With nothing pruned, memory is about seven times the script's size: 16 GB for 2.4 GB.
