# Reviews

## 2027-01-06, of 534c9b1
No bug was found.

### What was tried
All of it went through the built program.
- The 16 given cases, and 4,000 random scripts against a separate model. Both folders, the losses,
  the first file that differs, the verdict and the suggested limits all matched, as did reruns with
  those limits and with one byte or one day less. The scripts had restarts, a clock that goes back,
  dates before 1970 and in 9999, control characters, and text that looks like an ERROR or a count.
- Each limit at 0 or 1, very large values and malformed ones. Scripts that are empty, piped in,
  reached through a link, or are a logger's own file.
- An `--out` that's a link, a file, oddly named, locked, already used or inside an earlier
  rehearsal. Four runs at once on one folder, of which just one went ahead each time.
- A log cut short, removed or added during a run, a limit on file size and a full standard output.
  Each gave exit code 1. A killed run's folder is refused afterward.
- Two million messages (30 s), 2.3 GB of long lines (35 s), and a million files with restarts as
  their numbers outgrow six digits (52 s).

### For the owner to decide
1. **Quiet files that are past their age can push an ERROR out.** This follows from the open
   question in NOTES.md. Give `2027-03-01 03:00:00 ERROR disk failed`, and then
   `2027-03-02 09:00:00 INFO all quiet` and the same on each day to 03-07, with
   `--new-keep-days 1 --new-keep-error-days 30`. All seven files stay, though four are quiet and too
   old. Add `--new-keep-bytes 150`, and those take up the room, so the ERROR is pruned after 5 of its
   30 days. If they went by `--new-keep-days`, as the ticket says, 74 bytes would keep it. The report
   says "pruned at script line 6 (day change)", which doesn't show that it went for room. Should
   they go first, against SPEC.md's "oldest closed file first"?
2. **One wrong date defeats `--new-keep-error-days`.** After the same ERROR and with the same days, a
   line dated 2072-03-02 prunes it at once. That line's file then stops all pruning by age: a quiet
   file from 2027-03-02 is still there on 04-20. NOTES.md allows both, but that was settled before
   this option promised to keep an ERROR.
3. **A crash loop is slow with just hundreds of kept files.** With the default options, a day with
   an ERROR and a restart in every second takes 10 s. After 730 days of one line each, it takes
   103 s. README.md gives the reason, but warns only of thousands of files. Is that fast enough?
4. **An empty script passes.** With `--protect WARN`, it gives PASS, exit code 0 and
   `--new-keep-bytes 0 --new-keep-days 0`. The report does say "Rehearsed 0 messages", but a job
   that goes by the exit code would approve any limits if its export had failed. Should it be refused?

### Small things
- A tab straight after the level refuses the script, with "expected DEBUG, INFO, WARN, ERROR or
  restart". Form feeds around a message's text are dropped, though NOTES.md names only spaces and tabs.
- The sandbox refuses an `--out` on the system's shared-memory disk, with exit code 2. Neither
  README.md nor NOTES.md says so.
