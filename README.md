# Log Rotation Rehearsal

Before you change how logs are kept, find out which lines you'd lose. This command plays one script
of messages and restarts through an old logger, written in C, and through a new rotation policy.
They write real files in two folders, and a report compares those. Its main job is to approve new
limits: it says whether they would lose an important message sooner than the old logger does, and
which limits wouldn't.

## Approving new limits
You need a C compiler to build the program. If you move it, keep the folder `main.foreign` beside it.

    stet build

The script examples/crash_loop.txt has a disk failure, three quiet days and then a crash loop. Each
of its lines is a message or a restart, like these:

    2027-03-02 03:15:00 ERROR disk failed
    2027-03-05 09:00:01 restart

Suppose that the old logger keeps three backups, and you'd like to keep two days of logs instead.
This asks whether that's safe for messages at WARN or above:

    tmp/main examples/crash_loop.txt --out tmp/crash --old-backups 3 --new-keep-days 2 --protect WARN

The loggers write in `tmp/crash/old` and `tmp/crash/new`, which mustn't exist yet, and the report
ends with this:

    Lost early at WARN or above: 2 messages
      line 3: 2027-03-02 03:15:00 ERROR disk failed  (new: line 7, old: line 9)
      line 4: 2027-03-02 03:20:00 WARN  running on one disk  (new: line 7, old: line 9)

      level  messages  old lost  new lost  lost early
      DEBUG         1         0         0           0
      INFO          5         2         1           1
      WARN          1         1         1           1
      ERROR         1         1         1           1

    Smallest limits that pass: --new-keep-bytes 160 --new-keep-days 3
    FAIL

A message is *lost early* if the new policy loses it strictly sooner than the old logger, even if
both have lost it by the end. Two days aren't enough here, but a run with the suggested limits ends
with `PASS`:

    tmp/main examples/crash_loop.txt --out tmp/safe --old-backups 3 --protect WARN \
      --new-keep-bytes 160 --new-keep-days 3

`--protect LEVEL` protects the messages at that level or above, in the order DEBUG, INFO, WARN,
ERROR. Any other value, even `warn`, is refused. The option changes nothing in the two folders.
- The list has each protected message that was lost early, and when each logger lost it: at a script
  line, at the script's `end`, which comes after the last line, or `never`.
- The table has all four levels, protected or not. "old lost" and "new lost" are as of the end.
- The bytes are the fewest that pass with no limit on days, and the days are the fewest that pass
  with those bytes. They hold for this script, these two file sizes, this many old backups and this
  `--new-keep-error-days`. They don't depend on the `--new-keep-bytes` or `--new-keep-days` that you
  gave. Both may be 0. Finding them writes no files, and doesn't make a run much slower.
- The last line is `PASS`, with exit code 0, if the list is empty, or else `FAIL`, with exit code 3.
- A script with no messages is refused, even if it has comments or restarts. One whose messages are
  all below the level passes.

## Comparing the two folders
Every report says where the files first differ, and what became of each one. Without `--protect`,
there's no verdict, and the report ends with what each logger has lost by the end of the script.

    tmp/main examples/night.txt --out tmp/night --old-max-bytes 120 --old-backups 2

That prints:

    Rehearsed 9 messages and 2 restarts.

    The files first differ in file 1, at line 3.
      old (since pruned) has this, from script line 4:
        2027-01-06 23:58:30 ERROR upload timed out
      new (since pruned) ends before that line.

    old: 7 written in full + 2 counted as repeats = 9 messages; 4 kept, 5 lost
      file  started by  lines  bytes  script       now
         1  first line      3    127  lines 2-4    pruned at script line 11 (restart)
         2  day change      2     96  lines 5-7    old/app.log.2
         3  restart         1     32  line 9       old/app.log.1
         4  restart         2     74  lines 11-12  old/app.log

    new: 8 written in full + 1 counted as repeats = 9 messages; 7 kept, 2 lost
      file  started by  lines  bytes  script       now
         1  first line      2     84  lines 2-3    pruned at script line 11 (size limit, no room)
         2  size limit      2    101  lines 4-5    new/app-000002-2027-01-06.log
         3  day change      3    115  lines 6-9    new/app-000003-2027-01-07.log
         4  size limit      2     74  lines 11-12  new/app-000004-2027-01-07.log

    Lost by both: 2 messages, from script lines 2-3
    Lost only by the old logger: 3 messages
      line 4: 2027-01-06 23:58:30 ERROR upload timed out
      line 5: 2027-01-06 23:59:15 ERROR upload timed out  (its count is kept, but not its text)
      line 6: 2027-01-07 00:00:05 ERROR upload timed out  (its count is kept, but not its text)
    Lost only by the new policy: none

Beside a pruned file, the brackets say what started the file that pushed it out. The new policy's
also say why it went. It's `too old` if it was then past its own limit on age, counting its days for
an ERROR, even if room was short too. Otherwise it's `no room`: the closed files were over
`--new-keep-bytes`.

## Options and exit codes
| Option | Meaning | Default |
|-|-|-|
| `--out DIR` | Where to make `old` and `new`, which mustn't exist yet | required |
| `--old-max-bytes N` | The size at which the old logger closes a file | 1000000 |
| `--old-backups N` | How many closed files it keeps | 5 |
| `--new-max-bytes N` | The new policy's limit on a file | the old one |
| `--new-keep-bytes N` | Its limit on all closed files together | old size x old backups |
| `--new-keep-days N` | How many days before the open file's a closed file may be from | no limit |
| `--new-keep-error-days N` | The same for a file that holds an ERROR, if it's more | 0 |
| `--protect LEVEL` | Fail if a message at this level or above is lost early | no verdict |

An option that's given twice is refused, even with the same value.

The command exits with 0 after a report, whatever was lost, unless `--protect` finds an early loss,
which gives 3. It exits with 2 if it refuses the options, the script or the folder, and with 1 if the
rehearsal fails. A pipe that's closed early gives 141, and C code that crashes or can't be called
gives 101.

## Writing a script
A script is UTF-8 text with a line for each event. A line has a date and a time, which are the
made-up clock in UTC, and then either `restart` or a level and the message's text. The levels are
DEBUG, INFO, WARN and ERROR. Blank lines, and lines that begin with `#`, are skipped.

The fields are parted by spaces, and a tab in place of one refuses the script. Spaces, tabs and form
feeds around a message's text are dropped.

Lines have to end in LF or CR LF. A script is refused if it has just one line that isn't blank, and
that line has a carriage return with more than blank space on both sides of it. **That's the only
case that's caught.** In any other script, such a carriage return doesn't end its line, so what
follows is part of the same message or comment. `tr '\r' '\n'` mends a script with mixed endings.

### When the clock goes back
Lines are played in the order given, and **a verdict holds only for that order.** `cat app.log*` puts
the newest file first, so no file ever ages, and limits that would lose messages can pass. Join
rotated logs oldest first, which is from the highest number down to `app.log`:

    cat $(ls app.log* | sort -t . -k 3,3nr) > script.txt

If any message or restart is earlier than the one just before it, the report's second line says so:

    Warning: the clock goes back 5 times, furthest at script line 2, from 2027-03-06 09:00:00 to 2027-03-05 09:00:00.

It names the longest step back, or the first of several as long. With `--protect`, it comes again
just before the suggested limits. It doesn't change the verdict or the exit code.

## The two loggers
Both format their lines with legacy/logline.c.

| | Old (legacy/oldlog.c) | New (src/new_logger.stet) |
|-|-|-|
| Names | `app.log`, then `app.log.1` and so on | `app-000001-2027-01-06.log`, never renamed |
| Size | Rotates once a file has reached the limit | Rotates before a line would pass it |
| Day change | Rotates | Rotates, and ends a run of repeats |
| Restart | Rotates, which uses up a backup | Carries on in the newest file |
| Repeats | `last message repeated 2 times`, dated when it's written | `REPEAT 2 more: ERROR upload timed out`, dated by the last repeat |
| Pruning | By the number of closed files | By their total size, and their age, which may be greater for a file with an ERROR |

### Keeping files with an ERROR for longer
With `--new-keep-days 1 --new-keep-error-days 7`, the new policy keeps a closed file for a day, or
keeps the whole file for seven if it holds an ERROR. That's a message of that level, or a `REPEAT`
line that counts some. The word in another level's text doesn't count.
- The option only lengthens a file's life, so it changes no files without a smaller
  `--new-keep-days`.
- `--new-keep-bytes` still covers all the closed files, and an ERROR doesn't save one from that.
- **Pruning still takes the oldest file first.** So the quiet files after one with an ERROR stay for
  as long as it does, and take up room.

The logger finds an ERROR by reading the oldest file when one would save it, so a restart doesn't
change what's kept.

## Speed, memory and other limits
- **A long script takes time and memory,** since all of it is held at once. Two million messages
  (100 MB) took 20 seconds and 800 MB. With nearly all of them lost early, `--protect` added half a
  second and 200 MB. Looking for ERRORs added no time that could be measured. If nothing is pruned,
  memory is about seven times the script's size, so 2.4 GB took 16 GB.
- **Restarts are slow with even hundreds of kept files,** since the new logger looks at every file
  at each restart. A day with a restart in each second took 14 seconds, but 131 after 730 daily
  files. A script of 4,000 days with a restart in each took 8 seconds.
- **Thousands of backups make the old logger slow,** since it renames every one at each rotation.
  Keeping 4,000 took 80 seconds.
- **A file that's kept for its ERROR may be read again after each restart.** Keeping one of 1 MB for
  2,000 days, with a restart in each, added about 2 seconds. Keeping one of about 50 MB through 1,000
  restarts took 42 seconds, against 8 when it wasn't kept for its ERROR.
- **The C code's sandbox refuses some `--out` folders,** with exit code 2. They include your home
  folder, the program's own folder and those on the system's shared-memory disk.

## What's proved
Nothing is proved about the C code. Each proof below also stops somewhere, and
[What's only tested](#whats-only-tested) says where, under the same headings.

**The new policy.** The proofs cover its decisions. Only the last of these rules is about what it
does on the disk.
- Each line goes whole into one file of its own day. A file passes the size limit only if it has a
  single line, and the reason that's given for starting a file is true.
- Each message is either written or counted, exactly once. It's counted only if it repeats the one
  before on the same day. A `REPEAT` line is made from the right message, count and last time.
- Pruning takes the oldest closed file, and never the open one. It does so just when the closed
  files take too much room, or that file is too old. When it stops, they fit in their room.
- Within `--new-keep-error-days`, a file that's known to hold an ERROR is pruned only for room.
- A restart keeps track of every file that it finds, and a new file's number is higher than all of
  theirs.
- The new logger never replaces, renames or shortens a file, and removes only those that pruning
  picked.

**The report and the verdict.** These go by each logger's *history* of what it wrote and pruned, and
when. The audit below checks the history against the folder at the end, but takes the logger's word
for the script line at which it pruned.
- In a history, each message belongs to exactly one line, in order: its own, or a count of repeats.
- A message is called lost just when its line was pruned, or is an old-style count with no message
  left before it.
- A message that isn't called lost has a kept line with its level and text, provided that the line
  format and the wording of a `REPEAT` line are right.
- Each lost message is put under the right one of "both", "only old" and "only new", and no other
  message is.
- If any file differs, in its lines or because just one logger pruned it, the first such file is the
  one that's named. So is the first line that differs.
- `--protect` passes just when, after every script line and at the end, the new policy still had
  every protected message that the old logger had. If it fails, the exit code after the report is 3.
- There's no verdict, and so no pass, unless both histories have at least one message.
- The list of early losses has just the protected messages that were lost early, once each and in
  order, and the point at which each logger lost them.

**The limits.** These are proved of the audit's own copy of the rule for pruning, given each file's
size and day and whether it holds an ERROR. They hold even if the clock goes backward.
- One of the new policy's files counts as needed for just as long as the old logger has one of its
  protected messages.
- The suggested limits keep every file while it's needed. Fewer bytes don't, whatever the days, and
  nor do fewer days with those bytes.
- `--new-keep-error-days` never makes a file go sooner. It changes nothing if it's at most
  `--new-keep-days`, or there's no limit on days.
- A pruned file is too old just when it would have gone even if there had been room for it. If it
  had no room, it would have gone even with no limit on days.

**The clock.** A step back is found just when the script's messages and restarts aren't in order of
time. Every one is counted, and the one that's named is the first of the longest.

**Earlier rehearsals.** Neither logger starts unless this run found that `old` and `new` were both
missing.

**The audit.** A history passes only if its lines and counts match the script's messages, it meets
the rule on pruning, and its kept files match those that were read back.

## What's checked on each run
The C code runs in a sandbox that can write only below `--out`. There's no report unless each
logger's history passes an audit:
- Its lines and repeat counts, including the pruned ones, match the script's messages in order.
- Each count's own line gives the number of repeats and their level. A `REPEAT` line also gives
  their text, and the time of the last.
- Each file that it pruned had to go by its limits, and at the end no more has to go. Only the
  oldest file's age counts, as NOTES.md explains. The audit learns from the script which files hold
  an ERROR. No file is empty.
- Its folder holds exactly its newest files, byte for byte, and so only whole lines.

The audit would pass a file that's too large or spans two days, or one that was pruned late but
before the end. It uses the same options, script reader and line format as the loggers, so it can't
catch a mistake in those.

## What's only tested
**The new policy.** Carrying out its decisions on the disk is only tested, apart from the last rule
that's proved of it and what the audit checks. So is finding the files and their sizes at a restart.
Finding an ERROR in a file, even after a restart, is only tested, and checked by the audit. A test
also shows that picking a file to prune stays quick, even among a million.

**Both loggers.** The line format, the files' names, when each logger really rotates and prunes, and
how the old one dates a count are only tested. Generated scripts compare each logger's folder with a
plain model (src/models.tests). The old logger's history is compared with its folder after every
call. The new one prunes at the line that starts a file, so its closed files fit after every script
line.

**The report and the verdict.** It's only tested that the two histories aren't mixed up, and that the
answers are worded and printed rightly, including the word PASS or FAIL. Generated scripts and
options compare each section with the models, and with what can be read in the folders
(src/end_to_end/report_model.tests). With `--protect`, it's only tested that the table of levels is
right, that a pass exits with 0, and that the folders are the same as without it.

**The limits.** It's only tested that the search for limits is given this run's files and
`--new-keep-error-days`, and that a real rerun then passes or fails. Generated scripts are rerun with
the suggested limits, and with one byte or one day less. It's also only tested that each row of the
table of files gets its own file's reason for being pruned.

**The clock.** Printing the warning, in both its places, is only tested.

**Earlier rehearsals.** It's only tested that the loggers write in the folders that this run made and
leave an earlier or a simultaneous rehearsal alone, and that two runs at the same time can't both get
the folders.

**The audit.** Reading a count's line, finding each file's size, day and whole text, and reading the
folder are only tested. It's also only tested that a good history passes.

**Input and failures.** Reading the script and turning the options into limits are only tested. So
are refusing an option that's given twice or lines that end in only a carriage return, that a run
whose options or script are refused makes neither folder, and what the command says after an I/O
error in either logger.
