Rehearsed 4 messages and 0 restarts.
Warning: the clock goes back 2 times, furthest at script line 2, from 2072-03-01 10:00:00 to 2027-03-01 10:00:05.

The same lines were written, but the files first differ in file 1, which survives only as new/app-000001-2072-03-01.log.

old: 4 written in full + 0 counted as repeats = 4 messages; 3 kept, 1 lost
  file  started by  lines  bytes  script  now
     1  first line      1     64  line 1  pruned at script line 4 (day change)
     2  day change      1     42  line 2  old/app.log.2
     3  day change      1     29  line 3  old/app.log.1
     4  day change      1     35  line 4  old/app.log

new: 4 written in full + 0 counted as repeats = 4 messages; 4 kept, 0 lost
  file  started by  lines  bytes  script  now
     1  first line      1     64  line 1  new/app-000001-2072-03-01.log
     2  day change      1     42  line 2  new/app-000002-2027-03-01.log
     3  day change      1     29  line 3  new/app-000003-2027-03-09.log
     4  day change      1     35  line 4  new/app-000004-2027-03-02.log

Lost early at ERROR or above: none

  level  messages  old lost  new lost  lost early
  DEBUG         0         0         0           0
  INFO          3         1         0           0
  WARN          0         0         0           0
  ERROR         1         0         0           0

Warning: the clock goes back 2 times, furthest at script line 2, from 2072-03-01 10:00:00 to 2027-03-01 10:00:05.
Smallest limits that pass: --new-keep-bytes 71 --new-keep-days 8
PASS
