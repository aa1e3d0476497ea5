Rehearsed 9 messages and 2 restarts.

The files first differ in file 1, at line 3.
  old (since pruned) has this, from script line 4:
    2027-01-06 23:58:30 ERROR upload timed out
  new (since pruned) ends before that line.

old: 7 written in full + 2 counted as repeats = 9 messages; 4 kept, 5 lost
  file  started by  lines  bytes  script       now
     1  first line      3    127  lines 2-4    pruned at script line 11 (restart)
     2  day change      2     96  lines 5-7    old/app.log.2
     3  restart         1     32  line 9       old/app.log.1
     4  restart         2     74  lines 11-12  old/app.log

new: 8 written in full + 1 counted as repeats = 9 messages; 7 kept, 2 lost
  file  started by  lines  bytes  script       now
     1  first line      2     84  lines 2-3    pruned at script line 11 (size limit, no room)
     2  size limit      2    101  lines 4-5    new/app-000002-2027-01-06.log
     3  day change      3    115  lines 6-9    new/app-000003-2027-01-07.log
     4  size limit      2     74  lines 11-12  new/app-000004-2027-01-07.log

Lost early at WARN or above: none

  level  messages  old lost  new lost  lost early
  DEBUG         0         0         0           0
  INFO          5         1         1           0
  WARN          1         1         1           0
  ERROR         3         3         0           0

Smallest limits that pass: --new-keep-bytes 185 --new-keep-days 1
PASS
