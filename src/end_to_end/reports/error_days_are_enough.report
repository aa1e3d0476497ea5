Rehearsed 3 messages and 0 restarts.

The same lines were written, but the files first differ in file 1, which survives only as old/app.log.2.

old: 3 written in full + 0 counted as repeats = 3 messages; 3 kept, 0 lost
  file  started by  lines  bytes  script  now
     1  first line      1     34  line 1  old/app.log.2
     2  day change      1     38  line 2  old/app.log.1
     3  day change      1     36  line 3  old/app.log

new: 3 written in full + 0 counted as repeats = 3 messages; 2 kept, 1 lost
  file  started by  lines  bytes  script  now
     1  first line      1     34  line 1  pruned at script line 3 (day change, too old)
     2  day change      1     38  line 2  new/app-000002-2027-03-02.log
     3  day change      1     36  line 3  new/app-000003-2027-03-09.log

Lost early at ERROR or above: none

  level  messages  old lost  new lost  lost early
  DEBUG         0         0         0           0
  INFO          2         0         1           1
  WARN          0         0         0           0
  ERROR         1         0         0           0

Smallest limits that pass: --new-keep-bytes 38 --new-keep-days 0
PASS
