Rehearsed 8 messages and 2 restarts.

The files first differ in file 3, which survives only as new/app-000003-2027-03-03.log.
Their lines first differ in file 5, at line 2.
  old/app.log.2 ends before that line.
  new/app-000005-2027-03-05.log has this, from script line 9:
    2027-03-05 09:00:02 INFO  started

old: 8 written in full + 0 counted as repeats = 8 messages; 4 kept, 4 lost
  file  started by  lines  bytes  script     now
     1  first line      1     34  line 2     pruned at script line 7 (day change)
     2  day change      2     84  lines 3-4  pruned at script line 9 (restart)
     3  day change      1     36  line 5     pruned at script line 11 (restart)
     4  day change      1     40  line 6     old/app.log.3
     5  day change      1     36  line 7     old/app.log.2
     6  restart         1     34  line 9     old/app.log.1
     7  restart         1     34  line 11    old/app.log

new: 8 written in full + 0 counted as repeats = 8 messages; 5 kept, 3 lost
  file  started by  lines  bytes  script      now
     1  first line      1     34  line 2      pruned at script line 7 (day change, no room)
     2  day change      2     84  lines 3-4   pruned at script line 7 (day change, no room)
     3  day change      1     36  line 5      new/app-000003-2027-03-03.log
     4  day change      1     40  line 6      new/app-000004-2027-03-04.log
     5  day change      3    104  lines 7-11  new/app-000005-2027-03-05.log

Lost early at ERROR or above: 1 message
  line 3: 2027-03-02 03:15:00 ERROR disk failed  (new: line 7, old: line 9)

  level  messages  old lost  new lost  lost early
  DEBUG         1         0         0           0
  INFO          5         2         1           0
  WARN          1         1         1           1
  ERROR         1         1         1           1

Smallest limits that pass: --new-keep-bytes 160 --new-keep-days 3
FAIL
