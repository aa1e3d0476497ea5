Rehearsed 4 messages and 1 restart.
Warning: the clock goes back 1 time, furthest at script line 6, from 2072-03-03 09:00:01 to 2027-03-03 09:00:05.

The files first differ in file 1, which survives only as old/app.log.2.
Their lines first differ in file 2, at line 2.
  old/app.log.1 ends before that line.
  new/app-000002-2027-03-03.log has this, from script line 6:
    2027-03-03 09:00:05 INFO  started

old: 4 written in full + 0 counted as repeats = 4 messages; 4 kept, 0 lost
  file  started by  lines  bytes  script     now
     1  first line      2     73  lines 1-2  old/app.log.2
     2  day change      1     36  line 3     old/app.log.1
     3  restart         1     34  line 6     old/app.log

new: 4 written in full + 0 counted as repeats = 4 messages; 2 kept, 2 lost
  file  started by  lines  bytes  script     now
     1  first line      2     73  lines 1-2  pruned at script line 3 (day change, too old)
     2  day change      2     70  lines 3-6  new/app-000002-2027-03-03.log

Lost by both: none
Lost only by the old logger: none
Lost only by the new policy: 2 messages
  line 1: 2027-03-01 09:00:00 INFO  started
  line 2: 2027-03-01 09:00:00 WARN  disk is slow
