Rehearsed 5 messages and 1 restart.

The files first differ in file 1, at line 2.
  old/app.log.1 has this, from script line 2:
    2027-03-02 03:15:00 ERROR disk failed
  new (since pruned) ends before that line.

old: 3 written in full + 2 counted as repeats = 5 messages; 5 kept, 0 lost
  file  started by  lines  bytes  script     now
     1  first line      3    150  lines 1-4  old/app.log.1
     2  restart         1     34  line 6     old/app.log

new: 3 written in full + 2 counted as repeats = 5 messages; 4 kept, 1 lost
  file  started by  lines  bytes  script     now
     1  first line      1     56  line 1     pruned at script line 6 (day change, too old)
     2  size limit      1     38  line 2     new/app-000002-2027-03-02.log
     3  size limit      1     53  lines 3-4  new/app-000003-2027-03-02.log
     4  day change      1     34  line 6     new/app-000004-2027-03-06.log

Lost by both: none
Lost only by the old logger: none
Lost only by the new policy: 1 message
  line 1: 2027-03-02 02:00:00 INFO  2 more: ERROR pages were sent
