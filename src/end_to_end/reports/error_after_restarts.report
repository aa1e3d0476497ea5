Rehearsed 5 messages and 2 restarts.

The files first differ in file 1, at line 3.
  old/app.log.3 ends before that line.
  new/app-000001-2027-03-02.log has this, from script line 4:
    2027-03-02 03:15:05 INFO  started

old: 5 written in full + 0 counted as repeats = 5 messages; 5 kept, 0 lost
  file  started by  lines  bytes  script     now
     1  first line      2     72  lines 1-2  old/app.log.3
     2  restart         1     34  line 4     old/app.log.2
     3  day change      1     40  line 5     old/app.log.1
     4  restart         1     34  line 7     old/app.log

new: 5 written in full + 0 counted as repeats = 5 messages; 5 kept, 0 lost
  file  started by  lines  bytes  script     now
     1  first line      3    106  lines 1-4  new/app-000001-2027-03-02.log
     2  day change      1     40  line 5     new/app-000002-2027-03-06.log
     3  day change      1     34  line 7     new/app-000003-2027-03-07.log

Lost by both: none
Lost only by the old logger: none
Lost only by the new policy: none
