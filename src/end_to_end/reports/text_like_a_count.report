Rehearsed 3 messages and 0 restarts.

The files first differ in file 1, which survives only as old/app.log.1.
Their lines first differ in file 3, at line 1.
  old has no such file.
  new/app-000003-2027-03-02.log has this, from script line 3:
    2027-03-02 09:00:00 REPEAT 1 more: INFO last message repeated 2 times

old: 1 written in full + 2 counted as repeats = 3 messages; 3 kept, 0 lost
  file  started by  lines  bytes  script     now
     1  first line      1     56  line 1     old/app.log.1
     2  day change      1     56  lines 2-3  old/app.log

new: 2 written in full + 1 counted as repeats = 3 messages; 1 kept, 2 lost
  file  started by  lines  bytes  script  now
     1  first line      1     56  line 1  pruned at script line 2 (day change, no room)
     2  day change      1     56  line 2  pruned at the script's end (size limit, no room)
     3  size limit      1     70  line 3  new/app-000003-2027-03-02.log

Lost by both: none
Lost only by the old logger: none
Lost only by the new policy: 2 messages
  line 1: 2027-03-01 09:00:00 INFO  last message repeated 2 times
  line 2: 2027-03-02 09:00:00 INFO  last message repeated 2 times
