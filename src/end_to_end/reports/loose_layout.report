Rehearsed 4 messages and 0 restarts.

The same lines were written, but the files first differ in file 1, which survives only as old/app.log.1.

old: 4 written in full + 0 counted as repeats = 4 messages; 4 kept, 0 lost
  file  started by  lines  bytes  script     now
     1  first line      3    104  lines 1-5  old/app.log.1
     2  day change      1     36  line 6     old/app.log

new: 4 written in full + 0 counted as repeats = 4 messages; 1 kept, 3 lost
  file  started by  lines  bytes  script     now
     1  first line      3    104  lines 1-5  pruned at script line 6 (day change, too old)
     2  day change      1     36  line 6     new/app-000002-2027-03-02.log

Lost by both: none
Lost only by the old logger: none
Lost only by the new policy: 3 messages
  line 1: 2027-03-01 09:00:00 WARN  café#011is full
  line 4: 2027-03-01 09:00:01 INFO  
  line 5: 2027-03-01 09:00:02 INFO  restart
