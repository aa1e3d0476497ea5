Rehearsed 5 messages and 0 restarts.

The same lines were written, but the files first differ in file 1, which survives only as old/app.log.3.

old: 5 written in full + 0 counted as repeats = 5 messages; 5 kept, 0 lost
  file  started by  lines  bytes  script     now
     1  first line      1     39  line 1     old/app.log.3
     2  day change      2     78  lines 2-3  old/app.log.2
     3  day change      1     36  line 4     old/app.log.1
     4  day change      1     38  line 5     old/app.log

new: 5 written in full + 0 counted as repeats = 5 messages; 4 kept, 1 lost
  file  started by  lines  bytes  script     now
     1  first line      1     39  line 1     pruned at script line 4 (day change, too old)
     2  day change      2     78  lines 2-3  new/app-000002-2027-03-02.log
     3  day change      1     36  line 4     new/app-000003-2027-03-08.log
     4  day change      1     38  line 5     new/app-000004-2027-03-09.log

Lost by both: none
Lost only by the old logger: none
Lost only by the new policy: 1 message
  line 1: 2027-03-01 09:00:00 WARN  disk is slow
