Rehearsed 3 messages and 0 restarts.

The same lines were written, but the files first differ in file 1, which survives only as old/app.log.2.

old: 3 written in full + 0 counted as repeats = 3 messages; 3 kept, 0 lost
  file  started by  lines  bytes  script  now
     1  first line      1     38  line 1  old/app.log.2
     2  day change      1     44  line 2  old/app.log.1
     3  day change      1     36  line 3  old/app.log

new: 3 written in full + 0 counted as repeats = 3 messages; 2 kept, 1 lost
  file  started by  lines  bytes  script  now
     1  first line      1     38  line 1  pruned at script line 3 (day change, no room)
     2  day change      1     44  line 2  new/app-000002-2027-03-02.log
     3  day change      1     36  line 3  new/app-000003-2027-03-05.log

Lost by both: none
Lost only by the old logger: none
Lost only by the new policy: 1 message
  line 1: 2027-03-01 03:15:00 ERROR disk failed
