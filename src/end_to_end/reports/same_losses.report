Rehearsed 5 messages and 0 restarts.

The files don't differ, apart from their names.

old: 5 written in full + 0 counted as repeats = 5 messages; 3 kept, 2 lost
  file  started by  lines  bytes  script     now
     1  first line      2     56  lines 1-2  pruned at script line 5 (size limit)
     2  size limit      2     56  lines 3-4  old/app.log.1
     3  size limit      1     28  line 5     old/app.log

new: 5 written in full + 0 counted as repeats = 5 messages; 3 kept, 2 lost
  file  started by  lines  bytes  script     now
     1  first line      2     56  lines 1-2  pruned at script line 5 (size limit, no room)
     2  size limit      2     56  lines 3-4  new/app-000002-2027-03-01.log
     3  size limit      1     28  line 5     new/app-000003-2027-03-01.log

Lost by both: 2 messages, from script lines 1-2
Lost only by the old logger: none
Lost only by the new policy: none
