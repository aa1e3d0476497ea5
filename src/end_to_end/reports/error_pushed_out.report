Rehearsed 7 messages and 0 restarts.

The files first differ in file 1, which survives only as old/app.log.2.
Their lines first differ in file 3, at line 1.
  old/app.log has this, from script lines 3-7:
    2027-03-07 09:00:00 INFO  last message repeated 5 times
  new (since pruned) has this, from script line 3:
    2027-03-03 09:00:00 INFO  all quiet

old: 2 written in full + 5 counted as repeats = 7 messages; 7 kept, 0 lost
  file  started by  lines  bytes  script     now
     1  first line      1     38  line 1     old/app.log.2
     2  day change      1     36  line 2     old/app.log.1
     3  day change      1     56  lines 3-7  old/app.log

new: 7 written in full + 0 counted as repeats = 7 messages; 2 kept, 5 lost
  file  started by  lines  bytes  script  now
     1  first line      1     38  line 1  pruned at script line 6 (day change, no room)
     2  day change      1     36  line 2  pruned at script line 6 (day change, too old)
     3  day change      1     36  line 3  pruned at script line 6 (day change, too old)
     4  day change      1     36  line 4  pruned at script line 6 (day change, too old)
     5  day change      1     36  line 5  pruned at script line 7 (day change, too old)
     6  day change      1     36  line 6  new/app-000006-2027-03-06.log
     7  day change      1     36  line 7  new/app-000007-2027-03-07.log

Lost by both: none
Lost only by the old logger: none
Lost only by the new policy: 5 messages
  line 1: 2027-03-01 03:00:00 ERROR disk failed
  line 2: 2027-03-02 09:00:00 INFO  all quiet
  line 3: 2027-03-03 09:00:00 INFO  all quiet
  line 4: 2027-03-04 09:00:00 INFO  all quiet
  line 5: 2027-03-05 09:00:00 INFO  all quiet
