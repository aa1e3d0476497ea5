Rehearsed 6 messages and 0 restarts.

The files first differ in file 2, at line 1.
  old (since pruned) has this, from script lines 2-3:
    2027-03-01 10:00:03 ERROR last message repeated 2 times
  new (since pruned) has this, from script lines 2-3:
    2027-03-01 10:00:02 REPEAT 2 more: ERROR no route

old: 3 written in full + 3 counted as repeats = 6 messages; 3 kept, 3 lost
  file  started by  lines  bytes  script     now
     1  first line      1     35  line 1     pruned at script line 5 (size limit)
     2  size limit      1     56  lines 2-3  pruned at the script's end (size limit)
     3  size limit      1     38  line 4     old/app.log.2
     4  size limit      1     37  line 5     old/app.log.1
     5  size limit      1     55  line 6     old/app.log

new: 3 written in full + 3 counted as repeats = 6 messages; 1 kept, 5 lost
  file  started by  lines  bytes  script     now
     1  first line      1     35  line 1     pruned at script line 4 (size limit, no room)
     2  size limit      1     50  lines 2-3  pruned at script line 4 (size limit, no room)
     3  size limit      1     38  line 4     pruned at script line 5 (size limit, no room)
     4  size limit      1     37  line 5     pruned at the script's end (size limit, no room)
     5  size limit      1     51  line 6     new/app-000005-2027-03-01.log

Lost early at DEBUG or above: 5 messages
  line 1: 2027-03-01 10:00:00 ERROR no route  (new: line 4, old: line 5)
  line 2: 2027-03-01 10:00:01 ERROR no route  (new: line 4, old: line 5)
  line 3: 2027-03-01 10:00:02 ERROR no route  (new: line 4, old: line 5)
  line 4: 2027-03-01 10:00:03 INFO  route is up  (new: line 5, old: never)
  line 5: 2027-03-01 10:00:04 WARN  slow reply  (new: end, old: never)

  level  messages  old lost  new lost  lost early
  DEBUG         0         0         0           0
  INFO          1         0         1           1
  WARN          2         0         1           1
  ERROR         3         3         3           3

Smallest limits that pass: --new-keep-bytes 85 --new-keep-days 0
FAIL
