Rehearsed 4 messages and 0 restarts.

The files first differ in file 1, at line 2.
  old (since pruned) ends before that line.
  new/app-000001-2027-03-01.log has this, from script line 2:
    2027-03-01 23:59:59 REPEAT 1 more: ERROR no route

old: 2 written in full + 2 counted as repeats = 4 messages; 1 kept, 3 lost
  file  started by  lines  bytes  script     now
     1  first line      1     35  line 1     pruned at script line 4 (day change)
     2  day change      2     94  lines 2-4  old/app.log

new: 3 written in full + 1 counted as repeats = 4 messages; 4 kept, 0 lost
  file  started by  lines  bytes  script     now
     1  first line      2     85  lines 1-2  new/app-000001-2027-03-01.log
     2  day change      2     73  lines 3-4  new/app-000002-2027-03-02.log

Lost by both: none
Lost only by the old logger: 3 messages
  line 1: 2027-03-01 23:59:58 ERROR no route
  line 2: 2027-03-01 23:59:59 ERROR no route  (its count is kept, but not its text)
  line 3: 2027-03-02 00:00:01 ERROR no route  (its count is kept, but not its text)
Lost only by the new policy: none
