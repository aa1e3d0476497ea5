Rehearsed 6 messages and 0 restarts.
Warning: the clock goes back 5 times, furthest at script line 2, from 2027-03-06 09:00:00 to 2027-03-05 09:00:00.

The files don't differ, apart from their names.

old: 6 written in full + 0 counted as repeats = 6 messages; 6 kept, 0 lost
  file  started by  lines  bytes  script  now
     1  first line      1     36  line 1  old/app.log.5
     2  day change      1     36  line 2  old/app.log.4
     3  day change      1     36  line 3  old/app.log.3
     4  day change      1     36  line 4  old/app.log.2
     5  day change      1     36  line 5  old/app.log.1
     6  day change      1     36  line 6  old/app.log

new: 6 written in full + 0 counted as repeats = 6 messages; 6 kept, 0 lost
  file  started by  lines  bytes  script  now
     1  first line      1     36  line 1  new/app-000001-2027-03-06.log
     2  day change      1     36  line 2  new/app-000002-2027-03-05.log
     3  day change      1     36  line 3  new/app-000003-2027-03-04.log
     4  day change      1     36  line 4  new/app-000004-2027-03-03.log
     5  day change      1     36  line 5  new/app-000005-2027-03-02.log
     6  day change      1     36  line 6  new/app-000006-2027-03-01.log

Lost early at ERROR or above: none

  level  messages  old lost  new lost  lost early
  DEBUG         0         0         0           0
  INFO          0         0         0           0
  WARN          0         0         0           0
  ERROR         6         0         0           0

Warning: the clock goes back 5 times, furthest at script line 2, from 2027-03-06 09:00:00 to 2027-03-05 09:00:00.
Smallest limits that pass: --new-keep-bytes 180 --new-keep-days 0
PASS
