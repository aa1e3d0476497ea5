Rehearsed 2 messages and 0 restarts.

The files don't differ, apart from their names.

old: 2 written in full + 0 counted as repeats = 2 messages; 2 kept, 0 lost
  file  started by  lines  bytes  script     now
     1  first line      2     91  lines 1-2  old/app.log

new: 2 written in full + 0 counted as repeats = 2 messages; 2 kept, 0 lost
  file  started by  lines  bytes  script     now
     1  first line      2     91  lines 1-2  new/app-000001-2027-03-01.log

Lost early at ERROR or above: none

  level  messages  old lost  new lost  lost early
  DEBUG         0         0         0           0
  INFO          1         0         0           0
  WARN          1         0         0           0
  ERROR         0         0         0           0

Smallest limits that pass: --new-keep-bytes 0 --new-keep-days 0
PASS
