# A failing backup, two restarts and a midnight.
2027-01-06 23:50:00 INFO  backup started
2027-01-06 23:55:10 WARN  disk is 91% full
2027-01-06 23:58:30 ERROR upload timed out
2027-01-06 23:59:15 ERROR upload timed out
2027-01-07 00:00:05 ERROR upload timed out
2027-01-07 00:01:00 INFO  shutting down
2027-01-07 00:01:02 restart
2027-01-07 00:01:05 INFO  ready
2027-01-07 00:02:00 restart
2027-01-07 00:02:03 INFO  ready
2027-01-07 00:09:40 INFO  backup finished
