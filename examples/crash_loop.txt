# An error, three quiet days and a crash loop.
2027-03-01 09:00:00 INFO started
2027-03-02 03:15:00 ERROR disk failed
2027-03-02 03:20:00 WARN running on one disk
2027-03-03 09:00:00 INFO all quiet
2027-03-04 09:00:00 DEBUG cache is warm
2027-03-05 09:00:00 INFO all quiet
2027-03-05 09:00:01 restart
2027-03-05 09:00:02 INFO started
2027-03-05 09:00:03 restart
2027-03-05 09:00:04 INFO started
