#!/bin/sh
# Runs a long script through the built program with --new-keep-error-days.
set -eu

# A large file whose only ERROR is its last line, and then a week with 500 restarts in each day.
awk 'BEGIN {
  for (i = 0; i < 100000; i++) print "2027-01-01 09:00:00 INFO request", i
  print "2027-01-01 09:00:01 ERROR disk failed"
  for (i = 0; i < 3500; i++) {
    at = sprintf("2027-01-%02d 09:00:00", 2 + int(i / 500))
    print at, "restart\n" at, "INFO started"
  }
}' > script

rehearse() {
  "$PROGRAM" script --old-max-bytes 5000000 --new-keep-days 1 --out "$@" > report
}

# The file outlives every restart, and the quiet days wait behind it.
rehearse week --new-keep-error-days 7
grep -q ' ERROR disk failed$' week/new/app-000001-2027-01-01.log
test "$(ls week/new | wc -l)" -eq 8

# With a day less, they all go, and the folders are as they'd be without the option.
rehearse day-less --new-keep-error-days 6
rehearse plain
test "$(ls plain/new | wc -l)" -eq 2
diff -r plain day-less

# With a byte too few, it goes for room.
closed_bytes=$(cat week/new/app-00000[1-7]-* | wc -c)
rehearse byte-less --new-keep-error-days 7 --new-keep-bytes "$((closed_bytes - 1))"
diff -r plain byte-less
