#!/bin/sh
# Runs a long script through the built program with --protect, and tries the suggested limits.
set -eu
. "$(dirname "$0")/helpers.sh"

# 30,000 messages over 28 days, of which every tenth is an ERROR, and then a crash loop.
awk 'BEGIN {
  for (i = 0; i < 30000; i++) {
    t = i * 80
    at = sprintf("2027-01-%02d %02d:%02d:%02d", 1 + int(t / 86400), t / 3600 % 24, t / 60 % 60, t % 60)
    print at, i % 10 == 0 ? "ERROR" : "INFO", "request", i
  }
  for (i = 0; i < 20; i++) print at, "restart\n" at, "INFO started"
}' > script

# Takes the folder and the new policy's limits on keeping.
rehearse() {
  "$PROGRAM" script --old-max-bytes 20000 --old-backups 10 --new-max-bytes 500 --protect ERROR --out "$@"
}

# By the end both loggers have lost every ERROR, but the new policy lost each of them sooner. The
# list's count has commas, and the table and the limits have none.
expect_exit 3 rehearse first --new-keep-bytes 0
grep -qx 'Lost early at ERROR or above: 3,000 messages' report
test "$(grep -c '^  line [0-9]*: .* ERROR request [0-9]*  (new: line [0-9]*, old: line [0-9]*)$' report)" = 3000
grep -qx '  ERROR      3000      3000      3000        3000' report

set -- $(grep -x 'Smallest limits that pass: --new-keep-bytes [0-9]* --new-keep-days [0-9]*' report)
bytes=$6
days=$8
expect_exit 0 rehearse enough --new-keep-bytes "$bytes" --new-keep-days "$days"
expect_exit 3 rehearse byte-less --new-keep-bytes "$((bytes - 1))" --new-keep-days "$days"
expect_exit 3 rehearse day-less --new-keep-bytes "$bytes" --new-keep-days "$((days - 1))"
