#!/bin/sh
# Runs a long script, and a very long line, through the built program.
set -eu

# 200,000 messages over 23 days, in runs of three equal ones, with a restart after every 1,000.
awk 'BEGIN {
  for (i = 0; i < 200000; i++) {
    t = i * 10
    at = sprintf("2027-01-%02d %02d:%02d:%02d", 1 + int(t / 86400), t / 3600 % 24, t / 60 % 60, t % 60)
    print at, "INFO request", int(i / 3), "was served"
    if (i % 1000 == 999) print at, "restart"
  }
}' > script

# With room for everything, each folder's lines and counts add up to every message.
"$PROGRAM" script --out roomy --old-max-bytes 20000 --old-backups 1000 > report
count_messages() {
  cat "$1"/* | awk '$3 == "REPEAT" { n += $4; next } $4 == "last" { n += $7; next } { n++ } END { print n }'
}
test "$(count_messages roomy/old)" = 200000
test "$(count_messages roomy/new)" = 200000
test "$(grep -c '^Lost .*: none$' report)" = 3

# With less, each keeps to its limits.
"$PROGRAM" script --out tight --old-max-bytes 20000 --old-backups 10 > report
test "$(ls tight/old | wc -l)" -eq 11
test "$(cat tight/new/* | wc -c)" -le 220000
for file in tight/new/*; do test "$(wc -c < "$file")" -le 20000; done
tr -d , < report | grep -q "^new: .* = 200000 messages; $(count_messages tight/new) kept"

# A line that's far over the limit stays whole.
{ printf '2027-01-06 09:00:00 INFO  '; head -c 20000000 /dev/zero | tr '\0' x; echo; } > long
"$PROGRAM" long --out whole > report
cmp long whole/old/app.log
cmp long whole/new/app-000001-2027-01-06.log
