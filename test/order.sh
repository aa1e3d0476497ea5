#!/bin/sh
# Runs scripts that are in and out of order through the built program.
set -eu

# Twelve days with an ERROR each, so that the backups' numbers reach two digits.
for day in $(seq -w 1 12); do echo "2027-03-$day 09:00:00 ERROR failure $day"; done > days
"$PROGRAM" days --out logs --old-backups 11 > report
test "$(grep -c '^Warning' report)" = 0

# README.md's way of joining rotated logs puts them back in order. The obvious way gets a warning.
(cd logs/old && cat $(ls app.log* | sort -t . -k 3,3nr)) | cmp days -
cat logs/old/app.log* > newest-first
"$PROGRAM" newest-first --out misjoined > report
sed -n 2p report | grep -q '^Warning: the clock goes back '

# 1,001 runs of 50 seconds, each of which starts at the same time.
awk 'BEGIN { for (i = 0; i < 50050; i++) printf "2027-03-01 09:00:%02d INFO request %d\n", i % 50, i }' > loop
"$PROGRAM" loop --out looped --protect INFO > report
warning='Warning: the clock goes back 1,000 times, furthest at script line 51, from 2027-03-01 09:00:49 to 2027-03-01 09:00:00.'
test "$(grep -cFx "$warning" report)" = 2
