#!/bin/sh
# Tests the built program, $PROGRAM. It runs in an empty folder.
set -eu

echo '2027-01-06 09:00:00 restart' > script
test "$("$PROGRAM" script)" = '1 event'
