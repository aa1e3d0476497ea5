#!/bin/sh
# Tests the built program, $PROGRAM. It runs in an empty folder.
set -eu

echo '2027-01-06 09:00:00 INFO  hello' > script
"$PROGRAM" script --out out > report
cmp script out/old/app.log
cmp script out/new/app-000001-2027-01-06.log
