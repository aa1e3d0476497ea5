#!/bin/sh
# Tests the built program, $PROGRAM, on a real disk. It runs in an empty folder.
set -eu
. "$(dirname "$0")/helpers.sh"

cat > script <<'END'
2027-01-06 23:59:50 INFO a
2027-01-06 23:59:51 WARN b
2027-01-06 23:59:52 WARN b
2027-01-06 23:59:53 restart
2027-01-06 23:59:54 INFO c
2027-01-07 00:00:00 INFO d
END

cat > expected <<'END'
out/new/app-000002-2027-01-06.log:2027-01-06 23:59:52 REPEAT 1 more: WARN b
out/new/app-000002-2027-01-06.log:2027-01-06 23:59:54 INFO  c
out/new/app-000003-2027-01-07.log:2027-01-07 00:00:00 INFO  d
out/old/app.log:2027-01-07 00:00:00 INFO  d
out/old/app.log.1:2027-01-06 23:59:54 INFO  c
END

# The clock is made up, so the machine's time zone makes no difference.
expect_exit 0 env TZ=Asia/Tokyo "$PROGRAM" script --out out --old-max-bytes 80 --old-backups 1
grep '' out/new/* out/old/* | diff expected -
grep -qx 'Lost only by the old logger: 1 message' report

# A second rehearsal in the same place is refused, and changes nothing.
expect_exit 2 "$PROGRAM" script --out out --old-backups 0
grep -q 'already exists' err
grep '' out/new/* out/old/* | diff expected -

# A verdict changes the exit code, and not the files.
expect_exit 0 "$PROGRAM" script --out passed --old-max-bytes 80 --old-backups 1 --protect INFO
diff -r out passed
expect_exit 0 "$PROGRAM" script --out plain --new-keep-days 0
expect_exit 3 "$PROGRAM" script --out failed --new-keep-days 0 --protect INFO
diff -r plain failed
expect_exit 2 "$PROGRAM" script --out unjudged --protect FATAL
test ! -e unjudged/old

# The sandbox reads --out too, but neither of two folders gets any logs.
expect_exit 2 "$PROGRAM" script --out first --out second
grep -q -e '--out was given twice' err
for folder in first/old first/new second/old second/new; do test ! -e "$folder"; done

# A link can't lead a logger to another folder.
mkdir linked elsewhere
ln -s ../elsewhere linked/old
expect_exit 2 "$PROGRAM" script --out linked
test -z "$(ls elsewhere)"

# Another program may hold the folder's lock for as long as the rehearsal runs.
if command -v flock > /dev/null; then
  mkdir locked
  expect_exit 2 flock locked timeout 30 "$PROGRAM" script --out locked
  grep -q '^rehearse: "locked/": ' err
  test -z "$(ls locked)"
fi

# A folder whose name can't be passed to the C logger is refused before either folder is made.
expect_bad_name() {
  expect_exit 2 "$PROGRAM" script --out "$1"
  test "$(cat err)" = "rehearse: the --out folder's name has to be UTF-8, with no line break"
  test ! -e "$1/old"
  test ! -e "$1/new"
}

expect_bad_name "$(printf 'caf\351')"
expect_bad_name "$(printf 'two\nlines')"

# With any other character in its name, it gets the same files as a plain name does.
expect_good_name() {
  expect_exit 0 "$PROGRAM" script --out "$1" --old-max-bytes 80 --old-backups 1
  diff -r out "$1"
}

for byte in $(seq 1 255); do
  name=$(printf "byte-$byte-\\$(printf %03o "$byte")z")
  if [ "$byte" = 10 ] || [ "$byte" -ge 128 ]; then
    expect_bad_name "$name"
  else
    expect_good_name "$name"
  fi
done
expect_good_name 'café 日誌'

# A report that can't be written is a failure.
if [ -w /dev/full ]; then
  expect_exit 1 sh -c '"$PROGRAM" script --out full > /dev/full'
  grep -q 'the report is incomplete' err
  expect_exit 1 sh -c '"$PROGRAM" script --out full-2 --new-keep-days 0 --protect WARN > /dev/full'
  grep -q 'the report is incomplete' err
fi

# Runs the program with a limit of 1 MiB on any file, and expects the old logger to meet it. The
# limit can't be much lower, since Stet's runtime then fails to call C at all.
expect_too_large() {
  expect_exit 1 sh -c 'ulimit -f 2048; exec "$PROGRAM" "$@"' sh "$@"
  test "$(cat err)" = 'rehearse: the old logger failed: File too large'
  test ! -s report
}

# Writes one message, whose line in a log has this many bytes.
message_of_size() {
  printf '2027-01-06 09:00:00 INFO  '
  head -c "$(($1 - 27))" /dev/zero | tr '\0' x
  echo
}

# The C logger buffers its lines. So an error may come as it writes one, as it closes a file to
# rotate, at a restart or at the script's end.
message_of_size 2000000 > long
expect_too_large long --out while-writing

message_of_size 1048577 > just-over
expect_too_large just-over --out at-end
{ cat just-over; echo '2027-01-06 09:00:01 INFO a'; } > rotates
expect_too_large rotates --out at-rotation
{ cat just-over; echo '2027-01-06 09:00:01 restart'; } > restarts
expect_too_large restarts --out at-restart
