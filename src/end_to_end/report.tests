// The report's sections in their order, and then the whole report against the model.
import server/scenarios
import ../main { expect_in_report, expect_report, night, saved_report, three_lines }
import ../samples
import ./given_limits { GivenLimits }
import ./report_model { expect_true_report }

test "logs that are joined newest first pass, but with a warning at each end of the report"
    with scenarios {
  source = """
    2027-03-06 09:00:00 ERROR failure 6
    2027-03-05 09:00:00 ERROR failure 5
    2027-03-04 09:00:00 ERROR failure 4
    2027-03-03 09:00:00 ERROR failure 3
    2027-03-02 09:00:00 ERROR failure 2
    2027-03-01 09:00:00 ERROR failure 1
    """
  expect_report(
    source,
    "--protect ERROR --new-keep-days 0",
    says: "Warning: the clock goes back 5 times, furthest at script line 2,",
    whole: saved_report("newest_first"),
  )
}

test "one mistyped year gets a warning, even on a restart" with scenarios {
  source = """
    2027-03-01 09:00:00 INFO started
    2027-03-01 09:00:00 WARN disk is slow
    2027-03-03 09:00:00 INFO all quiet
    2072-03-03 09:00:01 restart
    # The clock is put right.
    2027-03-03 09:00:05 INFO started
    """
  expect_report(
    source,
    "--new-keep-days 1 --new-keep-bytes 0",
    says: "Warning: the clock goes back 1 time, furthest at script line 6,",
    whole: saved_report("mistyped_year"),
  )
}

test "folders with the same lines don't differ" with scenarios {
  expect_in_report(each("", three_lines), "", "\nThe files don't differ, apart from their names.\n")
}

test "the new policy rotates before the limit, and the old logger after it" with scenarios {
  expect_in_report(
    three_lines,
    "--old-max-bytes 60",
    """
      The files first differ in file 1, at line 3.
        old/app.log has this, from script line 3:
          2027-01-06 09:00:02 INFO  c
        new/app-000001-2027-01-06.log ends before that line.
      """,
  )
}

test "a difference is shown even if its file was pruned" with scenarios {
  expect_in_report(
    three_lines,
    "--new-max-bytes 1 --new-keep-bytes 0",
    """
      The files first differ in file 1, at line 2.
        old/app.log has this, from script line 2:
          2027-01-06 09:00:01 INFO  b
        new (since pruned) ends before that line.
      """,
  )
}

test "folders may differ only in what was pruned" with scenarios {
  source = "2027-01-06 09:00:00 INFO a\n2027-01-08 09:00:00 INFO b"
  (options, path) = each(
    ("--new-keep-days 1", "old/app.log.1"),
    ("--old-backups 0 --new-keep-bytes 28", "new/app-000001-2027-01-06.log"),
  )
  expect_in_report(source, options, "first differ in file 1, which survives only as {path}.\n")
}

test "a file that only one logger kept comes before a later file whose lines differ"
    with scenarios {
  source = """
    2027-01-06 09:00:00 INFO a
    2027-01-07 09:00:00 INFO b
    2027-01-08 09:00:00 INFO c
    2027-01-08 09:00:01 INFO c
    """
  expect_in_report(
    source,
    "--old-backups 1",
    """
      The files first differ in file 1, which survives only as new/app-000001-2027-01-06.log.
      Their lines first differ in file 3, at line 2.
        old/app.log has this, from script line 4:
      """,
  )
}

test "a message that reads like a count is one message, so one logger may run out of files"
    with scenarios {
  source = """
    2027-03-01 09:00:00 INFO last message repeated 2 times
    2027-03-02 09:00:00 INFO last message repeated 2 times
    2027-03-02 09:00:00 INFO last message repeated 2 times
    """
  expect_report(
    source,
    "--old-max-bytes 1",
    says: each(
      "first differ in file 3, at line 1.\n  old has no such file.\n",
      "old: 1 written in full + 2 counted as repeats = 3 messages; 3 kept, 0 lost\n",
    ),
    whole: saved_report("text_like_a_count"),
  )
}

test "a message can't send commands to the terminal" with scenarios {
  source = "{three_lines}\x1b[2J\u{9b}"
  expect_in_report(source, "--old-max-bytes 60", "INFO  c#033[2J\u{fffd}\n")
}

test "a count that's written as the script ends can push a file out" with scenarios {
  source = "2027-01-06 09:00:00 INFO a\n2027-01-06 09:00:01 INFO a"
  expect_in_report(
    source,
    "--old-max-bytes 1 --old-backups 0",
    "pruned at the script's end (size limit)\n",
  )
}

test "a file that yesterday's count pushes out is aged by the count's day" with scenarios {
  source = """
    2027-03-01 09:00:00 INFO a
    2027-03-01 09:00:01 INFO a
    2027-03-02 09:00:00 INFO b
    """
  expect_in_report(
    source,
    "--new-max-bytes 1 --new-keep-bytes 0 --new-keep-days 0",
    each(
      "line 1  pruned at script line 3 (size limit, no room)\n",
      "line 2  pruned at script line 3 (day change, too old)\n",
    ),
  )
}

test "what both loggers lose is counted, and not listed" with scenarios {
  source = """
    2027-03-01 09:00:00 INFO a
    2027-03-01 09:00:01 INFO b
    2027-03-01 09:00:02 INFO c
    2027-03-01 09:00:03 INFO d
    2027-03-01 09:00:04 INFO e
    """
  expect_report(
    source,
    "--old-max-bytes 56 --old-backups 1",
    says: "Lost by both: 2 messages, from script lines 1-2",
    whole: saved_report("same_losses"),
  )
}

test "an old-style count doesn't keep its repeats once their text is pruned" with scenarios {
  source = """
    2027-03-01 23:59:58 ERROR no route
    2027-03-01 23:59:59 ERROR no route
    2027-03-02 00:00:01 ERROR no route
    2027-03-02 00:00:05 INFO route is up
    """
  expect_report(
    source,
    "--old-backups 0 --new-keep-bytes 1000",
    says: "ERROR no route  (its count is kept, but not its text)",
    whole: saved_report("count_without_text"),
  )
}

test "a lost message is listed as it was logged, however the script laid it out" with scenarios {
  source = """
    \u{feff}2027-03-01  09:00:00   WARN   café\tis full \t

      # padded
    2027-03-01 09:00:01 INFO
    2027-03-01 09:00:02 INFO restart
    2027-03-02 09:00:00 INFO all quiet
    """
  expect_report(
    source,
    "--new-keep-days 0",
    says: "line 1: 2027-03-01 09:00:00 WARN  café#011is full\n",
    whole: saved_report("loose_layout"),
  )
}

test "the report's difference, files, totals and losses are what can be read in the folders" (
  moves: List<samples.Move>,
  old_max_bytes: samples.FileLimit,
  old_backups: samples.Backups,
  new_max_bytes: samples.FileLimit?,
  keep_bytes: samples.Room?,
  keep_days: samples.Days?,
  keep_error_days: samples.Days?,
) with scenarios {
  limits = GivenLimits {
    old_max_bytes,
    old_backups,
    new_max_bytes,
    keep_bytes,
    keep_days,
    keep_error_days,
  }

  expect_true_report(samples.source(moves), limits)
}

// Few of the limits above prune a file whose age depends on its ERROR, so these do.
test "the same holds when files with an ERROR have far more days, but room is short" (
  moves: List<samples.Move>,
) with scenarios {
  limits = GivenLimits { old_max_bytes: 60, old_backups: 1, keep_days: 0, keep_error_days: 7 }
  expect_true_report(samples.source(moves), limits)
}

test "the same holds of the example, whichever logger loses more" with scenarios {
  limits = GivenLimits { old_max_bytes: 120, old_backups: each(0, 2, 3), keep_bytes: each(0, 220) }
  expect_true_report(night, limits)
}

test "the same holds when the clock jumps between its first and last days" with scenarios {
  source = """
    0000-01-01 00:00:00 INFO a
    9999-12-31 23:59:59 INFO a
    9999-12-31 23:59:59 restart
    0000-01-01 00:00:00 INFO
    0000-01-01 00:00:00 INFO
    0000-01-09 00:00:00 INFO b
    """
  expect_true_report(source, GivenLimits { keep_days: 1 })
}
