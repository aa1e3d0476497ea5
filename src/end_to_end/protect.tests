// The verdict of --protect, and then the limits that it suggests.
import server/scenarios { run_command }
import ../main {
  crash_loop, expect_in_report, expect_report, night, saved_report, three_lines, with_script,
}
import ../samples
import ./given_limits { GivenLimits }
import ./report_model { LevelIndex, expect_smallest_limits, expect_true_verdict }

test "a loss that comes no sooner than the old logger's passes" with scenarios {
  expect_report(
    night,
    "--old-max-bytes 120 --old-backups 2 --protect WARN",
    says: "Lost early at WARN or above: none",
    whole: saved_report("night_protected"),
  )
}

test "each repeat is lost by itself, and the end is sooner than never" with scenarios {
  source = """
    2027-03-01 10:00:00 ERROR no route
    2027-03-01 10:00:01 ERROR no route
    2027-03-01 10:00:02 ERROR no route
    2027-03-01 10:00:03 INFO route is up
    2027-03-01 10:00:04 WARN slow reply
    2027-03-01 10:00:05 WARN slow reply
    """
  expect_report(
    source,
    "--old-max-bytes 1 --old-backups 2 --new-keep-bytes 0 --protect DEBUG",
    says: "WARN  slow reply  (new: end, old: never)",
    whole: saved_report("repeats_lost_early"),
    exit_code: 3,
  )
}

test "each level protects itself and those above it" with scenarios {
  source = """
    2027-01-06 09:00:00 WARN a
    2027-01-06 09:00:01 DEBUG b
    2027-01-06 09:00:02 ERROR c
    2027-01-06 09:00:03 INFO d
    2027-01-06 09:00:04 DEBUG e
    """
  limits = GivenLimits { old_max_bytes: 1, old_backups: 3, keep_bytes: each(0, 56, 84) }
  expect_true_verdict(source, limits, each(0..4))
}

test "a script passes if it has messages, but no messages at the protected level" with scenarios {
  expect_in_report(three_lines, "--new-max-bytes 1 --new-keep-bytes 0 --protect WARN", "\nPASS\n")
}

test "a message that's lost early can't send commands to the terminal" with scenarios {
  with_script("2027-01-06 09:00:00 WARN a\x1b[2J\u{9b}\n2027-01-07 09:00:00 INFO b", () => {
    outcome = run_command("script --out out --new-keep-days 0 --protect WARN")
    expect outcome.stdout.contains("WARN  a#033[2J\u{fffd}  (new: line 2, old: never)\n")
  })
}

test "the verdict goes by what each logger still had after every line" (
  moves: List<samples.Move>,
  old_max_bytes: samples.FileLimit,
  old_backups: samples.Backups,
  new_max_bytes: samples.FileLimit,
  keep_bytes: samples.Room,
  keep_days: samples.Days?,
  keep_error_days: samples.Days,
  lowest: LevelIndex,
) with scenarios {
  limits = GivenLimits {
    old_max_bytes,
    old_backups,
    new_max_bytes,
    keep_bytes,
    keep_days,
    keep_error_days,
  }

  expect_true_verdict(samples.source(moves), limits, lowest)
}

test "the crash loop passes with its suggested limits, though an INFO line is lost" with scenarios {
  expect_report(
    crash_loop,
    "--old-backups 3 --new-keep-bytes 160 --new-keep-days 3 --protect ERROR",
    says: "  INFO          5         2         1           0",
    whole: saved_report("crash_loop_suggested"),
  )
}

test "the crash loop fails with a byte less" with scenarios {
  expect_report(
    crash_loop,
    "--old-backups 3 --new-keep-bytes 159 --protect ERROR",
    says: "ERROR disk failed  (new: line 7, old: line 9)",
    whole: saved_report("crash_loop_byte_less"),
    exit_code: 3,
  )
}

test "the suggested days allow for a clock that goes backward" with scenarios {
  source = """
    2072-03-01 10:00:00 INFO the clock is wrong and runs far ahead
    2027-03-01 10:00:05 ERROR clock was reset
    2027-03-09 10:00:00 INFO up
    2027-03-02 10:00:00 INFO up again
    """
  expect_report(
    source,
    "--old-backups 2 --protect ERROR",
    says: "--new-keep-bytes 71 --new-keep-days 8",
    whole: saved_report("clock_reset"),
  )
}

test "the suggested limits hold when the clock jumps between its first and last days"
    with scenarios {
  source = """
    9999-12-31 23:59:59 INFO a
    0000-01-01 00:00:00 WARN b
    0000-01-01 00:00:00 WARN b
    9999-12-31 23:59:59 restart
    9999-12-31 23:59:59 INFO c
    0000-01-09 00:00:00 INFO d
    """
  expect_smallest_limits(source, GivenLimits { old_backups: each(1, 2, 5) }, each("INFO", "WARN"))
}

test "a rerun passes with the suggested limits, and fails with a byte or a day less" (
  moves: List<samples.Move>,
  old_max_bytes: samples.FileLimit,
  old_backups: samples.Backups,
  new_max_bytes: samples.FileLimit,
  keep_error_days: samples.Days,
  protects_info: Bool,
) with scenarios {
  limits = GivenLimits { old_max_bytes, old_backups, new_max_bytes, keep_error_days }
  expect_smallest_limits(samples.source(moves), limits, if protects_info { "INFO" } else { "WARN" })
}
