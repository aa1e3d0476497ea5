// These tests run the real main on a simulated machine, with the real C code.
import server/scenarios { CommandResult, main_host, read_file, run_command }
import ./samples { Folder }
import ./end_to_end/given_limits { GivenLimits }
import ./end_to_end/report_model {
  LevelIndex, expect_smallest_limits, expect_true_report, expect_true_verdict,
}

pub const night: Str = embed "../examples/night.txt"
pub const night_report: Str = embed "../examples/night.report"
pub const crash_loop: Str = embed "../examples/crash_loop.txt"
const crash_loop_report: Str = embed "../examples/crash_loop.report"
const saved_reports = embed "end_to_end/reports/"

pub const three_lines = """
  2027-01-06 09:00:00 INFO a
  2027-01-06 09:00:01 INFO b
  2027-01-06 09:00:02 INFO c
  """

pub const no_messages = "the script has no messages, so --protect has nothing to judge"

pub fn with_script(source: Str, scene: fn()) {
  scenarios.run(main, autostart: false, files: [("script", source)], scene)
}

pub fn old_folder() -> Folder {
  samples.folder_of(old_logger.stored_files(grants.writable("out")))
}

pub fn new_folder() -> Folder {
  paths = main_host().edit_disk(disk => disk.files.keys()).sorted()
  paths.filter_map(path => {
    name: Text = try path.strip_prefix("out/new/")
    (name, read_file(path) else panic("it was listed"))
  })
}

pub fn refusal(message: Str) -> CommandResult {
  CommandResult { exit_code: 2, stderr: "rehearse: {message}\n" }
}

pub fn expect_refused(source: Str, options: Str, message: Str) {
  with_script(source, () => {
    expect run_command("script --out out {options}") == refusal(message)
    expect not main_host().edit_disk(disk => disk.is_folder("out/old") or disk.is_folder("out/new"))
  })
}

fn expect_in_report(source: Str, options: Str, expected: Str) {
  with_script(source, () => {
    outcome = run_command("script --out out {options}")
    expect outcome.exit_code == 0 and outcome.stderr == ""
    expect outcome.stdout.contains(expected)
  })
}

// Compares the whole report. `says` is the part of it that the test is about.
pub fn expect_report(source: Str, options: Str, says: Str, whole: Str, exit_code: Int = 0) {
  with_script(source, () => {
    outcome = run_command("script --out out {options}")
    expect outcome == CommandResult { exit_code, stdout: whole }
    expect outcome.stdout.contains(says)
  })
}

// Returns the text of end_to_end/reports/NAME.report.
pub fn saved_report(name: Str) -> Text {
  (_, contents) = saved_reports.first_where(file => file.0 == "{name}.report")
    else panic("the test names a saved report")
  contents.utf8_lossy()
}

test "the example in README.md" with scenarios {
  expect_report(
    night,
    "--old-max-bytes 120 --old-backups 2",
    says: "Lost only by the old logger: 3 messages",
    whole: night_report,
  )
}

test "the second example in README.md" with scenarios {
  expect_report(
    crash_loop,
    "--old-backups 3 --new-keep-days 2 --protect WARN",
    says: "Lost early at WARN or above: 2 messages",
    whole: crash_loop_report,
    exit_code: 3,
  )
}

test "a count that's written as the script ends can push a file out" with scenarios {
  source = "2027-01-06 09:00:00 INFO a\n2027-01-06 09:00:01 INFO a"
  expect_in_report(
    source,
    "--old-max-bytes 1 --old-backups 0",
    "pruned at the script's end (size limit)\n",
  )
}

test "folders with the same lines don't differ" with scenarios {
  expect_in_report(each("", three_lines), "", "\nThe files don't differ, apart from their names.\n")
}

test "the new policy rotates before the limit, and the old logger after it" with scenarios {
  expect_in_report(
    three_lines,
    "--old-max-bytes 60",
    """
      The files first differ in file 1, at line 3.
        old/app.log has this, from script line 3:
          2027-01-06 09:00:02 INFO  c
        new/app-000001-2027-01-06.log ends before that line.
      """,
  )
}

test "a difference is shown even if its file was pruned" with scenarios {
  expect_in_report(
    three_lines,
    "--new-max-bytes 1 --new-keep-bytes 0",
    """
      The files first differ in file 1, at line 2.
        old/app.log has this, from script line 2:
          2027-01-06 09:00:01 INFO  b
        new (since pruned) ends before that line.
      """,
  )
}

test "folders may differ only in what was pruned" with scenarios {
  source = "2027-01-06 09:00:00 INFO a\n2027-01-08 09:00:00 INFO b"
  (options, path) = each(
    ("--new-keep-days 1", "old/app.log.1"),
    ("--old-backups 0 --new-keep-bytes 28", "new/app-000001-2027-01-06.log"),
  )
  expect_in_report(source, options, "first differ in file 1, which survives only as {path}.\n")
}

test "a file that only one logger kept comes before a later file whose lines differ"
    with scenarios {
  source = """
    2027-01-06 09:00:00 INFO a
    2027-01-07 09:00:00 INFO b
    2027-01-08 09:00:00 INFO c
    2027-01-08 09:00:01 INFO c
    """
  expect_in_report(
    source,
    "--old-backups 1",
    """
      The files first differ in file 1, which survives only as new/app-000001-2027-01-06.log.
      Their lines first differ in file 3, at line 2.
        old/app.log has this, from script line 4:
      """,
  )
}

test "a message that reads like a count is one message, so one logger may run out of files"
    with scenarios {
  source = """
    2027-01-06 09:00:00 INFO last message repeated 2 times
    2027-01-07 09:00:00 INFO last message repeated 2 times
    2027-01-07 09:00:00 INFO last message repeated 2 times
    """
  expect_in_report(
    source,
    "--old-max-bytes 1",
    each(
      "first differ in file 3, at line 1.\n  old has no such file.\n",
      "old: 1 written in full + 2 counted as repeats = 3 messages; 3 kept, 0 lost\n",
    ),
  )
}

test "a message can't send commands to the terminal" with scenarios {
  source = "{three_lines}\x1b[2J\u{9b}"
  expect_in_report(source, "--old-max-bytes 60", "INFO  c#033[2J\u{fffd}\n")
}

test "the report's difference, files, totals and losses are what can be read in the folders" (
  moves: List<samples.Move>,
  old_max_bytes: samples.FileLimit,
  old_backups: samples.Backups,
  new_max_bytes: samples.FileLimit?,
  keep_bytes: samples.Room?,
  keep_days: samples.Days?,
  keep_error_days: samples.Days?,
) with scenarios {
  limits = GivenLimits {
    old_max_bytes,
    old_backups,
    new_max_bytes,
    keep_bytes,
    keep_days,
    keep_error_days,
  }

  expect_true_report(samples.source(moves), limits)
}

// Few of the limits above prune a file whose age depends on its ERROR, so these do.
test "the same holds when files with an ERROR have far more days, but room is short" (
  moves: List<samples.Move>,
) with scenarios {
  limits = GivenLimits { old_max_bytes: 60, old_backups: 1, keep_days: 0, keep_error_days: 7 }
  expect_true_report(samples.source(moves), limits)
}

test "the same holds of the example, whichever logger loses more" with scenarios {
  limits = GivenLimits { old_max_bytes: 120, old_backups: each(0, 2, 3), keep_bytes: each(0, 220) }
  expect_true_report(night, limits)
}

test "the same holds when the clock jumps between its first and last days" with scenarios {
  source = """
    0000-01-01 00:00:00 INFO a
    9999-12-31 23:59:59 INFO a
    9999-12-31 23:59:59 restart
    0000-01-01 00:00:00 INFO
    0000-01-01 00:00:00 INFO
    0000-01-09 00:00:00 INFO b
    """
  expect_true_report(source, GivenLimits { keep_days: 1 })
}

test "the verdict goes by what each logger still had after every line" (
  moves: List<samples.Move>,
  old_max_bytes: samples.FileLimit,
  old_backups: samples.Backups,
  new_max_bytes: samples.FileLimit,
  keep_bytes: samples.Room,
  keep_days: samples.Days?,
  keep_error_days: samples.Days,
  lowest: LevelIndex,
) with scenarios {
  limits = GivenLimits {
    old_max_bytes,
    old_backups,
    new_max_bytes,
    keep_bytes,
    keep_days,
    keep_error_days,
  }

  expect_true_verdict(samples.source(moves), limits, lowest)
}

test "a rerun passes with the suggested limits, and fails with a byte or a day less" (
  moves: List<samples.Move>,
  old_max_bytes: samples.FileLimit,
  old_backups: samples.Backups,
  new_max_bytes: samples.FileLimit,
  keep_error_days: samples.Days,
  protects_info: Bool,
) with scenarios {
  limits = GivenLimits { old_max_bytes, old_backups, new_max_bytes, keep_error_days }
  expect_smallest_limits(samples.source(moves), limits, if protects_info { "INFO" } else { "WARN" })
}

test "the suggested limits hold when the clock jumps between its first and last days"
    with scenarios {
  source = """
    9999-12-31 23:59:59 INFO a
    0000-01-01 00:00:00 WARN b
    0000-01-01 00:00:00 WARN b
    9999-12-31 23:59:59 restart
    9999-12-31 23:59:59 INFO c
    0000-01-09 00:00:00 INFO d
    """
  expect_smallest_limits(source, GivenLimits { old_backups: each(1, 2, 5) }, each("INFO", "WARN"))
}

test "each level protects itself and those above it" with scenarios {
  source = """
    2027-01-06 09:00:00 WARN a
    2027-01-06 09:00:01 DEBUG b
    2027-01-06 09:00:02 ERROR c
    2027-01-06 09:00:03 INFO d
    2027-01-06 09:00:04 DEBUG e
    """
  limits = GivenLimits { old_max_bytes: 1, old_backups: 3, keep_bytes: each(0, 56, 84) }
  expect_true_verdict(source, limits, each(0..4))
}

test "a message that's lost early can't send commands to the terminal" with scenarios {
  with_script("2027-01-06 09:00:00 WARN a\x1b[2J\u{9b}\n2027-01-07 09:00:00 INFO b", () => {
    outcome = run_command("script --out out --new-keep-days 0 --protect WARN")
    expect outcome.stdout.contains("WARN  a#033[2J\u{fffd}  (new: line 2, old: never)\n")
  })
}

test "the second example passes with its suggested limits, though an INFO line is lost"
    with scenarios {
  expect_report(
    crash_loop,
    "--old-backups 3 --new-keep-bytes 160 --new-keep-days 3 --protect ERROR",
    says: "  INFO          5         2         1           0",
    whole: saved_report("crash_loop_suggested"),
  )
}

test "the second example fails with a byte less" with scenarios {
  expect_report(
    crash_loop,
    "--old-backups 3 --new-keep-bytes 159 --protect ERROR",
    says: "ERROR disk failed  (new: line 7, old: line 9)",
    whole: saved_report("crash_loop_byte_less"),
    exit_code: 3,
  )
}

test "a loss that comes no sooner than the old logger's passes" with scenarios {
  expect_report(
    night,
    "--old-max-bytes 120 --old-backups 2 --protect WARN",
    says: "Lost early at WARN or above: none",
    whole: saved_report("night_protected"),
  )
}

test "each repeat is lost by itself, and the end is sooner than never" with scenarios {
  source = """
    2027-03-01 10:00:00 ERROR no route
    2027-03-01 10:00:01 ERROR no route
    2027-03-01 10:00:02 ERROR no route
    2027-03-01 10:00:03 INFO route is up
    2027-03-01 10:00:04 WARN slow reply
    2027-03-01 10:00:05 WARN slow reply
    """
  expect_report(
    source,
    "--old-max-bytes 1 --old-backups 2 --new-keep-bytes 0 --protect DEBUG",
    says: "WARN  slow reply  (new: end, old: never)",
    whole: saved_report("repeats_lost_early"),
    exit_code: 3,
  )
}

test "the suggested days allow for a clock that goes backward" with scenarios {
  source = """
    2072-03-01 10:00:00 INFO the clock is wrong and runs far ahead
    2027-03-01 10:00:05 ERROR clock was reset
    2027-03-09 10:00:00 INFO up
    2027-03-02 10:00:00 INFO up again
    """
  expect_report(
    source,
    "--old-backups 2 --protect ERROR",
    says: "--new-keep-bytes 71 --new-keep-days 8",
    whole: saved_report("clock_reset"),
  )
}

test "a script passes if it has messages, but no messages at the protected level" with scenarios {
  expect_in_report(three_lines, "--new-max-bytes 1 --new-keep-bytes 0 --protect WARN", "\nPASS\n")
}

test "--help lists --new-keep-error-days" with scenarios {
  with_script("", () => {
    expect run_command("--help").stdout.contains("--new-keep-error-days N")
  })
}

const incident = """
  2027-03-01 03:15:00 ERROR disk failed
  2027-03-02 09:00:00 INFO all quiet
  2027-03-02 09:00:01 restart
  2027-03-08 09:00:00 INFO still quiet
  """

test "a quiet file isn't pruned before an older one that's kept for its ERROR" with scenarios {
  (days, lost) = each((7, "none\n"), (6, "2 messages\n"))
  expect_in_report(
    incident,
    "--new-keep-days 1 --new-keep-error-days {days}",
    "Lost only by the new policy: {lost}",
  )
}

test "the days for an ERROR change nothing unless there's a shorter limit on days" with scenarios {
  (options, days) = (each("", "--new-keep-days 6", "--new-keep-days 7"), each(0, 6))
  with_script(incident, () => {
    expect run_command("script --out out {options} --new-keep-error-days {days}")
      == run_command("script --out plain {options}")
  })
}

test "the suggested limits go by the days for an ERROR, even if this run has no limit on days"
    with scenarios {
  (days, suggested) = each((7, 0), (6, 7))
  (limits, level) = (GivenLimits { keep_error_days: days }, each("INFO", "ERROR"))
  options = "{limits.options()} --protect {level}"
  expect_in_report(incident, options, "pass: --new-keep-bytes 74 --new-keep-days {suggested}\n")
  expect_smallest_limits(incident, limits, level)
}

const disk_failure = """
  2027-03-01 09:00:00 WARN disk is slow
  2027-03-02 03:15:00 ERROR disk failed
  2027-03-02 04:00:00 INFO disk replaced
  2027-03-08 09:00:00 INFO all quiet
  2027-03-09 09:00:00 INFO still quiet
  """

test "a file with an ERROR is kept on the last of its days" with scenarios {
  expect_report(
    disk_failure,
    "--new-keep-days 1 --new-keep-error-days 7",
    says: "lines 2-3  new/app-000002-2027-03-02.log",
    whole: saved_report("error_on_last_day"),
  )
}

test "a file with an ERROR is pruned a day later" with scenarios {
  expect_report(
    disk_failure,
    "--new-keep-days 1 --new-keep-error-days 6",
    says: "lines 2-3  pruned at script line 5 (day change, too old)",
    whole: saved_report("error_a_day_later"),
  )
}

test "a file with an ERROR is still kept after restarts" with scenarios {
  source = """
    2027-03-02 03:00:00 INFO started
    2027-03-02 03:15:00 ERROR disk failed
    2027-03-02 03:15:01 restart
    2027-03-02 03:15:05 INFO started
    2027-03-06 09:00:00 INFO shutting down
    2027-03-06 09:00:01 restart
    2027-03-07 09:00:00 INFO started
    """
  expect_report(
    source,
    "--new-keep-days 1 --new-keep-error-days 7",
    says: "lines 1-4  new/app-000001-2027-03-02.log",
    whole: saved_report("error_after_restarts"),
  )
}

test "a count of ERRORs keeps a file, and the word in another level's text doesn't" with scenarios {
  source = """
    2027-03-02 02:00:00 INFO 2 more: ERROR pages were sent
    2027-03-02 03:15:00 ERROR disk failed
    2027-03-02 03:15:10 ERROR disk failed
    2027-03-02 03:15:20 ERROR disk failed
    2027-03-02 03:16:00 restart
    2027-03-06 09:00:00 INFO started
    """
  expect_report(
    source,
    "--new-max-bytes 1 --new-keep-days 1 --new-keep-error-days 7",
    says: "lines 3-4  new/app-000003-2027-03-02.log",
    whole: saved_report("error_in_count"),
  )
}

test "a file with an ERROR is pruned for room like any other" with scenarios {
  source = """
    2027-03-01 03:15:00 ERROR disk failed
    2027-03-02 03:15:00 ERROR disk failed again
    2027-03-05 09:00:00 INFO all quiet
    """
  expect_report(
    source,
    "--new-keep-bytes 81 --new-keep-days 1 --new-keep-error-days 30",
    says: "line 1  pruned at script line 3 (day change, no room)",
    whole: saved_report("error_without_room"),
  )
}

test "fewer days for an ERROR don't shorten a file's life" with scenarios {
  source = """
    2027-03-01 03:15:00 ERROR disk failed
    2027-03-04 09:00:00 INFO all quiet
    2027-03-05 09:00:00 INFO still quiet
    """
  expect_report(
    source,
    "--new-keep-days 3 --new-keep-error-days 0",
    says: "line 1  pruned at script line 3 (day change, too old)",
    whole: saved_report("error_with_fewer_days"),
  )
}

test "the suggested days may be 0 if the days for an ERROR are enough" with scenarios {
  source = """
    2027-03-01 09:00:00 INFO started
    2027-03-02 03:15:00 ERROR disk failed
    2027-03-09 09:00:00 INFO all quiet
    """
  expect_report(
    source,
    "--new-keep-days 2 --new-keep-error-days 7 --protect ERROR",
    says: "--new-keep-bytes 38 --new-keep-days 0",
    whole: saved_report("error_days_are_enough"),
  )
}

test "logs that are joined newest first pass, but with a warning at each end of the report"
    with scenarios {
  source = """
    2027-03-06 09:00:00 ERROR failure 6
    2027-03-05 09:00:00 ERROR failure 5
    2027-03-04 09:00:00 ERROR failure 4
    2027-03-03 09:00:00 ERROR failure 3
    2027-03-02 09:00:00 ERROR failure 2
    2027-03-01 09:00:00 ERROR failure 1
    """
  expect_report(
    source,
    "--protect ERROR --new-keep-days 0",
    says: "Warning: the clock goes back 5 times, furthest at script line 2,",
    whole: saved_report("newest_first"),
  )
}

test "one mistyped year gets a warning, even on a restart" with scenarios {
  source = """
    2027-03-01 09:00:00 INFO started
    2027-03-01 09:00:00 WARN disk is slow
    2027-03-03 09:00:00 INFO all quiet
    2072-03-03 09:00:01 restart
    # The clock is put right.
    2027-03-03 09:00:05 INFO started
    """
  expect_report(
    source,
    "--new-keep-days 1 --new-keep-bytes 0",
    says: "Warning: the clock goes back 1 time, furthest at script line 6,",
    whole: saved_report("mistyped_year"),
  )
}

test "the report says that an ERROR went for room, and the quiet files behind it for their age"
    with scenarios {
  source = """
    2027-03-01 03:00:00 ERROR disk failed
    2027-03-02 09:00:00 INFO all quiet
    2027-03-03 09:00:00 INFO all quiet
    2027-03-04 09:00:00 INFO all quiet
    2027-03-05 09:00:00 INFO all quiet
    2027-03-06 09:00:00 INFO all quiet
    2027-03-07 09:00:00 INFO all quiet
    """
  expect_report(
    source,
    "--new-keep-days 1 --new-keep-error-days 30 --new-keep-bytes 150",
    says: "line 1  pruned at script line 6 (day change, no room)",
    whole: saved_report("error_pushed_out"),
  )
}

test "a file that yesterday's count pushes out is aged by the count's day" with scenarios {
  source = """
    2027-03-01 09:00:00 INFO a
    2027-03-01 09:00:01 INFO a
    2027-03-02 09:00:00 INFO b
    """
  expect_in_report(
    source,
    "--new-max-bytes 1 --new-keep-bytes 0 --new-keep-days 0",
    each(
      "line 1  pruned at script line 3 (size limit, no room)\n",
      "line 2  pruned at script line 3 (day change, too old)\n",
    ),
  )
}
