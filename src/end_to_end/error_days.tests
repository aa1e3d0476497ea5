// Keeping files with an ERROR for longer, by --new-keep-error-days.
import server/scenarios { run_command }
import ../main { expect_in_report, expect_report, saved_report, with_script }
import ./given_limits { GivenLimits }
import ./report_model { expect_smallest_limits }

test "--help lists --new-keep-error-days" with scenarios {
  with_script("", () => {
    expect run_command("--help").stdout.contains("--new-keep-error-days N")
  })
}

const disk_failure = """
  2027-03-01 09:00:00 WARN disk is slow
  2027-03-02 03:15:00 ERROR disk failed
  2027-03-02 04:00:00 INFO disk replaced
  2027-03-08 09:00:00 INFO all quiet
  2027-03-09 09:00:00 INFO still quiet
  """

test "a file with an ERROR is kept on the last of its days" with scenarios {
  expect_report(
    disk_failure,
    "--new-keep-days 1 --new-keep-error-days 7",
    says: "lines 2-3  new/app-000002-2027-03-02.log",
    whole: saved_report("error_on_last_day"),
  )
}

test "a file with an ERROR is pruned a day later" with scenarios {
  expect_report(
    disk_failure,
    "--new-keep-days 1 --new-keep-error-days 6",
    says: "lines 2-3  pruned at script line 5 (day change, too old)",
    whole: saved_report("error_a_day_later"),
  )
}

test "a file with an ERROR is still kept after restarts" with scenarios {
  source = """
    2027-03-02 03:00:00 INFO started
    2027-03-02 03:15:00 ERROR disk failed
    2027-03-02 03:15:01 restart
    2027-03-02 03:15:05 INFO started
    2027-03-06 09:00:00 INFO shutting down
    2027-03-06 09:00:01 restart
    2027-03-07 09:00:00 INFO started
    """
  expect_report(
    source,
    "--new-keep-days 1 --new-keep-error-days 7",
    says: "lines 1-4  new/app-000001-2027-03-02.log",
    whole: saved_report("error_after_restarts"),
  )
}

test "a count of ERRORs keeps a file, and the word in another level's text doesn't" with scenarios {
  source = """
    2027-03-02 02:00:00 INFO 2 more: ERROR pages were sent
    2027-03-02 03:15:00 ERROR disk failed
    2027-03-02 03:15:10 ERROR disk failed
    2027-03-02 03:15:20 ERROR disk failed
    2027-03-02 03:16:00 restart
    2027-03-06 09:00:00 INFO started
    """
  expect_report(
    source,
    "--new-max-bytes 1 --new-keep-days 1 --new-keep-error-days 7",
    says: "lines 3-4  new/app-000003-2027-03-02.log",
    whole: saved_report("error_in_count"),
  )
}

test "a file with an ERROR is pruned for room like any other" with scenarios {
  source = """
    2027-03-01 03:15:00 ERROR disk failed
    2027-03-02 03:15:00 ERROR disk failed again
    2027-03-05 09:00:00 INFO all quiet
    """
  expect_report(
    source,
    "--new-keep-bytes 81 --new-keep-days 1 --new-keep-error-days 30",
    says: "line 1  pruned at script line 3 (day change, no room)",
    whole: saved_report("error_without_room"),
  )
}

test "fewer days for an ERROR don't shorten a file's life" with scenarios {
  source = """
    2027-03-01 03:15:00 ERROR disk failed
    2027-03-04 09:00:00 INFO all quiet
    2027-03-05 09:00:00 INFO still quiet
    """
  expect_report(
    source,
    "--new-keep-days 3 --new-keep-error-days 0",
    says: "line 1  pruned at script line 3 (day change, too old)",
    whole: saved_report("error_with_fewer_days"),
  )
}

test "the report says that an ERROR went for room, and the quiet files behind it for their age"
    with scenarios {
  source = """
    2027-03-01 03:00:00 ERROR disk failed
    2027-03-02 09:00:00 INFO all quiet
    2027-03-03 09:00:00 INFO all quiet
    2027-03-04 09:00:00 INFO all quiet
    2027-03-05 09:00:00 INFO all quiet
    2027-03-06 09:00:00 INFO all quiet
    2027-03-07 09:00:00 INFO all quiet
    """
  expect_report(
    source,
    "--new-keep-days 1 --new-keep-error-days 30 --new-keep-bytes 150",
    says: "line 1  pruned at script line 6 (day change, no room)",
    whole: saved_report("error_pushed_out"),
  )
}

const incident = """
  2027-03-01 03:15:00 ERROR disk failed
  2027-03-02 09:00:00 INFO all quiet
  2027-03-02 09:00:01 restart
  2027-03-08 09:00:00 INFO still quiet
  """

test "a quiet file isn't pruned before an older one that's kept for its ERROR" with scenarios {
  (days, lost) = each((7, "none\n"), (6, "2 messages\n"))
  expect_in_report(
    incident,
    "--new-keep-days 1 --new-keep-error-days {days}",
    "Lost only by the new policy: {lost}",
  )
}

test "the days for an ERROR change nothing unless there's a shorter limit on days" with scenarios {
  (options, days) = (each("", "--new-keep-days 6", "--new-keep-days 7"), each(0, 6))
  with_script(incident, () => {
    expect run_command("script --out out {options} --new-keep-error-days {days}")
      == run_command("script --out plain {options}")
  })
}

test "the suggested limits go by the days for an ERROR, even if this run has no limit on days"
    with scenarios {
  (days, suggested) = each((7, 0), (6, 7))
  (limits, level) = (GivenLimits { keep_error_days: days }, each("INFO", "ERROR"))
  options = "{limits.options()} --protect {level}"
  expect_in_report(incident, options, "pass: --new-keep-bytes 74 --new-keep-days {suggested}\n")
  expect_smallest_limits(incident, limits, level)
}

test "the suggested days may be 0 if the days for an ERROR are enough" with scenarios {
  source = """
    2027-03-01 09:00:00 INFO started
    2027-03-02 03:15:00 ERROR disk failed
    2027-03-09 09:00:00 INFO all quiet
    """
  expect_report(
    source,
    "--new-keep-days 2 --new-keep-error-days 7 --protect ERROR",
    says: "--new-keep-bytes 38 --new-keep-days 0",
    whole: saved_report("error_days_are_enough"),
  )
}
