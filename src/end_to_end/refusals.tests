// What the command refuses, with exit code 2: options, then scripts, and then folders.
import server/scenarios { CommandResult, read_file, run_command, start_command, write_file }
import ../main {
  crash_loop, expect_refused, expect_report, new_folder, no_messages, refusal, saved_report,
  three_lines, with_script,
}

test "limits that make no sense are refused" with scenarios {
  with_script(three_lines, () => {
    for options in [
      "--old-max-bytes 0", "--new-max-bytes 0", "--old-backups -1", "--new-keep-days -1",
    ] {
      expect run_command("script --out out {options}").exit_code == 2
    }

    expect run_command("script --out out --old-backups 1000000000000000")
      == refusal("the old limits are too large to be a default, so give --new-keep-bytes")
  })
}

test "--new-keep-error-days refuses what --new-keep-days does, before any log is written"
    with scenarios {
  value = each("-1", "", "7d", "1.5", "72057594037927937", "99999999999999999999")
  with_script(three_lines, () => {
    for_days = run_command("script --out out --new-keep-days={value}").stderr
    expect for_days.contains("--new-keep-days")
    expect run_command("script --out out --new-keep-error-days={value}")
      == CommandResult { exit_code: 2, stderr: for_days.replace("keep-days", "keep-error-days") }
    expect new_folder().is_empty()
  })
}

test "--protect takes only the four levels, as a script spells them" with scenarios {
  with_script(three_lines, () => {
    expect run_command("script --out out --protect={each("FATAL", "warn", "REPEAT", "2", "")}")
      == refusal("--protect has to be DEBUG, INFO, WARN or ERROR (see --help)")
    expect new_folder().is_empty()
  })
}

test "--protect can't be given twice, to cancel a stricter level" with scenarios {
  expect_refused(
    "2027-03-01 09:00:00 WARN disk is slow\n2027-03-02 09:00:00 INFO all quiet\n",
    "--new-keep-days 0 --protect WARN --protect ERROR",
    "--protect was given twice (see --help)",
  )
}

test "no option can be given twice, even with the same value" with scenarios {
  options = "--old-max-bytes 9 --old-backups 5 --new-max-bytes 9 --new-keep-bytes 9"
    + " --new-keep-days 9 --new-keep-error-days 0 --protect WARN"
  all = "--out out {options}"
  words = all.words().list()
  at = 2 * each(0..words.size / 2)
  expect_refused(
    three_lines,
    "{options} {words[at]}{each(" ", "=")}{words[at + 1]}",
    "{words[at]} was given twice (see --help)",
  )
}

test "a script that's missing or has a mistake is refused" with scenarios {
  with_script("2027-01-06 09:00:00 INFO a\nhello\n", () => {
    expect run_command("other --out out") == refusal("\"other\": no such file or folder")
    expect run_command("script --out out")
      == refusal("script line 2: expected a date such as 2027-01-06")
    expect read_file("out/new/app-000001-2027-01-06.log") is none
  })
}

test "a refusal's line number counts comments and blank lines" with scenarios {
  source = """
    # A leap day in the wrong year.
    2027-02-28 09:00:00 INFO started

    2027-02-29 09:00:00 INFO all quiet
    """
  expect_refused(source, "", "script line 4: expected a date such as 2027-01-06")
}

test "a tab in place of a space between fields is refused" with scenarios {
  expect_refused(
    "2027-03-01 09:00:00 INFO started\n2027-03-01 09:00:01 WARN\tdisk is slow\n",
    "",
    "script line 2: expected DEBUG, INFO, WARN, ERROR or restart after the time",
  )
}

const failed_export = "# The export failed.\n2027-03-01 09:00:00 restart\n"

test "--protect refuses a script with no messages" with scenarios {
  source = each("", " \r\n", "# nothing yet\n", failed_export)
  expect_refused(source, "--protect {each("INFO", "WARN")}", no_messages)
}

test "without --protect, a script with no messages gets its report" with scenarios {
  expect_report(
    failed_export,
    "",
    says: "Rehearsed 0 messages and 1 restart.",
    whole: saved_report("no_messages"),
  )
}

fn carriage_returns_in(line_number: Int) -> Text {
  "script line {line_number}: lines have to end in a line feed, and not just a carriage return"
}

test "the crash loop is refused if its lines end in only a carriage return" with scenarios {
  // It would be read as one comment, or without its first line as one message.
  source = crash_loop.lines()[each(0, 1)..].join("\r") + "\r"
  options = "--old-backups 3 --new-keep-days 2 {each("--protect WARN", "")}"
  expect_refused(source, options, carriage_returns_in(1))
}

test "a carriage return is part of its message if the script has other lines" with scenarios {
  source =
    "2027-03-01 09:00:00 INFO copied 50%\rcopied 100%\r\n2027-03-01 09:00:01 WARN disk is slow\r\n"
  expect_report(
    source,
    "--protect ERROR",
    says: "Rehearsed 2 messages and 0 restarts.",
    whole: saved_report("carriage_return_in_text"),
  )
}

test "an earlier rehearsal is left alone" with scenarios {
  folder = each("out/old", "out/new")
  with_script(three_lines, () => {
    write_file("{folder}/app.log", "mine")
    expect run_command("script --out out") == refusal("\"{folder}\": it already exists")
    expect read_file("{folder}/app.log") == "mine"
  })
}

test "a second rehearsal in the same folder is refused" with scenarios {
  with_script(three_lines, () => {
    expect run_command("script --out out --old-backups 0 --new-keep-bytes 1000").exit_code == 0
    expect run_command("script --out out") == refusal("\"out/old\": it already exists")
  })
}

test "of several runs at the same time, just one gets the folders" with scenarios {
  with_script(three_lines, () => simulate(only: [], () => {
    runs = List.filled_by(3, _ => start_command("script --out out"))
    expect runs.map(run => run.wait_for_exit(1m) else 255).sorted() == [0, 2, 2]
    expect read_file("out/new/app-000001-2027-01-06.log")
      == "{three_lines.replace("INFO", "INFO ")}\n"
  }))
}
