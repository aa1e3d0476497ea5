// These tests run the real main on a simulated machine, with the real C code.
import server/scenarios { CommandResult, read_file, run_command, start_command, write_file }

const three_lines = """
  2027-01-06 09:00:00 INFO a
  2027-01-06 09:00:01 INFO b
  2027-01-06 09:00:02 INFO c
  """

fn with_script(source: Str, scene: fn()) {
  scenarios.run(main, autostart: false, files: [("script", source)], scene)
}

fn refusal(message: Str) -> CommandResult {
  CommandResult { exit_code: 2, stderr: "rehearse: {message}\n" }
}

fn expect_in_report(source: Str, options: Str, expected: Str) {
  with_script(source, () => {
    outcome = run_command("script --out out {options}")
    expect outcome.exit_code == 0 and outcome.stderr == ""
    expect outcome.stdout.contains(expected)
  })
}

test "folders with the same lines don't differ" with scenarios {
  expect_in_report(each("", three_lines), "", "\nThe files don't differ, apart from their names.\n")
}

test "the new policy rotates before the limit, and the old logger after it" with scenarios {
  expect_in_report(
    three_lines,
    "--old-max-bytes 60",
    """
      The files first differ in file 1, at line 3.
        old/app.log has this, from script line 3:
          2027-01-06 09:00:02 INFO  c
        new/app-000001-2027-01-06.log ends before that line.
      """,
  )
}

test "a difference is shown even if its file was pruned" with scenarios {
  expect_in_report(
    three_lines,
    "--new-max-bytes 1 --new-keep-bytes 0",
    """
      The files first differ in file 1, at line 2.
        old/app.log has this, from script line 2:
          2027-01-06 09:00:01 INFO  b
        new (since pruned) ends before that line.
      """,
  )
}

test "folders may differ only in what was pruned" with scenarios {
  source = "2027-01-06 09:00:00 INFO a\n2027-01-08 09:00:00 INFO b"
  (options, path) = each(
    ("--new-keep-days 1", "old/app.log.1"),
    ("--old-backups 0 --new-keep-bytes 28", "new/app-000001-2027-01-06.log"),
  )
  expect_in_report(source, options, "first differ in file 1, which survives only as {path}.\n")
}

test "a message can't send commands to the terminal" with scenarios {
  source = "{three_lines}\x1b[2J\u{9b}"
  expect_in_report(source, "--old-max-bytes 60", "INFO  c#033[2J\u{fffd}\n")
}

test "a script that's missing or has a mistake is refused" with scenarios {
  with_script("2027-01-06 09:00:00 INFO a\nhello\n", () => {
    expect run_command("other --out out") == refusal("\"other\": no such file or folder")
    expect run_command("script --out out")
      == refusal("script line 2: expected a date such as 2027-01-06")
    expect read_file("out/new/app-000001-2027-01-06.log") is none
  })
}

test "limits that make no sense are refused" with scenarios {
  with_script(three_lines, () => {
    for options in [
      "--old-max-bytes 0", "--new-max-bytes 0", "--old-backups -1", "--new-keep-days -1",
    ] {
      expect run_command("script --out out {options}").exit_code == 2
    }

    expect run_command("script --out out --old-backups 1000000000000000")
      == refusal("the old limits are too large to be a default, so give --new-keep-bytes")
  })
}

test "an earlier rehearsal is left alone" with scenarios {
  folder = each("out/old", "out/new")
  scenarios.run(
    main,
    autostart: false,
    files: [("script", three_lines), ("{folder}/app.log", "mine")],
    () => {
      expect run_command("script --out out") == refusal("\"{folder}\": it already exists")
      expect read_file("{folder}/app.log") == "mine"
    },
  )
}

test "of several runs at the same time, just one gets the folders" with scenarios {
  with_script(three_lines, () => simulate(only: [], () => {
    runs = List.filled_by(3, _ => start_command("script --out out"))
    expect runs.map(run => run.wait_for_exit(1m) else 255).sorted() == [0, 2, 2]
    expect read_file("out/new/app-000001-2027-01-06.log")
      == "{three_lines.replace("INFO", "INFO ")}\n"
  }))
}
