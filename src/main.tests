// These tests run the real main on a simulated machine, with the real C code.
import server/scenarios { CommandResult, main_host, read_file, run_command, start_command }
import ./old_logger { OldLogger }
import ./samples

const night: [u8] = embed "../examples/night.txt"
const night_report: [u8] = embed "../examples/night.report"

const three_lines = """
  2027-01-06 09:00:00 INFO a
  2027-01-06 09:00:01 INFO b
  2027-01-06 09:00:02 INFO c
  """

fn with_script(source: Str, scene: fn()) {
  scenarios.run(main, autostart: false, files: [("script", source)], scene)
}

fn refusal(message: Str) -> CommandResult {
  CommandResult { exit_code: 2, stderr: "rehearse: {message}\n" }
}

fn expect_in_report(source: Str, options: Str, expected: Str) {
  with_script(source, () => {
    outcome = run_command("script --out out {options}")
    expect outcome.exit_code == 0 and outcome.stderr == ""
    expect outcome.stdout.contains(expected)
  })
}

test "the example in README.md" with scenarios {
  with_script(night.utf8_lossy(), () => {
    expect run_command("script --out out --old-max-bytes 120 --old-backups 2")
      == CommandResult { stdout: night_report.utf8_lossy() }
  })
}

test "a count that's written as the script ends can push a file out" with scenarios {
  source = "2027-01-06 09:00:00 INFO a\n2027-01-06 09:00:01 INFO a"
  expect_in_report(
    source,
    "--old-max-bytes 1 --old-backups 0",
    "pruned at the script's end (size limit)\n",
  )
}

test "folders with the same lines don't differ" with scenarios {
  expect_in_report(each("", three_lines), "", "\nThe files don't differ, apart from their names.\n")
}

test "the new policy rotates before the limit, and the old logger after it" with scenarios {
  expect_in_report(
    three_lines,
    "--old-max-bytes 60",
    """
      The files first differ in file 1, at line 3.
        old/app.log has this, from script line 3:
          2027-01-06 09:00:02 INFO  c
        new/app-000001-2027-01-06.log ends before that line.
      """,
  )
}

test "a difference is shown even if its file was pruned" with scenarios {
  expect_in_report(
    three_lines,
    "--new-max-bytes 1 --new-keep-bytes 0",
    """
      The files first differ in file 1, at line 2.
        old/app.log has this, from script line 2:
          2027-01-06 09:00:01 INFO  b
        new (since pruned) ends before that line.
      """,
  )
}

test "folders may differ only in what was pruned" with scenarios {
  source = "2027-01-06 09:00:00 INFO a\n2027-01-08 09:00:00 INFO b"
  (options, path) = each(
    ("--new-keep-days 1", "old/app.log.1"),
    ("--old-backups 0 --new-keep-bytes 28", "new/app-000001-2027-01-06.log"),
  )
  expect_in_report(source, options, "first differ in file 1, which survives only as {path}.\n")
}

test "a message can't send commands to the terminal" with scenarios {
  source = "{three_lines}\x1b[2J\u{9b}"
  expect_in_report(source, "--old-max-bytes 60", "INFO  c#033[2J\u{fffd}\n")
}

test "a script that's missing or has a mistake is refused" with scenarios {
  with_script("2027-01-06 09:00:00 INFO a\nhello\n", () => {
    expect run_command("other --out out") == refusal("\"other\": no such file or folder")
    expect run_command("script --out out")
      == refusal("script line 2: expected a date such as 2027-01-06")
    expect read_file("out/new/app-000001-2027-01-06.log") is none
  })
}

test "limits that make no sense are refused" with scenarios {
  with_script(three_lines, () => {
    for options in [
      "--old-max-bytes 0", "--new-max-bytes 0", "--old-backups -1", "--new-keep-days -1",
    ] {
      expect run_command("script --out out {options}").exit_code == 2
    }

    expect run_command("script --out out --old-backups 1000000000000000")
      == refusal("the old limits are too large to be a default, so give --new-keep-bytes")
  })
}

test "an earlier rehearsal is left alone" with scenarios {
  folder = each("out/old", "out/new")
  scenarios.run(
    main,
    autostart: false,
    files: [("script", three_lines), ("{folder}/app.log", "mine")],
    () => {
      expect run_command("script --out out") == refusal("\"{folder}\": it already exists")
      expect read_file("{folder}/app.log") == "mine"
    },
  )
}

test "of several runs at the same time, just one gets the folders" with scenarios {
  with_script(three_lines, () => simulate(only: [], () => {
    runs = List.filled_by(3, _ => start_command("script --out out"))
    expect runs.map(run => run.wait_for_exit(1m) else 255).sorted() == [0, 2, 2]
    expect read_file("out/new/app-000001-2027-01-06.log")
      == "{three_lines.replace("INFO", "INFO ")}\n"
  }))
}

fn failure(message: Str) -> CommandResult {
  CommandResult { exit_code: 1, stderr: "rehearse: {message}\n" }
}

test "there's no report if the disk fills up" with scenarios {
  with_script(three_lines, () => {
    main_host().edit_disk(disk => disk.free_bytes = 30)
    expect run_command("script --out out")
      == failure("the new logger failed: \"out/new/app-000001-2027-01-06.log\": the disk is full")
  })
}

test "there's no report if the old logger meets an I/O error" with scenarios {
  with_script(three_lines, () => {
    // Opening a logger makes its folder. So app.log is a folder here, and can't be pruned.
    settings = Settings { max_bytes: 1, backups: 0 }
    for folder in ["old", "old/app.log"] {
      _ = old_logger.Logger.open(grants.writable("out"), folder, settings)
    }

    expect run_command("script --out out --old-backups 0")
      == failure("the old logger failed: Is a directory")
  })
}

test "there's no report if the old logger fails its audit" with scenarios {
  with_script(three_lines, () => {
    OldLogger.read_folder.answer_next([])
    expect run_command("script --out out")
      == failure("the old logger left files that aren't the newest ones it wrote")
  })
}

// Counts the messages that a reader could recover from these lines, given nothing else.
fn readable_count(log: Str) -> Int {
  var count = 0
  for line in log.lines() {
    words = line.words().list()
    count += match words[2..] {
      ["REPEAT", repeats, ..] => repeats.to_int() else panic("a summary has a count")
      [_, "last", "message", "repeated", repeats, _] => {
        if count == 0 { 0 } else { repeats.to_int() else panic("a summary has a count") }
      }
      else => 1
    }
  }

  count
}

// The script lines that the report lists under this heading.
fn listed_under(heading: Str, report_text: Str) -> List<Int> {
  (_, some(section)) = report_text.cut_text(heading) else panic("every report has both headings")
  var numbers = List<Int>()
  for line in section.lines()[1..] {
    rest = line.strip_prefix("  line ") else break
    numbers.push(rest.cut(':').0.to_int() else panic("a lost line has its number"))
  }

  numbers
}

type Backups = Int where 0 <= it <= 3

test "the report lists just the messages that can be read in one folder and not the other" (
  moves: List<samples.Move>,
  max_bytes: samples.FileLimit,
  backups: Backups,
) with scenarios {
  with_script(samples.source(moves), () => {
    outcome = run_command("script --out out --old-max-bytes {max_bytes} --old-backups {backups}")
    expect outcome.exit_code == 0

    old_files = old_logger.stored_files(grants.writable("out"))
    old_log = old_files.map(file => file.contents.utf8_lossy()).join("")
    new_names = outcome.stdout.words().filter(word => word.starts_with("new/")).sorted()
    new_log = Set.of(new_names)
      .keys()
      .map(name => read_file("out/{name}") else panic("the report names real files"))
      .join("")

    var numbers = List<Int>()
    for index, move in moves {
      if move.happening != :restart { numbers.push(index + 1) }
    }

    old_kept = numbers.last_items(readable_count(old_log))
    new_kept = numbers.last_items(readable_count(new_log))
    expect listed_under("Lost only by the old", outcome.stdout)
      == new_kept.filter(number => not old_kept.has(number))
    expect listed_under("Lost only by the new", outcome.stdout)
      == old_kept.filter(number => not new_kept.has(number))
  })
}
