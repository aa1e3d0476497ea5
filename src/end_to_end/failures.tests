// Rehearsals that meet an I/O error or fail their audit.
import grants
import server/scenarios { CommandResult, main_host, run_command }
import ../line_format { LineFormat }
import ../main { new_folder, night, night_report, three_lines, with_script }
import ../models
import ../old_logger { OldLogger, Settings }
import ../rotation { Policy }
import ../script

fn failure(message: Str) -> CommandResult {
  CommandResult { exit_code: 1, stderr: "rehearse: {message}\n" }
}

test "there's no report if the disk fills up" with scenarios {
  with_script(three_lines, () => {
    main_host().edit_disk(disk => disk.free_bytes = 30)
    expect run_command("script --out out")
      == failure("the new logger failed: \"out/new/app-000001-2027-01-06.log\": the disk is full")
  })
}

test "there's no report if the old logger meets an I/O error" with scenarios {
  with_script(three_lines, () => {
    // Opening a logger makes its folder. So app.log is a folder here, and can't be pruned.
    settings = Settings { max_bytes: 1, backups: 0 }
    for folder in ["old", "old/app.log"] {
      _ = old_logger.Logger.open(grants.writable("out"), folder, settings)
    }

    expect run_command("script --out out --old-backups 0")
      == failure("the old logger failed: Is a directory")
  })
}

test "there's no report if the old logger fails its audit" with scenarios {
  with_script(three_lines, () => {
    OldLogger.read_folder.answer_next([])
    expect run_command("script --out out")
      == failure("the old logger left files that aren't the newest ones it wrote")
  })
}

test "there's no report if the new logger fails its audit" with scenarios {
  with_script("2027-01-06 09:00:00 INFO a", () => {
    // The line is formatted once for the audit, and then by the new logger.
    LineFormat.format.answer_next("2027-01-06 09:00:00 INFO  a\n")
    LineFormat.format.answer_next("2027-01-06 09:00:00 INFO  b\n")
    expect run_command("script --out out")
      == failure("the new logger wrote a line that isn't its message")
  })
}

test "whichever read or write fails, the command says so or gives a true report" with scenarios {
  with_script(night, () => {
    outcome = simulate(
      only: [:error],
      () => run_command("script --out out --old-max-bytes 120 --old-backups 2"),
    )
    if outcome.exit_code == 0 {
      expect outcome == CommandResult { stdout: night_report }
      policy = Policy { max_bytes: 120, keep_bytes: 240, keep_days: none }
      expect new_folder() == models.new_folder(policy, script.parse(night))
    } else if outcome.stderr.starts_with("rehearse: the report is incomplete: ") {
      expect outcome.exit_code == 1 and night_report.starts_with(outcome.stdout)
    } else {
      expect outcome.stdout == "" and outcome.stderr.starts_with("rehearse: ")
      expect outcome.exit_code
        == if outcome.stderr.starts_with("rehearse: the new logger failed: ") { 1 } else { 2 }
    }
  })
}
