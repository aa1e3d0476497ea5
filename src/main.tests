// These helpers run the real main on a simulated machine, with the real C code. README.md's
// examples are tested here, and all else that the command does is in end_to_end/, by subject.
import server/scenarios { CommandResult, main_host, read_file, run_command }
import ./samples { Folder }

pub const night: Str = embed "../examples/night.txt"
pub const night_report: Str = embed "../examples/night.report"
pub const crash_loop: Str = embed "../examples/crash_loop.txt"
const crash_loop_report: Str = embed "../examples/crash_loop.report"
const saved_reports = embed "end_to_end/reports/"

pub const three_lines = """
  2027-01-06 09:00:00 INFO a
  2027-01-06 09:00:01 INFO b
  2027-01-06 09:00:02 INFO c
  """

pub const no_messages = "the script has no messages, so --protect has nothing to judge"

pub fn with_script(source: Str, scene: fn()) {
  scenarios.run(main, autostart: false, files: [("script", source)], scene)
}

pub fn old_folder() -> Folder {
  samples.folder_of(old_logger.stored_files(grants.writable("out")))
}

pub fn new_folder() -> Folder {
  paths = main_host().edit_disk(disk => disk.files.keys()).sorted()
  paths.filter_map(path => {
    name: Text = try path.strip_prefix("out/new/")
    (name, read_file(path) else panic("it was listed"))
  })
}

pub fn refusal(message: Str) -> CommandResult {
  CommandResult { exit_code: 2, stderr: "rehearse: {message}\n" }
}

pub fn expect_refused(source: Str, options: Str, message: Str) {
  with_script(source, () => {
    expect run_command("script --out out {options}") == refusal(message)
    expect not main_host().edit_disk(disk => disk.is_folder("out/old") or disk.is_folder("out/new"))
  })
}

pub fn expect_in_report(source: Str, options: Str, expected: Str) {
  with_script(source, () => {
    outcome = run_command("script --out out {options}")
    expect outcome.exit_code == 0 and outcome.stderr == ""
    expect outcome.stdout.contains(expected)
  })
}

// Compares the whole report. `says` is the part of it that the test is about.
pub fn expect_report(source: Str, options: Str, says: Str, whole: Str, exit_code: Int = 0) {
  with_script(source, () => {
    outcome = run_command("script --out out {options}")
    expect outcome == CommandResult { exit_code, stdout: whole }
    expect outcome.stdout.contains(says)
  })
}

// Returns the text of end_to_end/reports/NAME.report.
pub fn saved_report(name: Str) -> Text {
  (_, contents) = saved_reports.first_where(file => file.0 == "{name}.report")
    else panic("the test names a saved report")
  contents.utf8_lossy()
}

test "the night in README.md" with scenarios {
  expect_report(
    night,
    "--old-max-bytes 120 --old-backups 2",
    says: "Lost only by the old logger: 3 messages",
    whole: night_report,
  )
}

test "the crash loop in README.md" with scenarios {
  expect_report(
    crash_loop,
    "--old-backups 3 --new-keep-days 2 --protect WARN",
    says: "Lost early at WARN or above: 2 messages",
    whole: crash_loop_report,
    exit_code: 3,
  )
}
