// These tests run the real main on a simulated machine, with the real C code.
import server/scenarios { CommandResult, main_host, read_file, run_command, start_command }
import ./changes { Cause }
import ./end_to_end/given_limits { GivenLimits }
import ./line_format { LineFormat }
import ./models
import ./old_logger { OldLogger }
import ./samples { Folder }

const night: Str = embed "../examples/night.txt"
const night_report: Str = embed "../examples/night.report"
const crash_loop: Str = embed "../examples/crash_loop.txt"
const crash_loop_report: Str = embed "../examples/crash_loop.report"
const saved_reports = embed "end_to_end/reports/"

const three_lines = """
  2027-01-06 09:00:00 INFO a
  2027-01-06 09:00:01 INFO b
  2027-01-06 09:00:02 INFO c
  """

const no_messages = "the script has no messages, so --protect has nothing to judge"

fn with_script(source: Str, scene: fn()) {
  scenarios.run(main, autostart: false, files: [("script", source)], scene)
}

fn refusal(message: Str) -> CommandResult {
  CommandResult { exit_code: 2, stderr: "rehearse: {message}\n" }
}

fn failure(message: Str) -> CommandResult {
  CommandResult { exit_code: 1, stderr: "rehearse: {message}\n" }
}

fn expect_refused(source: Str, options: Str, message: Str) {
  with_script(source, () => {
    expect run_command("script --out out {options}") == refusal(message)
    expect not main_host().edit_disk(disk => disk.is_folder("out/old") or disk.is_folder("out/new"))
  })
}

fn expect_in_report(source: Str, options: Str, expected: Str) {
  with_script(source, () => {
    outcome = run_command("script --out out {options}")
    expect outcome.exit_code == 0 and outcome.stderr == ""
    expect outcome.stdout.contains(expected)
  })
}

// Compares the whole report. `says` is the part of it that the test is about.
fn expect_report(source: Str, options: Str, says: Str, whole: Str, exit_code: Int = 0) {
  with_script(source, () => {
    outcome = run_command("script --out out {options}")
    expect outcome == CommandResult { exit_code, stdout: whole }
    expect outcome.stdout.contains(says)
  })
}

// Returns the text of end_to_end/reports/NAME.report.
fn saved_report(name: Str) -> Text {
  (_, contents) = saved_reports.first_where(file => file.0 == "{name}.report")
    else panic("the test names a saved report")
  contents.utf8_lossy()
}

test "the example in README.md" with scenarios {
  expect_report(
    night,
    "--old-max-bytes 120 --old-backups 2",
    says: "Lost only by the old logger: 3 messages",
    whole: night_report,
  )
}

test "the second example in README.md" with scenarios {
  expect_report(
    crash_loop,
    "--old-backups 3 --new-keep-days 2 --protect WARN",
    says: "Lost early at WARN or above: 2 messages",
    whole: crash_loop_report,
    exit_code: 3,
  )
}

test "a count that's written as the script ends can push a file out" with scenarios {
  source = "2027-01-06 09:00:00 INFO a\n2027-01-06 09:00:01 INFO a"
  expect_in_report(
    source,
    "--old-max-bytes 1 --old-backups 0",
    "pruned at the script's end (size limit)\n",
  )
}

test "folders with the same lines don't differ" with scenarios {
  expect_in_report(each("", three_lines), "", "\nThe files don't differ, apart from their names.\n")
}

test "the new policy rotates before the limit, and the old logger after it" with scenarios {
  expect_in_report(
    three_lines,
    "--old-max-bytes 60",
    """
      The files first differ in file 1, at line 3.
        old/app.log has this, from script line 3:
          2027-01-06 09:00:02 INFO  c
        new/app-000001-2027-01-06.log ends before that line.
      """,
  )
}

test "a difference is shown even if its file was pruned" with scenarios {
  expect_in_report(
    three_lines,
    "--new-max-bytes 1 --new-keep-bytes 0",
    """
      The files first differ in file 1, at line 2.
        old/app.log has this, from script line 2:
          2027-01-06 09:00:01 INFO  b
        new (since pruned) ends before that line.
      """,
  )
}

test "folders may differ only in what was pruned" with scenarios {
  source = "2027-01-06 09:00:00 INFO a\n2027-01-08 09:00:00 INFO b"
  (options, path) = each(
    ("--new-keep-days 1", "old/app.log.1"),
    ("--old-backups 0 --new-keep-bytes 28", "new/app-000001-2027-01-06.log"),
  )
  expect_in_report(source, options, "first differ in file 1, which survives only as {path}.\n")
}

test "a file that only one logger kept comes before a later file whose lines differ"
    with scenarios {
  source = """
    2027-01-06 09:00:00 INFO a
    2027-01-07 09:00:00 INFO b
    2027-01-08 09:00:00 INFO c
    2027-01-08 09:00:01 INFO c
    """
  expect_in_report(
    source,
    "--old-backups 1",
    """
      The files first differ in file 1, which survives only as new/app-000001-2027-01-06.log.
      Their lines first differ in file 3, at line 2.
        old/app.log has this, from script line 4:
      """,
  )
}

test "a message that reads like a count is one message, so one logger may run out of files"
    with scenarios {
  source = """
    2027-01-06 09:00:00 INFO last message repeated 2 times
    2027-01-07 09:00:00 INFO last message repeated 2 times
    2027-01-07 09:00:00 INFO last message repeated 2 times
    """
  expect_in_report(
    source,
    "--old-max-bytes 1",
    each(
      "first differ in file 3, at line 1.\n  old has no such file.\n",
      "old: 1 written in full + 2 counted as repeats = 3 messages; 3 kept, 0 lost\n",
    ),
  )
}

test "a message can't send commands to the terminal" with scenarios {
  source = "{three_lines}\x1b[2J\u{9b}"
  expect_in_report(source, "--old-max-bytes 60", "INFO  c#033[2J\u{fffd}\n")
}

test "a script that's missing or has a mistake is refused" with scenarios {
  with_script("2027-01-06 09:00:00 INFO a\nhello\n", () => {
    expect run_command("other --out out") == refusal("\"other\": no such file or folder")
    expect run_command("script --out out")
      == refusal("script line 2: expected a date such as 2027-01-06")
    expect read_file("out/new/app-000001-2027-01-06.log") is none
  })
}

test "limits that make no sense are refused" with scenarios {
  with_script(three_lines, () => {
    for options in [
      "--old-max-bytes 0", "--new-max-bytes 0", "--old-backups -1", "--new-keep-days -1",
    ] {
      expect run_command("script --out out {options}").exit_code == 2
    }

    expect run_command("script --out out --old-backups 1000000000000000")
      == refusal("the old limits are too large to be a default, so give --new-keep-bytes")
  })
}

test "an earlier rehearsal is left alone" with scenarios {
  folder = each("out/old", "out/new")
  scenarios.run(
    main,
    autostart: false,
    files: [("script", three_lines), ("{folder}/app.log", "mine")],
    () => {
      expect run_command("script --out out") == refusal("\"{folder}\": it already exists")
      expect read_file("{folder}/app.log") == "mine"
    },
  )
}

test "of several runs at the same time, just one gets the folders" with scenarios {
  with_script(three_lines, () => simulate(only: [], () => {
    runs = List.filled_by(3, _ => start_command("script --out out"))
    expect runs.map(run => run.wait_for_exit(1m) else 255).sorted() == [0, 2, 2]
    expect read_file("out/new/app-000001-2027-01-06.log")
      == "{three_lines.replace("INFO", "INFO ")}\n"
  }))
}

test "there's no report if the disk fills up" with scenarios {
  with_script(three_lines, () => {
    main_host().edit_disk(disk => disk.free_bytes = 30)
    expect run_command("script --out out")
      == failure("the new logger failed: \"out/new/app-000001-2027-01-06.log\": the disk is full")
  })
}

test "there's no report if the old logger meets an I/O error" with scenarios {
  with_script(three_lines, () => {
    // Opening a logger makes its folder. So app.log is a folder here, and can't be pruned.
    settings = Settings { max_bytes: 1, backups: 0 }
    for folder in ["old", "old/app.log"] {
      _ = old_logger.Logger.open(grants.writable("out"), folder, settings)
    }

    expect run_command("script --out out --old-backups 0")
      == failure("the old logger failed: Is a directory")
  })
}

test "there's no report if the old logger fails its audit" with scenarios {
  with_script(three_lines, () => {
    OldLogger.read_folder.answer_next([])
    expect run_command("script --out out")
      == failure("the old logger left files that aren't the newest ones it wrote")
  })
}

test "there's no report if the new logger fails its audit" with scenarios {
  with_script("2027-01-06 09:00:00 INFO a", () => {
    // The line is formatted once for the audit, and then by the new logger.
    LineFormat.format.answer_next("2027-01-06 09:00:00 INFO  a\n")
    LineFormat.format.answer_next("2027-01-06 09:00:00 INFO  b\n")
    expect run_command("script --out out")
      == failure("the new logger wrote a line that isn't its message")
  })
}

test "whichever read or write fails, the command says so or gives a true report" with scenarios {
  with_script(night, () => {
    outcome = simulate(
      only: [:error],
      () => run_command("script --out out --old-max-bytes 120 --old-backups 2"),
    )
    if outcome.exit_code == 0 {
      expect outcome == CommandResult { stdout: night_report }
      policy = Policy { max_bytes: 120, keep_bytes: 240, keep_days: none }
      expect new_folder() == models.new_folder(policy, script.parse(night))
    } else if outcome.stderr.starts_with("rehearse: the report is incomplete: ") {
      expect outcome.exit_code == 1 and night_report.starts_with(outcome.stdout)
    } else {
      expect outcome.stdout == "" and outcome.stderr.starts_with("rehearse: ")
      expect outcome.exit_code
        == if outcome.stderr.starts_with("rehearse: the new logger failed: ") { 1 } else { 2 }
    }
  })
}

fn old_folder() -> Folder {
  samples.folder_of(old_logger.stored_files(grants.writable("out")))
}

fn new_folder() -> Folder {
  paths = main_host().edit_disk(disk => disk.files.keys()).sorted()
  paths.filter_map(path => {
    name: Text = try path.strip_prefix("out/new/")
    (name, read_file(path) else panic("it was listed"))
  })
}

// What a reader makes of a folder, given nothing else.
data Reading {
  in_full: Int = 0,  // lines that aren't summaries
  repeats: Int = 0,
  messages: List<Text> = [],  // the level and text of each, if those can be told
}

fn read_back(folder: Folder) -> Reading { read_lines(folder.flat_map(file => file.1.lines())) }

fn read_lines(lines: [Str]) -> Reading {
  var reading = Reading {}
  for line in lines {
    words = line.words().list()
    match words[2..] {
      ["REPEAT", digits, ..] => {
        count = digits.to_int() else panic("a summary has a count")
        reading.repeats += count
        reading.messages.grow_by(count, words[5..].join(" "))
      }
      [_, "last", "message", "repeated", digits, _] => {
        count = digits.to_int() else panic("a summary has a count")
        reading.repeats += count
        if reading.messages.last() is some(last) { reading.messages.grow_by(count, last) }
      }
      else => {
        reading.in_full += 1
        reading.messages.push(words[2..].join(" "))
      }
    }
  }

  reading
}

// A message's line in the script, and the line that it has in a log.
data Logged { number: Int, line: Text }

fn count_of(logged: [Logged]) -> Text {
  if logged.is_empty() { "none" } else { logged.size.with_noun("message", "messages") }
}

// What a model says that a logger wrote and pruned, and the files that are really left.
data Twin {
  name: Text,
  written: List<(Cause, Text)>,
  prunings: List<Int>,
  reasons: List<Text> = [],  // why each file was pruned, if the report says so
  kept: Folder,
}

fn Twin.expect_totals(self, section: Str, logged: [Logged]) {
  all = read_lines(@written.flat_map(file => file.1.lines()))
  readable = read_back(@kept).messages
  expect readable
    == logged.last_items(readable.size).map(each => each.line.words().list()[2..].join(" "))
  expect section.lines()[0]
    == "{@name}: {all.in_full} written in full + {all.repeats} counted as repeats"
      + " = {logged.size.with_noun("message", "messages")}; {readable.size} kept, {logged.size - readable.size} lost"
}

// Lists the messages that can be read in the other folder, and not in this one.
fn lost_alone(title: Str, folder: Folder, other: Folder, logged: [Logged]) -> Text {
  reading = read_back(folder)
  readable = logged.last_items(reading.messages.size)
  counted = logged.last_items(reading.in_full + reading.repeats)
  lost = logged.last_items(read_back(other).messages.size).filter(each => not readable.has(each))

  var listing = "Lost only by {title}: {count_of(lost)}\n"
  for message in lost {
    note = if counted.has(message) { "  (its count is kept, but not its text)" } else { "" }
    listing.add("  line {message.number}: {message.line.trim_suffix("\n")}{note}\n")
  }

  listing
}

fn lost_by_both(logged: [Logged]) -> Text {
  kept = max(read_back(old_folder()).messages.size, read_back(new_folder()).messages.size)
  lost = logged[..logged.size - kept]
  source: Text = match lost {
    [] => ""
    [only] => ", from script line {only.number}"
    else => ", from script lines {lost[0].number}-{lost[lost.size - 1].number}"
  }

  "Lost by both: {count_of(lost)}{source}\n"
}

fn Twin.path_of(self, file: Int) -> Text? {
  (name, _) = try @kept.get(file - (@written.size - @kept.size))
  "{@name}/{name}"
}

fn Twin.lines_of(self, file: Int) -> List<Str> {
  if file < @written.size { @written[file].1.lines() } else { [] }
}

// How many messages come before that line of that file.
fn Twin.messages_before(self, file: Int, line: Int) -> Int {
  reading =
    read_lines(@written[..file].flat_map(earlier => earlier.1.lines()) + @lines_of(file)[..line])
  reading.in_full + reading.repeats
}

fn script_lines(logged: [Logged]) -> Text {
  if logged.size == 1 { return "line {logged[0].number}" }
  "lines {logged[0].number}-{logged[logged.size - 1].number}"
}

fn Twin.describe(self, file: Int, line: Int, logged: [Logged]) -> Text {
  if file >= @written.size { return "  {@name} has no such file." }
  path = @path_of(file) else "{@name} (since pruned)"
  lines = @lines_of(file)
  if line >= lines.size { return "  {path} ends before that line." }
  source = script_lines(logged[@messages_before(file, line)..@messages_before(file, line + 1)])
  "  {path} has this, from script {source}:\n    {lines[line]}"
}

// Two files are alike if they were given the same lines, and both or neither of them survive.
fn first_difference(a: Twin, b: Twin, logged: [Logged]) -> Text {
  files = List.filled_by(max(a.written.size, b.written.size), file => file)
  first = files.find_where(file => {
    a.lines_of(file) != b.lines_of(file) or (a.path_of(file) is none) != (b.path_of(file) is none)
  }) else return "The files don't differ, apart from their names."

  path = a.path_of(first) else b.path_of(first) else "neither"
  survival = "files first differ in file {first + 1}, which survives only as {path}."
  file = files.find_where(file => a.lines_of(file) != b.lines_of(file))
    else return "The same lines were written, but the {survival}"

  var line = 0
  while a.lines_of(file).get(line) == b.lines_of(file).get(line) { line += 1 }
  opening: Text = if file == first { "The files" } else { "The {survival}\nTheir lines" }
  "{opening} first differ in file {file + 1}, at line {line + 1}.\n"
    + "{a.describe(file, line, logged)}\n{b.describe(file, line, logged)}"
}

table cause_words(cause: Cause) -> Str {
  :first_line => "first line"
  :size       => "size limit"
  :day        => "day change"
  :restart    => "restart"
}

// A message is written at its own line of the script, and a count by whatever follows its repeats.
fn Twin.started_at(self, file: Int, events: [Event], logged: [Logged]) -> Text {
  last = logged[@messages_before(file, 1) - 1].number
  if read_lines(@lines_of(file)[..1]).repeats == 0 { return "script line {last}" }
  next = events.first_where(event => event.line_number > last) else return "the script's end"
  "script line {next.line_number}"
}

fn Twin.expect_file_table(self, section: Str, events: [Event], logged: [Logged]) {
  rows = section.lines().last_items(max(section.lines().size - 2, 0))
  expect rows.size == @written.size
  for file, row in rows {
    (cause, contents) = @written[file]
    now: Text = if @prunings.get(file) is some(open) {
      why = @reasons.get(file).map(reason => ", {reason}") else ""
      "pruned at {@started_at(open, events, logged)} ({cause_words(@written[open].0)}{why})"
    } else {
      @path_of(file) else "missing"
    }

    line_count = contents.count("\n")
    source = script_lines(logged[@messages_before(file, 0)..@messages_before(file, line_count)])
    cells = row.split_text("  ").map(cell => cell.trim()).filter(cell => not cell.is_empty())
    expect cells.join("|")
      == "{file + 1}|{cause_words(cause)}|{line_count}|{contents.size}|{source}|{now}"
  }
}

fn logged_in(events: [Event]) -> List<Logged> {
  events.filter_map(event => {
    :log(message) = event.action else return none
    Logged {
      number: event.line_number,
      line: models.line_at(event, message.level.label, message.text),
    }
  })
}

fn twins(events: [Event], limits: GivenLimits) -> (Twin, Twin) {
  (settings, policy) = (limits.settings(), limits.policy())
  old_twin = Twin {
    name: "old",
    written: models.old_files(settings, events),
    prunings: models.old_prunings(settings, events),
    kept: old_folder(),
  }

  new_twin = Twin {
    name: "new",
    written: models.new_files(policy, events),
    prunings: models.new_prunings(policy, events),
    reasons: models.new_reasons(policy, events),
    kept: new_folder(),
  }

  (old_twin, new_twin)
}

// Returns the report's line about the clock, or nothing if the times are in order.
fn clock_warning(events: [Event]) -> Text {
  var steps = List<(Int, Int, Text)>()
  for index in 1..events.size {
    (a, b) = (events[index - 1], events[index])
    seconds = b.at.seconds() - a.at.seconds()
    steps.push((seconds, b.line_number, "from {models.stamp(a)} to {models.stamp(b)}"))
  }

  backward = steps.filter(step => step.0 < 0).sorted()
  (_, line, times) = backward.first() else return ""
  "Warning: the clock goes back {backward.size.with_noun("time", "times")},"
    + " furthest at script line {line}, {times}.\n"
}

fn expect_modeled_folders(events: [Event], limits: GivenLimits) {
  expect old_folder() == models.old_folder(limits.settings(), events)
  expect new_folder() == models.new_folder(limits.policy(), events)
}

// Checks the folders against the models, and the report against what can be read in the folders.
fn expect_true_report(source: Str, limits: GivenLimits) {
  events = script.parse(source)
  logged = logged_in(events)
  with_script(source, () => {
    outcome = run_command("script --out out {limits.options()}")
    expect outcome.exit_code == 0 and outcome.stderr == ""
    expect_modeled_folders(events, limits)

    sections = outcome.stdout.split_text("\n\n").list()
    expect sections.size == 5
    expect "{sections[0]}\n"
      == "Rehearsed {logged.size.with_noun("message", "messages")} and {(events.size - logged.size).with_noun("restart", "restarts")}.\n"
        + clock_warning(events)

    (old_twin, new_twin) = twins(events, limits)
    expect sections[1] == first_difference(old_twin, new_twin, logged)
    old_twin.expect_totals(sections[2], logged)
    new_twin.expect_totals(sections[3], logged)
    old_twin.expect_file_table(sections[2], events, logged)
    new_twin.expect_file_table(sections[3], events, logged)
    expect sections[4]
      == lost_by_both(logged)
        + lost_alone("the old logger", old_folder(), new_folder(), logged)
        + lost_alone("the new policy", new_folder(), old_folder(), logged)
  })
}

test "the report's difference, files, totals and losses are what can be read in the folders" (
  moves: List<samples.Move>,
  old_max_bytes: samples.FileLimit,
  old_backups: samples.Backups,
  new_max_bytes: samples.FileLimit?,
  keep_bytes: samples.Room?,
  keep_days: samples.Days?,
  keep_error_days: samples.Days?,
) with scenarios {
  limits = GivenLimits {
    old_max_bytes,
    old_backups,
    new_max_bytes,
    keep_bytes,
    keep_days,
    keep_error_days,
  }

  expect_true_report(samples.source(moves), limits)
}

// Few of the limits above prune a file whose age depends on its ERROR, so these do.
test "the same holds when files with an ERROR have far more days, but room is short" (
  moves: List<samples.Move>,
) with scenarios {
  limits = GivenLimits { old_max_bytes: 60, old_backups: 1, keep_days: 0, keep_error_days: 7 }
  expect_true_report(samples.source(moves), limits)
}

test "the same holds of the example, whichever logger loses more" with scenarios {
  limits = GivenLimits { old_max_bytes: 120, old_backups: each(0, 2, 3), keep_bytes: each(0, 220) }
  expect_true_report(night, limits)
}

test "the same holds when the clock jumps between its first and last days" with scenarios {
  source = """
    0000-01-01 00:00:00 INFO a
    9999-12-31 23:59:59 INFO a
    9999-12-31 23:59:59 restart
    0000-01-01 00:00:00 INFO
    0000-01-01 00:00:00 INFO
    0000-01-09 00:00:00 INFO b
    """
  expect_true_report(source, GivenLimits { keep_days: 1 })
}

test "--protect takes only the four levels, as a script spells them" with scenarios {
  with_script(three_lines, () => {
    expect run_command("script --out out --protect={each("FATAL", "warn", "REPEAT", "2", "")}")
      == refusal("--protect has to be DEBUG, INFO, WARN or ERROR (see --help)")
    expect new_folder().is_empty()
  })
}

// Replays the model's prunings, and reads what's left after each event and at the end. Returns how
// many of those moments each message survives.
fn Twin.lifetimes(self, events: [Event], logged: [Logged]) -> List<Int> {
  var lifetimes = List.filled(logged.size, 0), pruned = 0
  for index in 0..=events.size {
    now: Text = if index < events.size {
      "script line {events[index].line_number}"
    } else {
      "the script's end"
    }

    while @prunings.get(pruned) is some(open) and @started_at(open, events, logged) == now {
      pruned += 1
    }

    readable = read_lines(@written[pruned..].flat_map(file => file.1.lines())).messages.size
    for message in logged.size - readable..logged.size { lifetimes[message] += 1 }
  }

  lifetimes
}

fn moment_after(lifetime: Int, events: [Event]) -> Text {
  if lifetime < events.size { return "line {events[lifetime].line_number}" }
  if lifetime == events.size { "end" } else { "never" }
}

const levels: List<Text> = ["DEBUG", "INFO", "WARN", "ERROR"]

fn Logged.level(self) -> Int {
  levels.find_where(level => @line.words().get(2) == level[..]) else panic("a line has a level")
}

// Returns the list of early losses and the table of levels.
fn early_losses(events: [Event], limits: GivenLimits, lowest: Int) -> (Text, Text) {
  logged = logged_in(events)
  (old_twin, new_twin) = twins(events, limits)
  in_old = old_twin.lifetimes(events, logged)
  in_new = new_twin.lifetimes(events, logged)
  all = List.filled_by(logged.size, index => index)

  lost = all.filter(index => logged[index].level() >= lowest and in_new[index] < in_old[index])
  var listing =
    "Lost early at {levels[lowest]} or above: {count_of(lost.map(index => copy logged[index]))}"
  for index in lost {
    listing.add("\n  line {logged[index].number}: {logged[index].line.trim_suffix("\n")}")
    listing.add(
      "  (new: {moment_after(in_new[index], events)}, old: {moment_after(in_old[index], events)})"
    )
  }

  var rows = "  level  messages  old lost  new lost  lost early"
  for level, label in levels {
    these = all.filter(index => logged[index].level() == level)
    rows.add("\n  {label.pad_end(5)}")
    for (count, width) in [
      (these.size, 10),
      (these.count(index => in_old[index] <= events.size), 10),
      (these.count(index => in_new[index] <= events.size), 10),
      (these.count(index => in_new[index] < in_old[index]), 12),
    ] {
      rows.add("{count}".pad_start(width))
    }
  }

  (listing, rows)
}

fn suggested_limits(report: Str) -> (Int, Int) {
  words = report.words().list().last_items(4)
  (
    words[0].to_int() else panic("bytes are suggested"),
    words[2].to_int() else panic("days are suggested"),
  )
}

// Checks the verdict against the models, and that --protect changes nothing else.
fn expect_true_verdict(source: Str, limits: GivenLimits, lowest: Int) {
  events = script.parse(source)
  options = limits.options()
  if logged_in(events).is_empty() {
    return expect_refused(source, "{options} --protect {levels[lowest]}", no_messages)
  }

  with_script(source, () => {
    outcome = run_command("script --out out {options} --protect {levels[lowest]}")
    expect_modeled_folders(events, limits)

    sections = outcome.stdout.split_text("\n\n").list()
    plain = run_command("script --out plain {options}").stdout
      .split_text("\n\n")
      .map(section => "{section}")
    expect sections.size == 7 and outcome.stderr == ""
    expect sections[..4].join("\n\n") == plain[..4].join("\n\n")

    (listing, rows) = early_losses(events, limits, lowest)
    expect sections[4] == listing
    expect sections[5] == rows
    passes = listing.ends_with("or above: none")
    expect outcome.exit_code == if passes { 0 } else { 3 }
    (bytes, days) = suggested_limits(outcome.stdout)
    word = if passes { "PASS" } else { "FAIL" }
    expect sections[6]
      == clock_warning(events)
        + "Smallest limits that pass: --new-keep-bytes {bytes} --new-keep-days {days}\n{word}\n"
  })
}

type LevelIndex = Int where 0 <= it <= 3

test "the verdict goes by what each logger still had after every line" (
  moves: List<samples.Move>,
  old_max_bytes: samples.FileLimit,
  old_backups: samples.Backups,
  new_max_bytes: samples.FileLimit,
  keep_bytes: samples.Room,
  keep_days: samples.Days?,
  keep_error_days: samples.Days,
  lowest: LevelIndex,
) with scenarios {
  limits = GivenLimits {
    old_max_bytes,
    old_backups,
    new_max_bytes,
    keep_bytes,
    keep_days,
    keep_error_days,
  }

  expect_true_verdict(samples.source(moves), limits, lowest)
}

// Reruns the command with the limits that it suggests, and with less.
fn expect_smallest_limits(source: Str, limits: GivenLimits, level: Str) {
  options = "{limits.options()} --protect {level}"
  if logged_in(script.parse(source)).is_empty() {
    return expect_refused(source, options, no_messages)
  }

  with_script(source, () => {
    (bytes, days) = suggested_limits(run_command("script --out out {options}").stdout)
    reruns: List<(Int, Int?, Int)> = [
      (bytes, days, 0),
      (bytes, none, 0),
      (bytes - 1, days, 3),
      (bytes - 1, none, 3),
      (bytes, days - 1, 3),
    ]

    for index, (keep_bytes, keep_days, exit_code) in reruns {
      if keep_bytes < 0 or keep_days == -1 { continue }
      tried = GivenLimits { ..limits, keep_bytes, keep_days }
      rerun = run_command("script --out out-{index} {tried.options()} --protect {level}")
      expect rerun.exit_code == exit_code
      expect suggested_limits(rerun.stdout) == (bytes, days)
    }
  })
}

test "a rerun passes with the suggested limits, and fails with a byte or a day less" (
  moves: List<samples.Move>,
  old_max_bytes: samples.FileLimit,
  old_backups: samples.Backups,
  new_max_bytes: samples.FileLimit,
  keep_error_days: samples.Days,
  protects_info: Bool,
) with scenarios {
  limits = GivenLimits { old_max_bytes, old_backups, new_max_bytes, keep_error_days }
  expect_smallest_limits(samples.source(moves), limits, if protects_info { "INFO" } else { "WARN" })
}

test "the suggested limits hold when the clock jumps between its first and last days"
    with scenarios {
  source = """
    9999-12-31 23:59:59 INFO a
    0000-01-01 00:00:00 WARN b
    0000-01-01 00:00:00 WARN b
    9999-12-31 23:59:59 restart
    9999-12-31 23:59:59 INFO c
    0000-01-09 00:00:00 INFO d
    """
  expect_smallest_limits(source, GivenLimits { old_backups: each(1, 2, 5) }, each("INFO", "WARN"))
}

test "each level protects itself and those above it" with scenarios {
  source = """
    2027-01-06 09:00:00 WARN a
    2027-01-06 09:00:01 DEBUG b
    2027-01-06 09:00:02 ERROR c
    2027-01-06 09:00:03 INFO d
    2027-01-06 09:00:04 DEBUG e
    """
  limits = GivenLimits { old_max_bytes: 1, old_backups: 3, keep_bytes: each(0, 56, 84) }
  expect_true_verdict(source, limits, each(0..4))
}

test "a message that's lost early can't send commands to the terminal" with scenarios {
  with_script("2027-01-06 09:00:00 WARN a\x1b[2J\u{9b}\n2027-01-07 09:00:00 INFO b", () => {
    outcome = run_command("script --out out --new-keep-days 0 --protect WARN")
    expect outcome.stdout.contains("WARN  a#033[2J\u{fffd}  (new: line 2, old: never)\n")
  })
}

test "the second example passes with its suggested limits, though an INFO line is lost"
    with scenarios {
  expect_report(
    crash_loop,
    "--old-backups 3 --new-keep-bytes 160 --new-keep-days 3 --protect ERROR",
    says: "  INFO          5         2         1           0",
    whole: saved_report("crash_loop_suggested"),
  )
}

test "the second example fails with a byte less" with scenarios {
  expect_report(
    crash_loop,
    "--old-backups 3 --new-keep-bytes 159 --protect ERROR",
    says: "ERROR disk failed  (new: line 7, old: line 9)",
    whole: saved_report("crash_loop_byte_less"),
    exit_code: 3,
  )
}

test "a loss that comes no sooner than the old logger's passes" with scenarios {
  expect_report(
    night,
    "--old-max-bytes 120 --old-backups 2 --protect WARN",
    says: "Lost early at WARN or above: none",
    whole: saved_report("night_protected"),
  )
}

test "each repeat is lost by itself, and the end is sooner than never" with scenarios {
  source = """
    2027-03-01 10:00:00 ERROR no route
    2027-03-01 10:00:01 ERROR no route
    2027-03-01 10:00:02 ERROR no route
    2027-03-01 10:00:03 INFO route is up
    2027-03-01 10:00:04 WARN slow reply
    2027-03-01 10:00:05 WARN slow reply
    """
  expect_report(
    source,
    "--old-max-bytes 1 --old-backups 2 --new-keep-bytes 0 --protect DEBUG",
    says: "WARN  slow reply  (new: end, old: never)",
    whole: saved_report("repeats_lost_early"),
    exit_code: 3,
  )
}

test "the suggested days allow for a clock that goes backward" with scenarios {
  source = """
    2072-03-01 10:00:00 INFO the clock is wrong and runs far ahead
    2027-03-01 10:00:05 ERROR clock was reset
    2027-03-09 10:00:00 INFO up
    2027-03-02 10:00:00 INFO up again
    """
  expect_report(
    source,
    "--old-backups 2 --protect ERROR",
    says: "--new-keep-bytes 71 --new-keep-days 8",
    whole: saved_report("clock_reset"),
  )
}

const failed_export = "# The export failed.\n2027-03-01 09:00:00 restart\n"

test "--protect refuses a script with no messages" with scenarios {
  source = each("", " \r\n", "# nothing yet\n", failed_export)
  expect_refused(source, "--protect {each("INFO", "WARN")}", no_messages)
}

test "without --protect, a script with no messages gets its report" with scenarios {
  expect_report(
    failed_export,
    "",
    says: "Rehearsed 0 messages and 1 restart.",
    whole: saved_report("no_messages"),
  )
}

test "a script passes if it has messages, but no messages at the protected level" with scenarios {
  expect_in_report(three_lines, "--new-max-bytes 1 --new-keep-bytes 0 --protect WARN", "\nPASS\n")
}

test "--new-keep-error-days refuses what --new-keep-days does, before any log is written"
    with scenarios {
  value = each("-1", "", "7d", "1.5", "72057594037927937", "99999999999999999999")
  with_script(three_lines, () => {
    for_days = run_command("script --out out --new-keep-days={value}").stderr
    expect for_days.contains("--new-keep-days")
    expect run_command("script --out out --new-keep-error-days={value}")
      == CommandResult { exit_code: 2, stderr: for_days.replace("keep-days", "keep-error-days") }
    expect new_folder().is_empty()
  })
}

test "--help lists --new-keep-error-days" with scenarios {
  with_script("", () => {
    expect run_command("--help").stdout.contains("--new-keep-error-days N")
  })
}

const incident = """
  2027-03-01 03:15:00 ERROR disk failed
  2027-03-02 09:00:00 INFO all quiet
  2027-03-02 09:00:01 restart
  2027-03-08 09:00:00 INFO still quiet
  """

test "a quiet file isn't pruned before an older one that's kept for its ERROR" with scenarios {
  (days, lost) = each((7, "none\n"), (6, "2 messages\n"))
  expect_in_report(
    incident,
    "--new-keep-days 1 --new-keep-error-days {days}",
    "Lost only by the new policy: {lost}",
  )
}

test "the days for an ERROR change nothing unless there's a shorter limit on days" with scenarios {
  (options, days) = (each("", "--new-keep-days 6", "--new-keep-days 7"), each(0, 6))
  with_script(incident, () => {
    expect run_command("script --out out {options} --new-keep-error-days {days}")
      == run_command("script --out plain {options}")
  })
}

test "the suggested limits go by the days for an ERROR, even if this run has no limit on days"
    with scenarios {
  (days, suggested) = each((7, 0), (6, 7))
  (limits, level) = (GivenLimits { keep_error_days: days }, each("INFO", "ERROR"))
  options = "{limits.options()} --protect {level}"
  expect_in_report(incident, options, "pass: --new-keep-bytes 74 --new-keep-days {suggested}\n")
  expect_smallest_limits(incident, limits, level)
}

const disk_failure = """
  2027-03-01 09:00:00 WARN disk is slow
  2027-03-02 03:15:00 ERROR disk failed
  2027-03-02 04:00:00 INFO disk replaced
  2027-03-08 09:00:00 INFO all quiet
  2027-03-09 09:00:00 INFO still quiet
  """

test "a file with an ERROR is kept on the last of its days" with scenarios {
  expect_report(
    disk_failure,
    "--new-keep-days 1 --new-keep-error-days 7",
    says: "lines 2-3  new/app-000002-2027-03-02.log",
    whole: saved_report("error_on_last_day"),
  )
}

test "a file with an ERROR is pruned a day later" with scenarios {
  expect_report(
    disk_failure,
    "--new-keep-days 1 --new-keep-error-days 6",
    says: "lines 2-3  pruned at script line 5 (day change, too old)",
    whole: saved_report("error_a_day_later"),
  )
}

test "a file with an ERROR is still kept after restarts" with scenarios {
  source = """
    2027-03-02 03:00:00 INFO started
    2027-03-02 03:15:00 ERROR disk failed
    2027-03-02 03:15:01 restart
    2027-03-02 03:15:05 INFO started
    2027-03-06 09:00:00 INFO shutting down
    2027-03-06 09:00:01 restart
    2027-03-07 09:00:00 INFO started
    """
  expect_report(
    source,
    "--new-keep-days 1 --new-keep-error-days 7",
    says: "lines 1-4  new/app-000001-2027-03-02.log",
    whole: saved_report("error_after_restarts"),
  )
}

test "a count of ERRORs keeps a file, and the word in another level's text doesn't" with scenarios {
  source = """
    2027-03-02 02:00:00 INFO 2 more: ERROR pages were sent
    2027-03-02 03:15:00 ERROR disk failed
    2027-03-02 03:15:10 ERROR disk failed
    2027-03-02 03:15:20 ERROR disk failed
    2027-03-02 03:16:00 restart
    2027-03-06 09:00:00 INFO started
    """
  expect_report(
    source,
    "--new-max-bytes 1 --new-keep-days 1 --new-keep-error-days 7",
    says: "lines 3-4  new/app-000003-2027-03-02.log",
    whole: saved_report("error_in_count"),
  )
}

test "a file with an ERROR is pruned for room like any other" with scenarios {
  source = """
    2027-03-01 03:15:00 ERROR disk failed
    2027-03-02 03:15:00 ERROR disk failed again
    2027-03-05 09:00:00 INFO all quiet
    """
  expect_report(
    source,
    "--new-keep-bytes 81 --new-keep-days 1 --new-keep-error-days 30",
    says: "line 1  pruned at script line 3 (day change, no room)",
    whole: saved_report("error_without_room"),
  )
}

test "fewer days for an ERROR don't shorten a file's life" with scenarios {
  source = """
    2027-03-01 03:15:00 ERROR disk failed
    2027-03-04 09:00:00 INFO all quiet
    2027-03-05 09:00:00 INFO still quiet
    """
  expect_report(
    source,
    "--new-keep-days 3 --new-keep-error-days 0",
    says: "line 1  pruned at script line 3 (day change, too old)",
    whole: saved_report("error_with_fewer_days"),
  )
}

test "the suggested days may be 0 if the days for an ERROR are enough" with scenarios {
  source = """
    2027-03-01 09:00:00 INFO started
    2027-03-02 03:15:00 ERROR disk failed
    2027-03-09 09:00:00 INFO all quiet
    """
  expect_report(
    source,
    "--new-keep-days 2 --new-keep-error-days 7 --protect ERROR",
    says: "--new-keep-bytes 38 --new-keep-days 0",
    whole: saved_report("error_days_are_enough"),
  )
}

test "logs that are joined newest first pass, but with a warning at each end of the report"
    with scenarios {
  source = """
    2027-03-06 09:00:00 ERROR failure 6
    2027-03-05 09:00:00 ERROR failure 5
    2027-03-04 09:00:00 ERROR failure 4
    2027-03-03 09:00:00 ERROR failure 3
    2027-03-02 09:00:00 ERROR failure 2
    2027-03-01 09:00:00 ERROR failure 1
    """
  expect_report(
    source,
    "--protect ERROR --new-keep-days 0",
    says: "Warning: the clock goes back 5 times, furthest at script line 2,",
    whole: saved_report("newest_first"),
  )
}

test "one mistyped year gets a warning, even on a restart" with scenarios {
  source = """
    2027-03-01 09:00:00 INFO started
    2027-03-01 09:00:00 WARN disk is slow
    2027-03-03 09:00:00 INFO all quiet
    2072-03-03 09:00:01 restart
    # The clock is put right.
    2027-03-03 09:00:05 INFO started
    """
  expect_report(
    source,
    "--new-keep-days 1 --new-keep-bytes 0",
    says: "Warning: the clock goes back 1 time, furthest at script line 6,",
    whole: saved_report("mistyped_year"),
  )
}

test "--protect can't be given twice, to cancel a stricter level" with scenarios {
  expect_refused(
    "2027-03-01 09:00:00 WARN disk is slow\n2027-03-02 09:00:00 INFO all quiet\n",
    "--new-keep-days 0 --protect WARN --protect ERROR",
    "--protect was given twice (see --help)",
  )
}

test "no option can be given twice, even with the same value" with scenarios {
  options = "--old-max-bytes 9 --old-backups 5 --new-max-bytes 9 --new-keep-bytes 9"
    + " --new-keep-days 9 --new-keep-error-days 0 --protect WARN"
  all = "--out out {options}"
  words = all.words().list()
  at = 2 * each(0..words.size / 2)
  expect_refused(
    three_lines,
    "{options} {words[at]}{each(" ", "=")}{words[at + 1]}",
    "{words[at]} was given twice (see --help)",
  )
}

fn carriage_returns_in(line_number: Int) -> Text {
  "script line {line_number}: lines have to end in a line feed, and not just a carriage return"
}

test "the crash loop is refused if its lines end in only a carriage return" with scenarios {
  // It would be read as one comment, or without its first line as one message.
  source = crash_loop.lines()[each(0, 1)..].join("\r") + "\r"
  options = "--old-backups 3 --new-keep-days 2 {each("--protect WARN", "")}"
  expect_refused(source, options, carriage_returns_in(1))
}

test "a carriage return is part of its message if the script has other lines" with scenarios {
  source =
    "2027-03-01 09:00:00 INFO copied 50%\rcopied 100%\r\n2027-03-01 09:00:01 WARN disk is slow\r\n"
  expect_report(
    source,
    "--protect ERROR",
    says: "Rehearsed 2 messages and 0 restarts.",
    whole: saved_report("carriage_return_in_text"),
  )
}

test "the report says that an ERROR went for room, and the quiet files behind it for their age"
    with scenarios {
  source = """
    2027-03-01 03:00:00 ERROR disk failed
    2027-03-02 09:00:00 INFO all quiet
    2027-03-03 09:00:00 INFO all quiet
    2027-03-04 09:00:00 INFO all quiet
    2027-03-05 09:00:00 INFO all quiet
    2027-03-06 09:00:00 INFO all quiet
    2027-03-07 09:00:00 INFO all quiet
    """
  expect_report(
    source,
    "--new-keep-days 1 --new-keep-error-days 30 --new-keep-bytes 150",
    says: "line 1  pruned at script line 6 (day change, no room)",
    whole: saved_report("error_pushed_out"),
  )
}

test "a file that yesterday's count pushes out is aged by the count's day" with scenarios {
  source = """
    2027-03-01 09:00:00 INFO a
    2027-03-01 09:00:01 INFO a
    2027-03-02 09:00:00 INFO b
    """
  expect_in_report(
    source,
    "--new-max-bytes 1 --new-keep-bytes 0 --new-keep-days 0",
    each(
      "line 1  pruned at script line 3 (size limit, no room)\n",
      "line 2  pruned at script line 3 (day change, too old)\n",
    ),
  )
}
