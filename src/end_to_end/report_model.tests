// A plain model of the report, worked out from the loggers' models and from what can be read in the
// folders. It shares no code with the real report, so one slip can't change both.
//
// What's known about each logger comes first, then the report's sections in their order, and then
// the checks that tests call.
import server/scenarios { run_command }
import ../changes { Cause }
import ../main { expect_refused, new_folder, no_messages, old_folder, with_script }
import ../models
import ../samples { Folder }
import ../script { Event }
import ./given_limits { GivenLimits }

// What a reader makes of a folder, given nothing else.
data Reading {
  in_full: Int = 0,  // lines that aren't summaries
  repeats: Int = 0,
  messages: List<Text> = [],  // the level and text of each, if those can be told
}

fn read_back(folder: Folder) -> Reading { read_lines(folder.flat_map(file => file.1.lines())) }

fn read_lines(lines: [Str]) -> Reading {
  var reading = Reading {}
  for line in lines {
    words = line.words().list()
    match words[2..] {
      ["REPEAT", digits, ..] => {
        count = digits.to_int() else panic("a summary has a count")
        reading.repeats += count
        reading.messages.grow_by(count, words[5..].join(" "))
      }
      [_, "last", "message", "repeated", digits, _] => {
        count = digits.to_int() else panic("a summary has a count")
        reading.repeats += count
        if reading.messages.last() is some(last) { reading.messages.grow_by(count, last) }
      }
      else => {
        reading.in_full += 1
        reading.messages.push(words[2..].join(" "))
      }
    }
  }

  reading
}

// A message's line in the script, and the line that it has in a log.
data Logged { number: Int, line: Text }

fn logged_in(events: [Event]) -> List<Logged> {
  events.filter_map(event => {
    :log(message) = event.action else return none
    Logged {
      number: event.line_number,
      line: models.line_at(event, message.level.label, message.text),
    }
  })
}

const levels: List<Text> = ["DEBUG", "INFO", "WARN", "ERROR"]

pub type LevelIndex = Int where 0 <= it <= 3

fn Logged.level(self) -> Int {
  levels.find_where(level => @line.words().get(2) == level[..]) else panic("a line has a level")
}

fn count_of(logged: [Logged]) -> Text {
  if logged.is_empty() { "none" } else { logged.size.with_noun("message", "messages") }
}

fn script_lines(logged: [Logged]) -> Text {
  if logged.size == 1 { return "line {logged[0].number}" }
  "lines {logged[0].number}-{logged[logged.size - 1].number}"
}

// What a model says that a logger wrote and pruned, and the files that are really left.
data Twin {
  name: Text,
  written: List<(Cause, Text)>,
  prunings: List<Int>,
  reasons: List<Text> = [],  // why each file was pruned, if the report says so
  kept: Folder,
}

fn twins(events: [Event], limits: GivenLimits) -> (Twin, Twin) {
  (settings, policy) = (limits.settings(), limits.policy())
  old_twin = Twin {
    name: "old",
    written: models.old_files(settings, events),
    prunings: models.old_prunings(settings, events),
    kept: old_folder(),
  }

  new_twin = Twin {
    name: "new",
    written: models.new_files(policy, events),
    prunings: models.new_prunings(policy, events),
    reasons: models.new_reasons(policy, events),
    kept: new_folder(),
  }

  (old_twin, new_twin)
}

fn Twin.path_of(self, file: Int) -> Text? {
  (name, _) = try @kept.get(file - (@written.size - @kept.size))
  "{@name}/{name}"
}

fn Twin.lines_of(self, file: Int) -> List<Str> {
  if file < @written.size { @written[file].1.lines() } else { [] }
}

// How many messages come before that line of that file.
fn Twin.messages_before(self, file: Int, line: Int) -> Int {
  reading =
    read_lines(@written[..file].flat_map(earlier => earlier.1.lines()) + @lines_of(file)[..line])
  reading.in_full + reading.repeats
}

// A message is written at its own line of the script, and a count by whatever follows its repeats.
fn Twin.started_at(self, file: Int, events: [Event], logged: [Logged]) -> Text {
  last = logged[@messages_before(file, 1) - 1].number
  if read_lines(@lines_of(file)[..1]).repeats == 0 { return "script line {last}" }
  next = events.first_where(event => event.line_number > last) else return "the script's end"
  "script line {next.line_number}"
}

// Returns the report's line about the clock, or nothing if the times are in order.
fn clock_warning(events: [Event]) -> Text {
  var steps = List<(Int, Int, Text)>()
  for index in 1..events.size {
    (a, b) = (events[index - 1], events[index])
    seconds = b.at.seconds() - a.at.seconds()
    steps.push((seconds, b.line_number, "from {models.stamp(a)} to {models.stamp(b)}"))
  }

  backward = steps.filter(step => step.0 < 0).sorted()
  (_, line, times) = backward.first() else return ""
  "Warning: the clock goes back {backward.size.with_noun("time", "times")},"
    + " furthest at script line {line}, {times}.\n"
}

fn Twin.describe(self, file: Int, line: Int, logged: [Logged]) -> Text {
  if file >= @written.size { return "  {@name} has no such file." }
  path = @path_of(file) else "{@name} (since pruned)"
  lines = @lines_of(file)
  if line >= lines.size { return "  {path} ends before that line." }
  source = script_lines(logged[@messages_before(file, line)..@messages_before(file, line + 1)])
  "  {path} has this, from script {source}:\n    {lines[line]}"
}

// Two files are alike if they were given the same lines, and both or neither of them survive.
fn first_difference(a: Twin, b: Twin, logged: [Logged]) -> Text {
  files = List.filled_by(max(a.written.size, b.written.size), file => file)
  first = files.find_where(file => {
    a.lines_of(file) != b.lines_of(file) or (a.path_of(file) is none) != (b.path_of(file) is none)
  }) else return "The files don't differ, apart from their names."

  path = a.path_of(first) else b.path_of(first) else "neither"
  survival = "files first differ in file {first + 1}, which survives only as {path}."
  file = files.find_where(file => a.lines_of(file) != b.lines_of(file))
    else return "The same lines were written, but the {survival}"

  var line = 0
  while a.lines_of(file).get(line) == b.lines_of(file).get(line) { line += 1 }
  opening: Text = if file == first { "The files" } else { "The {survival}\nTheir lines" }
  "{opening} first differ in file {file + 1}, at line {line + 1}.\n"
    + "{a.describe(file, line, logged)}\n{b.describe(file, line, logged)}"
}

fn Twin.expect_totals(self, section: Str, logged: [Logged]) {
  all = read_lines(@written.flat_map(file => file.1.lines()))
  readable = read_back(@kept).messages
  expect readable
    == logged.last_items(readable.size).map(each => each.line.words().list()[2..].join(" "))
  expect section.lines()[0]
    == "{@name}: {all.in_full} written in full + {all.repeats} counted as repeats"
      + " = {logged.size.with_noun("message", "messages")}; {readable.size} kept, {logged.size - readable.size} lost"
}

table cause_words(cause: Cause) -> Str {
  :first_line => "first line"
  :size       => "size limit"
  :day        => "day change"
  :restart    => "restart"
}

fn Twin.expect_file_table(self, section: Str, events: [Event], logged: [Logged]) {
  rows = section.lines().last_items(max(section.lines().size - 2, 0))
  expect rows.size == @written.size
  for file, row in rows {
    (cause, contents) = @written[file]
    now: Text = if @prunings.get(file) is some(open) {
      why = @reasons.get(file).map(reason => ", {reason}") else ""
      "pruned at {@started_at(open, events, logged)} ({cause_words(@written[open].0)}{why})"
    } else {
      @path_of(file) else "missing"
    }

    line_count = contents.count("\n")
    source = script_lines(logged[@messages_before(file, 0)..@messages_before(file, line_count)])
    cells = row.split_text("  ").map(cell => cell.trim()).filter(cell => not cell.is_empty())
    expect cells.join("|")
      == "{file + 1}|{cause_words(cause)}|{line_count}|{contents.size}|{source}|{now}"
  }
}

fn lost_by_both(logged: [Logged]) -> Text {
  kept = max(read_back(old_folder()).messages.size, read_back(new_folder()).messages.size)
  lost = logged[..logged.size - kept]
  source: Text = match lost {
    [] => ""
    [only] => ", from script line {only.number}"
    else => ", from script lines {lost[0].number}-{lost[lost.size - 1].number}"
  }

  "Lost by both: {count_of(lost)}{source}\n"
}

// Lists the messages that can be read in the other folder, and not in this one.
fn lost_alone(title: Str, folder: Folder, other: Folder, logged: [Logged]) -> Text {
  reading = read_back(folder)
  readable = logged.last_items(reading.messages.size)
  counted = logged.last_items(reading.in_full + reading.repeats)
  lost = logged.last_items(read_back(other).messages.size).filter(each => not readable.has(each))

  var listing = "Lost only by {title}: {count_of(lost)}\n"
  for message in lost {
    note = if counted.has(message) { "  (its count is kept, but not its text)" } else { "" }
    listing.add("  line {message.number}: {message.line.trim_suffix("\n")}{note}\n")
  }

  listing
}

// Replays the model's prunings, and reads what's left after each event and at the end. Returns how
// many of those moments each message survives.
fn Twin.lifetimes(self, events: [Event], logged: [Logged]) -> List<Int> {
  var lifetimes = List.filled(logged.size, 0), pruned = 0
  for index in 0..=events.size {
    now: Text = if index < events.size {
      "script line {events[index].line_number}"
    } else {
      "the script's end"
    }

    while @prunings.get(pruned) is some(open) and @started_at(open, events, logged) == now {
      pruned += 1
    }

    readable = read_lines(@written[pruned..].flat_map(file => file.1.lines())).messages.size
    for message in logged.size - readable..logged.size { lifetimes[message] += 1 }
  }

  lifetimes
}

fn moment_after(lifetime: Int, events: [Event]) -> Text {
  if lifetime < events.size { return "line {events[lifetime].line_number}" }
  if lifetime == events.size { "end" } else { "never" }
}

// Returns the list of early losses and the table of levels.
fn early_losses(events: [Event], limits: GivenLimits, lowest: LevelIndex) -> (Text, Text) {
  logged = logged_in(events)
  (old_twin, new_twin) = twins(events, limits)
  in_old = old_twin.lifetimes(events, logged)
  in_new = new_twin.lifetimes(events, logged)
  all = List.filled_by(logged.size, index => index)

  lost = all.filter(index => logged[index].level() >= lowest and in_new[index] < in_old[index])
  var listing =
    "Lost early at {levels[lowest]} or above: {count_of(lost.map(index => copy logged[index]))}"
  for index in lost {
    listing.add("\n  line {logged[index].number}: {logged[index].line.trim_suffix("\n")}")
    listing.add(
      "  (new: {moment_after(in_new[index], events)}, old: {moment_after(in_old[index], events)})"
    )
  }

  var rows = "  level  messages  old lost  new lost  lost early"
  for level, label in levels {
    these = all.filter(index => logged[index].level() == level)
    rows.add("\n  {label.pad_end(5)}")
    for (count, width) in [
      (these.size, 10),
      (these.count(index => in_old[index] <= events.size), 10),
      (these.count(index => in_new[index] <= events.size), 10),
      (these.count(index => in_new[index] < in_old[index]), 12),
    ] {
      rows.add("{count}".pad_start(width))
    }
  }

  (listing, rows)
}

fn expect_modeled_folders(events: [Event], limits: GivenLimits) {
  expect old_folder() == models.old_folder(limits.settings(), events)
  expect new_folder() == models.new_folder(limits.policy(), events)
}

// Checks the folders against the models, and the report against what can be read in the folders.
pub fn expect_true_report(source: Str, limits: GivenLimits) {
  events = script.parse(source)
  logged = logged_in(events)
  with_script(source, () => {
    outcome = run_command("script --out out {limits.options()}")
    expect outcome.exit_code == 0 and outcome.stderr == ""
    expect_modeled_folders(events, limits)

    sections = outcome.stdout.split_text("\n\n").list()
    expect sections.size == 5
    expect "{sections[0]}\n"
      == "Rehearsed {logged.size.with_noun("message", "messages")} and {(events.size - logged.size).with_noun("restart", "restarts")}.\n"
        + clock_warning(events)

    (old_twin, new_twin) = twins(events, limits)
    expect sections[1] == first_difference(old_twin, new_twin, logged)
    old_twin.expect_totals(sections[2], logged)
    new_twin.expect_totals(sections[3], logged)
    old_twin.expect_file_table(sections[2], events, logged)
    new_twin.expect_file_table(sections[3], events, logged)
    expect sections[4]
      == lost_by_both(logged)
        + lost_alone("the old logger", old_folder(), new_folder(), logged)
        + lost_alone("the new policy", new_folder(), old_folder(), logged)
  })
}

fn suggested_limits(report: Str) -> (Int, Int) {
  words = report.words().list().last_items(4)
  (
    words[0].to_int() else panic("bytes are suggested"),
    words[2].to_int() else panic("days are suggested"),
  )
}

// Checks the verdict against the models, and that --protect changes nothing else.
pub fn expect_true_verdict(source: Str, limits: GivenLimits, lowest: LevelIndex) {
  events = script.parse(source)
  options = limits.options()
  if logged_in(events).is_empty() {
    return expect_refused(source, "{options} --protect {levels[lowest]}", no_messages)
  }

  with_script(source, () => {
    outcome = run_command("script --out out {options} --protect {levels[lowest]}")
    expect_modeled_folders(events, limits)

    sections = outcome.stdout.split_text("\n\n").list()
    plain = run_command("script --out plain {options}").stdout
      .split_text("\n\n")
      .map(section => "{section}")
    expect sections.size == 7 and outcome.stderr == ""
    expect sections[..4].join("\n\n") == plain[..4].join("\n\n")

    (listing, rows) = early_losses(events, limits, lowest)
    expect sections[4] == listing
    expect sections[5] == rows
    passes = listing.ends_with("or above: none")
    expect outcome.exit_code == if passes { 0 } else { 3 }
    (bytes, days) = suggested_limits(outcome.stdout)
    word = if passes { "PASS" } else { "FAIL" }
    expect sections[6]
      == clock_warning(events)
        + "Smallest limits that pass: --new-keep-bytes {bytes} --new-keep-days {days}\n{word}\n"
  })
}

// Reruns the command with the limits that it suggests, and with less.
pub fn expect_smallest_limits(source: Str, limits: GivenLimits, level: Str) {
  options = "{limits.options()} --protect {level}"
  if logged_in(script.parse(source)).is_empty() {
    return expect_refused(source, options, no_messages)
  }

  with_script(source, () => {
    (bytes, days) = suggested_limits(run_command("script --out out {options}").stdout)
    reruns: List<(Int, Int?, Int)> = [
      (bytes, days, 0),
      (bytes, none, 0),
      (bytes - 1, days, 3),
      (bytes - 1, none, 3),
      (bytes, days - 1, 3),
    ]

    for index, (keep_bytes, keep_days, exit_code) in reruns {
      if keep_bytes < 0 or keep_days == -1 { continue }
      tried = GivenLimits { ..limits, keep_bytes, keep_days }
      rerun = run_command("script --out out-{index} {tried.options()} --protect {level}")
      expect rerun.exit_code == exit_code
      expect suggested_limits(rerun.stdout) == (bytes, days)
    }
  })
}
