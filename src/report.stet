// Words the outcome of a rehearsal.
import printf
import time
import unicode
import ./audit { Accepted, Audited }
import ./changes { Cause }
import ./compare { Place }
import ./history { Step }
import ./losses { Span }
import ./overview { Overview }
import ./protection { Tally, Verdict }
import ./retention { Reason }
import ./setbacks { Setbacks }

fn messages(count: Int) -> Text { count.with_noun("message", "messages") }

// A message's text comes from the script, so it could hold anything that a terminal acts on.
fn shown(line: Str) -> Text { printf.replace_control_chars(line.trim_suffix("\n")) }

// The script lines of the messages in `first..end`, of which there's at least one.
fn script_lines(accepted: [Accepted], first: Int, end: Int) -> Text {
  from = accepted[first].line_number
  to = accepted[end - 1].line_number
  if from == to { "line {from}" } else { "lines {from}-{to}" }
}

fn script_time(at: Moment) -> Text { "{time.date(at)} {time.time_of_day(at)}" }

// Returns a line, or nothing if the clock never goes back.
fn clock_warning(setbacks: Setbacks?) -> Text {
  found = setbacks else return ""
  longest = found.longest
  "Warning: the clock goes back {found.count.with_noun("time", "times")},"
    + " furthest at script line {longest.line_number},"
    + " from {script_time(longest.from)} to {script_time(longest.to)}.\n"
}

// Returns none for a file that was pruned.
fn path_of(side: Audited, file: Int) -> Text? {
  name = try side.names.get(file - side.history.prunings.size)
  "{side.terms.folder}/{name}"
}

fn describe(side: Audited, place: Place, accepted: [Accepted]) -> Text {
  file = side.history.files.get(place.file) else return "  {side.terms.folder} has no such file.\n"
  path = path_of(side, place.file) else "{side.terms.folder} (since pruned)"
  entry = file.entries.get(place.line) else return "  {path} ends before that line.\n"
  source = script_lines(accepted, entry.first_message, entry.end_message)
  "  {path} has this, from script {source}:\n    {shown(entry.written.line)}\n"
}

fn lines_differ(old_side: Audited, new_side: Audited, place: Place, accepted: [Accepted]) -> Text {
  "first differ in file {place.file + 1}, at line {place.line + 1}.\n"
    + describe(old_side, place, accepted)
    + describe(new_side, place, accepted)
}

fn one_survives(old_side: Audited, new_side: Audited, file: Size) -> Text {
  path =
    path_of(old_side, file) else path_of(new_side, file) else panic("one of them kept the file")
  "first differ in file {file + 1}, which survives only as {path}.\n"
}

fn difference(old_side: Audited, new_side: Audited, accepted: [Accepted]) -> Text {
  match compare.first_difference(old_side.history, new_side.history) {
    none => "The files don't differ, apart from their names.\n"
    some(:lines(place)) => "The files {lines_differ(old_side, new_side, place, accepted)}"
    some(:pruning(file, none)) =>
      "The same lines were written, but the files {one_survives(old_side, new_side, file)}"
    some(:pruning(file, some(later))) => "The files {one_survives(old_side, new_side, file)}"
      + "Their lines {lines_differ(old_side, new_side, later, accepted)}"
  }
}

fn totals(side: Audited) -> Text {
  var in_full = 0, repeats = 0
  for file in side.history.files {
    in_full += file.entries.count(entry => entry.written.repeats is none)
    repeats += file.entries.sum(entry => entry.written.repeats else 0)
  }

  total = in_full + repeats
  lost = losses.of(side).total
  kept = total - lost
  "{side.terms.folder}: {in_full.with_commas()} written in full"
    + " + {repeats.with_commas()} counted as repeats = {messages(total)};"
    + " {kept.with_commas()} kept, {lost.with_commas()} lost\n"
}

table cause_words(cause: Cause) -> Str {
  :first_line => "first line"
  :size       => "size limit"
  :day        => "day change"
  :restart    => "restart"
}

table reason_words(reason: Reason) -> Str {
  :too_old => "too old"
  :no_room => "no room"
}

fn pruning_words(side: Audited, file: Int) -> Text {
  pruning = side.history.prunings[file]
  when = match pruning.step {
    :line(number) => "script line {number}"
    :end => "the script's end"
  }

  cause = cause_words(side.history.files[pruning.open_file].cause)
  match retention.reason(side.terms.limits, side.extents, file, pruning.open_file) {
    some(reason) => "pruned at {when} ({cause}, {reason_words(reason)})"
    none => "pruned at {when} ({cause})"
  }
}

fn indented_table(rows: [List<Text>], alignments: [unicode.Align]) -> Text {
  unicode.format_table(rows, alignments).lines().map(row => "  {row}\n").join("")
}

fn file_table(side: Audited, accepted: [Accepted]) -> Text {
  history = side.history
  if history.files.is_empty() { return "" }

  var rows: List<List<Text>> = [["file", "started by", "lines", "bytes", "script", "now"]]
  for index, file in history.files {
    rows.push([
      "{index + 1}",
      cause_words(file.cause),
      "{file.entries.size}",
      "{file.entries.sum(entry => entry.written.line.size)}",
      script_lines(accepted, file.first_message, file.end_message),
      path_of(side, index) else pruning_words(side, index),
    ])
  }

  indented_table(rows, [:right, :left, :right, :right])
}

fn lost_by_both(span: Span, accepted: [Accepted]) -> Text {
  if span.size() == 0 { return "Lost by both: none\n" }
  source = script_lines(accepted, span.first, span.end)
  "Lost by both: {messages(span.size())}, from script {source}\n"
}

fn listed(message: Accepted, note: Str) -> Text {
  "  line {message.line_number}: {shown(message.line)}{note}\n"
}

// A title and a count of messages, and then a row for each of them.
fn listing(title: Str, count: Size, row: fn(Size) -> Text) -> Text {
  if count == 0 { return "{title}: none\n" }

  var lines = "{title}: {messages(count)}\n"
  for index in 0..count { lines.add(row(index)) }
  lines
}

// Lists the messages that this side lost and the other kept.
fn lost_alone(side: Audited, name: Str, span: Span, accepted: [Accepted]) -> Text {
  pruned = losses.of(side).pruned
  listing("Lost only by {name}", span.size(), index => {
    message = span.first + index
    note = if message >= pruned { "  (its count is kept, but not its text)" } else { "" }
    listed(accepted[message], note)
  })
}

fn final_losses(old_side: Audited, new_side: Audited, accepted: [Accepted]) -> Text {
  shares = losses.share(old_side, new_side)
  lost_by_both(shares.both, accepted)
    + lost_alone(old_side, "the old logger", shares.only_old, accepted)
    + lost_alone(new_side, "the new policy", shares.only_new, accepted)
}

fn step_words(step: Step?) -> Text {
  match step {
    some(:line(number)) => "line {number}"
    some(:end) => "end"
    none => "never"
  }
}

fn lost_early(verdict: Verdict, accepted: [Accepted]) -> Text {
  listing("Lost early at {verdict.lowest.label} or above", verdict.lost_early.size, index => {
    loss = verdict.lost_early[index]
    note = "  (new: {step_words(loss.by_new)}, old: {step_words(loss.by_old)})"
    listed(accepted[loss.message], note)
  })
}

fn level_table(tallies: [Tally]) -> Text {
  var rows: List<List<Text>> = [["level", "messages", "old lost", "new lost", "lost early"]]
  for tally in tallies {
    rows.push([
      tally.level.label,
      "{tally.messages}",
      "{tally.old_lost}",
      "{tally.new_lost}",
      "{tally.lost_early}",
    ])
  }

  indented_table(rows, [:left, :right, :right, :right, :right])
}

fn conclusion(verdict: Verdict) -> Text {
  "Smallest limits that pass: --new-keep-bytes {verdict.smallest.keep_bytes}"
    + " --new-keep-days {verdict.smallest.keep_days}\n"
    + if verdict.passes() { "PASS\n" } else { "FAIL\n" }
}

// `verdict` is none if no level is protected.
pub fn text(
  overview: Overview,
  old_side: Audited,
  new_side: Audited,
  accepted: [Accepted],
  verdict: Verdict?,
) -> Text {
  restarts = overview.restarts.with_noun("restart", "restarts")
  warning = clock_warning(overview.setbacks)
  var sections: List<Text> = [
    "Rehearsed {messages(accepted.size)} and {restarts}.\n{warning}",
    difference(old_side, new_side, accepted),
    totals(old_side) + file_table(old_side, accepted),
    totals(new_side) + file_table(new_side, accepted),
  ]

  match verdict {
    none => sections.push(final_losses(old_side, new_side, accepted))
    some(given) => sections.append([
      lost_early(given, accepted),
      level_table(given.tallies),
      warning + conclusion(given),
    ])
  }

  sections.join("\n")
}
