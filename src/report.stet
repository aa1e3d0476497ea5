// Words the outcome of a rehearsal.
import printf
import time
import unicode
import ./audit { Accepted, Audited }
import ./changes { Cause }
import ./compare { Place }
import ./history { Step }
import ./losses { Losses, Span }
import ./protection { Tally, Verdict }
import ./retention { Reason }
import ./script { Event }
import ./setbacks

// One logger's part in the rehearsal.
pub type Side { folder: Text, pub readonly audited: Audited, losses: Losses }

pub fn Side.new(folder: Str, take audited: Audited) -> Side {
  lost = losses.of(audited.history, audited.terms.summaries)
  Side { folder, audited, losses: lost }
}

fn messages(count: Int) -> Text { count.with_noun("message", "messages") }

// A message's text comes from the script, so it could hold anything that a terminal acts on.
fn shown(line: Str) -> Text { printf.replace_control_chars(line.trim_suffix("\n")) }

// The script lines of the messages in `first..end`, of which there's at least one.
fn script_lines(accepted: [Accepted], first: Int, end: Int) -> Text {
  from = accepted[first].line_number
  to = accepted[end - 1].line_number
  if from == to { "line {from}" } else { "lines {from}-{to}" }
}

fn script_time(at: Moment) -> Text { "{time.date(at)} {time.time_of_day(at)}" }

// Returns a line, or nothing if the clock never goes back.
fn clock_warning(events: [Event]) -> Text {
  found = setbacks.find(events) else return ""
  longest = found.longest
  "Warning: the clock goes back {found.count.with_noun("time", "times")},"
    + " furthest at script line {longest.line_number},"
    + " from {script_time(longest.from)} to {script_time(longest.to)}.\n"
}

// Returns none for a file that was pruned.
fn Side.path_of(self, file: Int) -> Text? {
  name = try @audited.names.get(file - @audited.history.prunings.size)
  "{@folder}/{name}"
}

fn Side.describe(self, place: Place, accepted: [Accepted]) -> Text {
  file = @audited.history.files.get(place.file) else return "  {@folder} has no such file.\n"
  path = @path_of(place.file) else "{@folder} (since pruned)"
  entry = file.entries.get(place.line) else return "  {path} ends before that line.\n"
  source = script_lines(accepted, entry.first_message, entry.end_message)
  "  {path} has this, from script {source}:\n    {shown(entry.written.line)}\n"
}

fn lines_differ(old_side: Side, new_side: Side, place: Place, accepted: [Accepted]) -> Text {
  "first differ in file {place.file + 1}, at line {place.line + 1}.\n"
    + old_side.describe(place, accepted)
    + new_side.describe(place, accepted)
}

fn one_survives(old_side: Side, new_side: Side, file: Size) -> Text {
  path = old_side.path_of(file) else new_side.path_of(file) else panic("one of them kept the file")
  "first differ in file {file + 1}, which survives only as {path}.\n"
}

fn difference(old_side: Side, new_side: Side, accepted: [Accepted]) -> Text {
  match compare.first_difference(old_side.audited.history, new_side.audited.history) {
    none => "The files don't differ, apart from their names.\n"
    some(:lines(place)) => "The files {lines_differ(old_side, new_side, place, accepted)}"
    some(:pruning(file, none)) =>
      "The same lines were written, but the files {one_survives(old_side, new_side, file)}"
    some(:pruning(file, some(later))) => "The files {one_survives(old_side, new_side, file)}"
      + "Their lines {lines_differ(old_side, new_side, later, accepted)}"
  }
}

fn Side.totals(self) -> Text {
  var in_full = 0, repeats = 0
  for file in @audited.history.files {
    in_full += file.entries.count(entry => entry.written.repeats is none)
    repeats += file.entries.sum(entry => entry.written.repeats else 0)
  }

  total = in_full + repeats
  kept = total - @losses.total
  "{@folder}: {in_full.with_commas()} written in full + {repeats.with_commas()} counted as repeats"
    + " = {messages(total)}; {kept.with_commas()} kept, {@losses.total.with_commas()} lost\n"
}

table cause_words(cause: Cause) -> Str {
  :first_line => "first line"
  :size       => "size limit"
  :day        => "day change"
  :restart    => "restart"
}

table reason_words(reason: Reason) -> Str {
  :too_old => "too old"
  :no_room => "no room"
}

fn pruning_words(audited: Audited, file: Int) -> Text {
  pruning = audited.history.prunings[file]
  when = match pruning.step {
    :line(number) => "script line {number}"
    :end => "the script's end"
  }

  cause = cause_words(audited.history.files[pruning.open_file].cause)
  match retention.reason(audited.terms.limits, audited.extents, file, pruning.open_file) {
    some(reason) => "pruned at {when} ({cause}, {reason_words(reason)})"
    none => "pruned at {when} ({cause})"
  }
}

fn indented_table(rows: [List<Text>], alignments: [unicode.Align]) -> Text {
  unicode.format_table(rows, alignments).lines().map(row => "  {row}\n").join("")
}

fn Side.file_table(self, accepted: [Accepted]) -> Text {
  history = @audited.history
  if history.files.is_empty() { return "" }

  var rows: List<List<Text>> = [["file", "started by", "lines", "bytes", "script", "now"]]
  for index, file in history.files {
    rows.push([
      "{index + 1}",
      cause_words(file.cause),
      "{file.entries.size}",
      "{file.entries.sum(entry => entry.written.line.size)}",
      script_lines(accepted, file.first_message, file.end_message),
      @path_of(index) else pruning_words(@audited, index),
    ])
  }

  indented_table(rows, [:right, :left, :right, :right])
}

fn lost_by_both(span: Span, accepted: [Accepted]) -> Text {
  if span.size() == 0 { return "Lost by both: none\n" }
  source = script_lines(accepted, span.first, span.end)
  "Lost by both: {messages(span.size())}, from script {source}\n"
}

fn listed(message: Accepted, note: Str) -> Text {
  "  line {message.line_number}: {shown(message.line)}{note}\n"
}

// Lists the messages that this side lost and the other kept.
fn Side.lost_alone(self, title: Str, span: Span, accepted: [Accepted]) -> Text {
  if span.size() == 0 { return "Lost only by {title}: none\n" }

  var listing = "Lost only by {title}: {messages(span.size())}\n"
  for index in span.first..span.end {
    note = if index >= @losses.pruned { "  (its count is kept, but not its text)" } else { "" }
    listing.add(listed(accepted[index], note))
  }

  listing
}

fn final_losses(old_side: Side, new_side: Side, accepted: [Accepted]) -> Text {
  shares = losses.share(old_side.audited, new_side.audited)
  lost_by_both(shares.both, accepted)
    + old_side.lost_alone("the old logger", shares.only_old, accepted)
    + new_side.lost_alone("the new policy", shares.only_new, accepted)
}

fn step_words(step: Step?) -> Text {
  match step {
    some(:line(number)) => "line {number}"
    some(:end) => "end"
    none => "never"
  }
}

fn lost_early(verdict: Verdict, accepted: [Accepted]) -> Text {
  title = "Lost early at {verdict.lowest.label} or above"
  if verdict.lost_early.is_empty() { return "{title}: none\n" }

  var listing = "{title}: {messages(verdict.lost_early.size)}\n"
  for loss in verdict.lost_early {
    note = "  (new: {step_words(loss.by_new)}, old: {step_words(loss.by_old)})"
    listing.add(listed(accepted[loss.message], note))
  }

  listing
}

fn level_table(tallies: [Tally]) -> Text {
  var rows: List<List<Text>> = [["level", "messages", "old lost", "new lost", "lost early"]]
  for tally in tallies {
    rows.push([
      tally.level.label,
      "{tally.messages}",
      "{tally.old_lost}",
      "{tally.new_lost}",
      "{tally.lost_early}",
    ])
  }

  indented_table(rows, [:left, :right, :right, :right, :right])
}

fn conclusion(verdict: Verdict) -> Text {
  "Smallest limits that pass: --new-keep-bytes {verdict.smallest.keep_bytes}"
    + " --new-keep-days {verdict.smallest.keep_days}\n"
    + if verdict.passes() { "PASS\n" } else { "FAIL\n" }
}

// `verdict` is none if no level is protected.
pub fn text(
  old_side: Side,
  new_side: Side,
  events: [Event],
  accepted: [Accepted],
  verdict: Verdict?,
) -> Text {
  restarts = events.count(event => event.action is :restart).with_noun("restart", "restarts")
  warning = clock_warning(events)
  var sections: List<Text> = [
    "Rehearsed {messages(accepted.size)} and {restarts}.\n{warning}",
    difference(old_side, new_side, accepted),
    old_side.totals() + old_side.file_table(accepted),
    new_side.totals() + new_side.file_table(accepted),
  ]

  match verdict {
    none => sections.push(final_losses(old_side, new_side, accepted))
    some(given) => sections.append([
      lost_early(given, accepted),
      level_table(given.tallies),
      warning + conclusion(given),
    ])
  }

  sections.join("\n")
}
