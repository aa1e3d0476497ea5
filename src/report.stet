// Words the outcome of a rehearsal.
import printf
import ./audit { Accepted, Audited }
import ./compare { Losses, Place, Summaries }

// One logger's part in the rehearsal.
pub type Side { folder: Text, audited: Audited, losses: Losses }

pub fn Side.new(folder: Str, take audited: Audited, summaries: Summaries) -> Side {
  losses = compare.losses(audited.history, summaries)
  Side { folder, audited, losses }
}

fn messages(count: Int) -> Text { count.with_noun("message", "messages") }

// A message's text comes from the script, so it could hold anything that a terminal acts on.
fn shown(line: Str) -> Text { printf.replace_control_chars(line.trim_suffix("\n")) }

// The script lines of the messages in `first..end`, of which there's at least one.
fn script_lines(accepted: [Accepted], first: Int, end: Int) -> Text {
  from = accepted[first].line_number
  to = accepted[end - 1].line_number
  if from == to { "line {from}" } else { "lines {from}-{to}" }
}

// Returns none for a file that was pruned.
fn Side.path_of(self, file: Int) -> Text? {
  name = try @audited.names.get(file - @audited.history.prunings.size)
  "{@folder}/{name}"
}

fn Side.describe(self, place: Place, accepted: [Accepted]) -> Text {
  file = @audited.history.files.get(place.file) else return "  {@folder} has no such file.\n"
  path = @path_of(place.file) else "{@folder} (since pruned)"
  entry = file.entries.get(place.line) else return "  {path} ends before that line.\n"
  source = script_lines(accepted, entry.first_message, entry.end_message)
  "  {path} has this, from script {source}:\n    {shown(entry.written.line)}\n"
}

fn difference(before: Side, after: Side, accepted: [Accepted]) -> Text {
  old_history = before.audited.history
  new_history = after.audited.history
  if compare.first_difference(old_history.files, new_history.files) is some(place) {
    return "The files first differ in file {place.file + 1}, at line {place.line + 1}.\n"
      + before.describe(place, accepted)
      + after.describe(place, accepted)
  }

  file = min(old_history.prunings.size, new_history.prunings.size)
  if old_history.prunings.size == new_history.prunings.size {
    return "The files don't differ, apart from their names.\n"
  }

  path = before.path_of(file) else after.path_of(file) else panic("one of them kept the file")
  "The same lines were written, but the files first differ in file {file + 1}, which survives only as {path}.\n"
}

fn Side.totals(self) -> Text {
  var in_full = 0, repeats = 0
  for file in @audited.history.files {
    in_full += file.entries.count(entry => entry.written.repeats is none)
    repeats += file.entries.sum(entry => entry.written.repeats else 0)
  }

  total = in_full + repeats
  "{@folder}: {in_full} written in full + {repeats} counted as repeats = {messages(total)}; "
    + "{total - @losses.total} kept, {@losses.total} lost\n"
}

pub fn text(before: Side, after: Side, accepted: [Accepted], restart_count: Int) -> Text {
  restarts = restart_count.with_noun("restart", "restarts")
  sections = [
    "Rehearsed {messages(accepted.size)} and {restarts}.\n",
    difference(before, after, accepted),
    before.totals(),
    after.totals(),
  ]
  sections.join("\n")
}
