// Checks a logger's history against the script, its limits and its folder. Nothing can be proved
// about the C logger, so both loggers are held to the rules here, on every run.
import time
import ./changes { StoredFile, Summaries }
import ./history { Entry, History, WrittenFile, Violation }
import ./line_format { Line, LineFormat }
import ./retention { Extent, Limits }
import ./script { Event, Message }

const date_size = "2027-01-06".size
const time_size = "2027-01-06 09:00:00 ".size
const header_size = "2027-01-06 09:00:00 ERROR ".size

// A message from the script, and the line that it has when it's written in full.
pub data Accepted { line_number: Int, message: Message, line: Line }

// Where a logger writes, and what it's held to.
pub data Terms { folder: Text, summaries: Summaries, limits: Limits }

// One logger's side of the rehearsal, once it has passed the audit. `names` are those of its kept
// files, oldest first, and `extents` those of all its files.
pub type Audited {
  pub readonly history: History,
  pub readonly terms: Terms,
  pub readonly names: List<Text>,
  pub readonly extents: List<Extent>,
}

pub fn accepted_messages(events: [Event]) -> List<Accepted> {
  claim result.size == events.count(event => event.action is :log(_))

  var accepted = List<Accepted>()
  for event in events {
    :log(message) = event.action else continue
    line = LineFormat.format(event.at, message.level.label, message.text)
    accepted.push(Accepted { line_number: event.line_number, message, line })
  }

  accepted
}

// Whether the line itself tells a reader of `count` repeats that end with `last`. The wording is
// spelled out again here, since a slip in a logger's own would otherwise pass.
fn is_summary(line: Line, summaries: Summaries, count: Int, last: Accepted) -> Bool {
  label = last.message.level.label
  match summaries {
    :count_only => {
      // It's dated when it's written, so only what follows the time is known.
      noun = if count == 1 { "time" } else { "times" }
      words = "{label.pad_end(5)} last message repeated {count} {noun}\n"
      line.size == time_size + words.size and line.ends_with(words)
    }
    :count_and_message =>
      line == "{last.line[..time_size]}REPEAT {count} more: {label} {last.line[header_size..]}"
  }
}

// Whether the entry is its message's own line, or counts only repeats of the message before it.
pub spec fn is_faithful(entry: Entry, accepted: [Accepted]) -> Bool {
  entry.first_message < entry.end_message <= accepted.size
    and if entry.written.repeats is none {
      entry.written.line == accepted[entry.first_message].line
    } else {
      entry.first_message > 0 and every repeat in entry.first_message..entry.end_message {
        accepted[repeat].message == accepted[repeat - 1].message
      }
    }
}

// Whether the history's lines and counts stand for just these messages.
pub spec fn accounts_for(history: History, accepted: [Accepted]) -> Bool {
  history.message_count == accepted.size and every file in history.files {
    every entry in file.entries { is_faithful(entry, accepted) }
  }
}

fn check_entry(entry: Entry, summaries: Summaries, accepted: [Accepted]) {
  if entry.written.repeats is none {
    if entry.written.line != accepted[entry.first_message].line { fail Violation.wrong_line }
    return
  }

  repeated = accepted.get(entry.first_message - 1) else fail Violation.wrong_repeat
  counted = accepted[entry.first_message..entry.end_message]
  if counted.any(repeat => repeat.message != repeated.message) { fail Violation.wrong_repeat }
  if not is_summary(entry.written.line, summaries, counted.size, counted[counted.size - 1]) {
    fail Violation.wrong_summary
  }
}

// A file is from the day that its first line gives. Its levels are taken from the script, so that a
// logger which misreads its own lines is caught.
fn extent_of(file: WrittenFile, accepted: [Accepted]) -> Extent {
  first = file.entries.first() else fail Violation.empty_file
  day = time.Date.parse(first.written.line.first_bytes(date_size)) else fail Violation.wrong_line
  messages = accepted[file.first_message..file.end_message]
  Extent {
    day: day.day_number(),
    size: file.entries.sum(entry => entry.written.line.size),
    holds_error: messages.any(each => each.message.level is :error),
  }
}

fn check_pruning(history: History, extents: [Extent], limits: Limits) {
  match retention.assess(limits, extents, history.prunings) {
    :within_limits => {}
    :pruned_too_much => fail Violation.pruned_too_much
    :kept_too_much => fail Violation.kept_too_much
  }
}

spec fn holds_kept_files(history: History, stored: [StoredFile]) -> Bool {
  history.prunings.size + stored.size == history.files.size and every index, file in stored {
    file.contents == history.files[history.prunings.size + index].contents().bytes
  }
}

// A history holds whole lines, so this also finds a line that's split between files.
fn check_folder(history: History, stored: [StoredFile]) {
  kept = history.kept_files()
  if stored.size != kept.size { fail Violation.wrong_files }
  for index, file in kept {
    if stored[index].contents != file.contents().bytes { fail Violation.wrong_files }
  }
}

// `stored` is what the logger's folder holds, oldest first.
pub fn check(
  take history: History,
  terms: Terms,
  accepted: [Accepted],
  stored: [StoredFile],
) -> Audited {
  claim if succeeds { accounts_for(result.history, accepted) }
  claim if succeeds { result.history == old history and result.terms == terms }

  // Nothing passes unless its pruning was found to be within its limits, and its folder compared.
  claim if succeeds {
    any retention.assess(limits, extents, prunings) returned finding {
      limits == terms.limits
        and extents == result.extents
        and prunings == result.history.prunings
        and finding is :within_limits
    }
  }

  claim if succeeds { holds_kept_files(result.history, stored) }

  // A file counts as holding an ERROR just when one of its lines stands for one.
  claim if succeeds {
    every index, file in result.history.files {
      result.extents[index].holds_error == any message in file.first_message..file.end_message {
        accepted[message].message.level is :error
      }
    }
  }

  if history.message_count != accepted.size { fail Violation.wrong_count }
  for file in history.files {
    for entry in file.entries { check_entry(entry, terms.summaries, accepted) }
  }

  extents = history.files.map(file => extent_of(file, accepted))
  check_pruning(history, extents, terms.limits)
  check_folder(history, stored)
  Audited { history, terms, names: stored.map(file => copy file.name), extents }
}
