// Checks a logger's history against the script and against its folder. Nothing can be proved about
// the C logger, so both loggers are held to the rules here, on every run.
import ./changes { StoredFile }
import ./history { Entry, History, Violation }
import ./line_format { Line, LineFormat }
import ./script { Event, Message }

// A message from the script, and the line that it has when it's written in full.
pub data Accepted { line_number: Int, message: Message, line: Line }

// A history that has passed the audit. `names` are those of its kept files, oldest first.
pub type Audited { pub readonly history: History, pub readonly names: List<Text> }

pub fn accepted_messages(events: [Event]) -> List<Accepted> {
  var accepted = List<Accepted>()
  for event in events {
    :log(message) = event.action else continue
    line = LineFormat.format(event.at, message.level.label, message.text)
    accepted.push(Accepted { line_number: event.line_number, message, line })
  }

  accepted
}

fn check_entry(entry: Entry, accepted: [Accepted]) {
  if entry.written.repeats is none {
    if entry.written.line != accepted[entry.first_message].line { fail Violation.wrong_line }
    return
  }

  repeated = accepted.get(entry.first_message - 1) else fail Violation.wrong_repeat
  counted = accepted[entry.first_message..entry.end_message]
  if counted.any(repeat => repeat.message != repeated.message) { fail Violation.wrong_repeat }
}

// A history holds whole lines, so this also finds a line that's split between files.
fn check_folder(history: History, stored: [StoredFile]) {
  kept = history.kept_files()
  if stored.size != kept.size { fail Violation.wrong_files }
  for index, file in kept {
    if stored[index].contents != file.contents().bytes { fail Violation.wrong_files }
  }
}

// `stored` is what the logger's folder holds, oldest first.
pub fn check(take history: History, accepted: [Accepted], stored: [StoredFile]) -> Audited {
  if history.message_count != accepted.size { fail Violation.wrong_count }
  for file in history.files {
    for entry in file.entries { check_entry(entry, accepted) }
  }

  check_folder(history, stored)
  Audited { history, names: stored.map(file => copy file.name) }
}
