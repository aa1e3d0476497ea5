// Finds where two histories part, and which messages each has lost.
import ./changes { Summaries }
import ./history { History, LogFile }

// Both count from 0, and `file` counts pruned files too.
pub data Place { file: Size, line: Size }

fn line_count(files: [LogFile], file: Size) -> Size {
  if file < files.size { files[file].entries.size } else { 0 }
}

// Whether both have the same line there, or neither has a line there.
fn agree_at(a: [LogFile], b: [LogFile], file: Size, line: Size) -> Bool {
  if line >= line_count(a, file) or line >= line_count(b, file) {
    return line >= line_count(a, file) and line >= line_count(b, file)
  }

  a[file].entries[line].written.line == b[file].entries[line].written.line
}

spec fn same_file(a: [LogFile], b: [LogFile], file: Size) -> Bool {
  line_count(a, file) == line_count(b, file) and every line in 0..line_count(a, file) {
    a[file].entries[line].written.line == b[file].entries[line].written.line
  }
}

// Pairs the files in the order that they were started, since their names never match.
pub fn first_difference(a: [LogFile], b: [LogFile]) -> Place? {
  claim if result is some(place) {
    not same_file(a, b, place.file)
      and not agree_at(a, b, place.file, place.line)
      and (every file in 0..place.file { same_file(a, b, file) })
      and every line in 0..place.line { agree_at(a, b, place.file, line) }
  } else {
    every file in 0..max(a.size, b.size) { same_file(a, b, file) }
  }

  for file in 0..max(a.size, b.size) {
    for line in 0..max(line_count(a, file), line_count(b, file)) {
      if not agree_at(a, b, file, line) { return Place { file, line } }
    }
  }

  none
}

// Pruning takes the oldest files, so a logger always loses its first so many messages.
pub data Losses {
  pruned: Size,  // how many were in pruned files
  total: Size,   // those, and any whose count was kept with nothing to say what it counts
}

pub fn losses(history: History, summaries: Summaries) -> Losses {
  oldest = history.kept_files().first()?.entries.first()
    else return Losses { pruned: history.message_count, total: history.message_count }

  is_orphan = oldest.written.repeats is not none and summaries is :count_only
  Losses {
    pruned: oldest.first_message,
    total: if is_orphan { oldest.end_message } else { oldest.first_message },
  }
}
