// Finds where two histories part.
import ./history { LogFile }

// Both count from 0, and `file` counts pruned files too.
pub data Place { file: Size, line: Size }

fn line_count(files: [LogFile], file: Size) -> Size {
  if file < files.size { files[file].entries.size } else { 0 }
}

// Whether both have the same line there, or neither has a line there.
fn agree_at(a: [LogFile], b: [LogFile], file: Size, line: Size) -> Bool {
  if line >= line_count(a, file) or line >= line_count(b, file) {
    return line >= line_count(a, file) and line >= line_count(b, file)
  }

  a[file].entries[line].written.line == b[file].entries[line].written.line
}

spec fn same_file(a: [LogFile], b: [LogFile], file: Size) -> Bool {
  line_count(a, file) == line_count(b, file) and every line in 0..line_count(a, file) {
    a[file].entries[line].written.line == b[file].entries[line].written.line
  }
}

// Pairs the files in the order that they were started, since their names never match.
pub fn first_difference(a: [LogFile], b: [LogFile]) -> Place? {
  claim if result is some(place) {
    not same_file(a, b, place.file)
      and not agree_at(a, b, place.file, place.line)
      and (every file in 0..place.file { same_file(a, b, file) })
      and every line in 0..place.line { agree_at(a, b, place.file, line) }
  } else {
    every file in 0..max(a.size, b.size) { same_file(a, b, file) }
  }

  for file in 0..max(a.size, b.size) {
    for line in 0..max(line_count(a, file), line_count(b, file)) {
      if not agree_at(a, b, file, line) { return Place { file, line } }
    }
  }

  none
}
