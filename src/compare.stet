// Finds where two histories part.
import ./history { History, WrittenFile }
import ./line_format { Line }

// Both count from 0, and `file` counts pruned files too.
pub data Place { file: Size, line: Size }

fn line_count(files: [WrittenFile], file: Size) -> Size {
  if file < files.size { files[file].entries.size } else { 0 }
}

// Whether both have the same line there, or neither has a line there.
fn agree_at(a: [WrittenFile], b: [WrittenFile], file: Size, line: Size) -> Bool {
  if line >= line_count(a, file) or line >= line_count(b, file) {
    return line >= line_count(a, file) and line >= line_count(b, file)
  }

  a[file].entries[line].written.line == b[file].entries[line].written.line
}

// The claim has its own terms, so that a slip in the helpers above can't change it too.
spec fn line_at(files: [WrittenFile], file: Int, line: Int) -> Line? {
  files.get(file)?.entries.get(line)?.written.line
}

// Pairs the files in the order that they were started, since their names never match.
fn first_unequal_line(a: [WrittenFile], b: [WrittenFile]) -> Place? {
  claim if result is some(place) {
    line_at(a, place.file, place.line) != line_at(b, place.file, place.line)
  }

  // They agree everywhere before that place, or everywhere if there's none.
  claim every file: Size {
    every line: Size {
      line_at(a, file, line) == line_at(b, file, line)
        or (result is some(place)
          and (place.file < file or (place.file == file and place.line <= line)))
    }
  }

  for file in 0..max(a.size, b.size) {
    for line in 0..max(line_count(a, file), line_count(b, file)) {
      if not agree_at(a, b, file, line) { return Place { file, line } }
    }
  }

  none
}

pub type Difference =
  | lines(Place)
  // Just one logger pruned the file, whose lines are the same.
  | pruning(file: Size, later: Place?)

spec fn Difference.file(self) -> Int {
  match self {
    :lines(place) => place.file
    :pruning(file, _) => file
  }
}

spec fn pruned_by_just_one(a: History, b: History, file: Int) -> Bool {
  (file < a.prunings.size) != (file < b.prunings.size)
}

spec fn has_same_lines(a: History, b: History, file: Int) -> Bool {
  every line: Size { line_at(a.files, file, line) == line_at(b.files, file, line) }
}

pub fn first_difference(a: History, b: History) -> Difference? {
  claim match result {
    some(:lines(place)) => place == first_unequal_line(a.files, b.files)
    some(:pruning(file, later)) => pruned_by_just_one(a, b, file)
      and has_same_lines(a, b, file)
      and later == first_unequal_line(a.files, b.files)
    none => true
  }

  // No earlier file differs in either way, and none at all if there's no difference.
  claim every file: Size {
    (has_same_lines(a, b, file) and not pruned_by_just_one(a, b, file))
      or (result is some(difference) and difference.file() <= file)
  }

  unequal = first_unequal_line(a.files, b.files)
  file = min(a.prunings.size, b.prunings.size)
  if unequal is some(place) and (a.prunings.size == b.prunings.size or place.file <= file) {
    return :lines(place)
  }

  if a.prunings.size == b.prunings.size { none } else { :pruning(file, unequal) }
}
