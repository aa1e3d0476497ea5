const limits = Policy { max_bytes: 100, keep_bytes: 150, keep_days: 2, keep_error_days: 5 }

fn january(day: Int) -> time.Date {
  time.Date.of(2027, 1, day) else panic("January has that day")
}

// Each pair is a file's day and size. They're numbered from 1.
fn with_files(files: [(Int, Size)]) -> Rotation {
  found = List.filled_by(files.size, i => NumberedFile {
    number: i + 1,
    day: january(files[i].0),
    size: files[i].1,
  })

  Rotation.resume(found) else panic("the numbers are in order")
}

fn cause_for(files: [(Int, Size)], day: Int, line_size: Size) -> Cause? {
  var rotation = with_files(files)
  rotation.place_line(limits, january(day), line_size)
}

test cause_for {
  [], 6, 500       => :first_line
  [(6, 60)], 6, 40 => none
  [(6, 60)], 6, 41 => :size
  [(6, 500)], 6, 1 => :size
  [(6, 60)], 7, 41 => :day
  [(6, 60)], 5, 1  => :day
}

// `errors` are the numbers of the files that hold an ERROR.
fn numbers_pruned(files: [(Int, Size)], errors: [Int] = []) -> List<Int> {
  var rotation = with_files(files), numbers = List<Int>()
  loop {
    search: ErrorSearch = if errors.has(numbers.size + 1) { :found } else { :not_found }
    file = rotation.prune_one(limits, search) else return numbers
    numbers.push(file.number)
  }
}

test "closed files are pruned, oldest first, until they fit" {
  expect numbers_pruned([]).is_empty()
  expect numbers_pruned([(6, 999)]).is_empty()
  expect numbers_pruned([(6, 50), (6, 100), (6, 100)]).is_empty()
  expect numbers_pruned([(6, 51), (6, 100), (6, 100)]) == [1]
  expect numbers_pruned([(6, 1), (6, 151), (6, 1)]) == [1, 2]
}

test "closed files are pruned once they're too old" {
  expect numbers_pruned([(3, 1), (4, 1), (6, 1)]) == [1]
  expect numbers_pruned([(3, 1), (4, 1), (31, 1)]) == [1, 2]
}

test "a file with an ERROR has more days, but no more room" {
  expect numbers_pruned([(1, 1), (1, 1), (6, 1)], errors: [2]) == [1]
  expect numbers_pruned([(1, 1), (1, 1), (7, 1)], errors: [2]) == [1, 2]
  expect numbers_pruned([(1, 51), (1, 100), (6, 1)], errors: [1, 2]) == [1]
}

test "a quiet file waits behind one with an ERROR, and then goes with it" {
  expect numbers_pruned([(1, 1), (2, 1), (6, 1)], errors: [1]).is_empty()
  expect numbers_pruned([(1, 1), (2, 1), (7, 1)], errors: [1]) == [1, 2]
}

test "after the clock is set back, the file that was started first still goes first" {
  expect numbers_pruned([(20, 100), (6, 100), (6, 1)]) == [1]
  expect numbers_pruned([(20, 1), (1, 1), (6, 1)]).is_empty()
}

test "after a restart, numbers carry on from the newest file" {
  newest = NumberedFile { number: 8, day: january(6), size: 90 }
  var rotation = Rotation.resume([newest]) else panic("one file is in order")
  expect rotation.place_line(limits, january(6), 20) == :size
  expect rotation.open == NumberedFile { number: 9, day: january(6), size: 20 }
  expect Rotation.resume([newest, newest]) is none
}

// This runs out of time if pruning a file costs more for each one that's kept.
test "a million files are pruned quickly" {
  expect numbers_pruned(List.filled(1_000_000, (6, Size(100)))).size == 999_998
}
