import time

// Each triple is a file's day, its size and the first open file at which it may go. `errors` says
// which files hold an ERROR.
fn limits_for(
  files: [(time.DayNumber, Size, Size)],
  errors: [Int] = [],
  keep_error_days: Size = 0,
) -> (Size, Size) {
  extents = List.filled_by(files.size, i => Extent {
    day: files[i].0,
    size: files[i].1,
    holds_error: errors.has(i),
  })

  found = smallest(extents, files.map(file => file.2), keep_error_days)
  (found.keep_bytes, found.keep_days)
}

test "no room is needed for the open file, or for a file that may go as soon as it's closed" {
  expect limits_for([]) == (0, 0)
  expect limits_for([(0, 10, 1)]) == (0, 0)
  expect limits_for([(0, 10, 1), (5, 20, 2), (9, 40, 3)]) == (0, 0)
}

test "a file needs room for itself and the files that are closed while it's needed" {
  expect limits_for([(0, 10, 3), (1, 20, 0), (2, 40, 0), (3, 80, 0)]) == (30, 2)
  expect limits_for([(0, 10, 2), (1, 20, 4), (1, 40, 0), (1, 80, 0)]) == (60, 1)
}

test "a file has to outlast the latest date that it sees, even if the clock then goes back" {
  expect limits_for([(0, 10, 3), (9, 10, 0), (1, 10, 0)]) == (20, 9)
}

test "a file from the future shields those behind it, until it's pruned for room" {
  expect limits_for([(900, 10, 0), (0, 10, 3), (9, 10, 0)]) == (10, 9)

  // The last but one needs so much room that the first stays.
  expect limits_for([(900, 10, 0), (0, 10, 3), (9, 20, 4), (9, 10, 0)]) == (20, 0)
}

test "the clock may jump from its first day to its last" {
  expect limits_for([(-719_528, 10, 2), (2_932_896, 10, 2)]) == (10, 3_652_424)
}

test "a file that's kept long enough for its ERROR needs no other days, but still needs room" {
  files: List<(time.DayNumber, Size, Size)> = [(0, 10, 2), (7, 10, 0)]
  expect limits_for(files, errors: [0], keep_error_days: 7) == (10, 0)
  expect limits_for(files, errors: [0], keep_error_days: 6) == (10, 7)
  expect limits_for(files, errors: [1], keep_error_days: 7) == (10, 7)
}

test "a file with an ERROR shields those behind it, until it's pruned for room" {
  expect limits_for([(0, 10, 3), (1, 10, 3), (7, 10, 0)], [0], 7) == (20, 0)
  expect limits_for([(0, 10, 0), (1, 10, 3), (7, 10, 0)], [0], 7) == (10, 6)
}
