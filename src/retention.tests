// Each pair is a file's day and size. `open_files` says which file was open at each pruning, and
// `errors` which files hold an ERROR.
fn finding(
  limits: Limits,
  files: [(time.DayNumber, Size)],
  open_files: [Size],
  errors: [Int] = [],
) -> Finding {
  assess(
    limits,
    List.filled_by(files.size, i => Extent {
      day: files[i].0,
      size: files[i].1,
      holds_error: errors.has(i),
    }),
    open_files.map(open_file => Pruning { step: :end, open_file }),
  )
}

test "the old logger keeps just as many backups as it's allowed" {
  files: List<(time.DayNumber, Size)> = [(0, 1), (0, 1), (0, 1)]
  expect finding(:count(0), [], []) == :within_limits
  expect finding(:count(1), files, []) == :kept_too_much
  expect finding(:count(1), files, [2]) == :within_limits
  expect finding(:count(1), files, [2, 2]) == :pruned_too_much
}

test "closed files that exactly fill their room are kept, however large the open one is" {
  files: List<(time.DayNumber, Size)> = [(0, 40), (0, 60), (0, 999)]
  expect finding(:room(100, none, 0), files, []) == :within_limits
  expect finding(:room(100, none, 0), files, [2]) == :pruned_too_much
  expect finding(:room(99, none, 0), files, []) == :kept_too_much
  expect finding(:room(99, none, 0), files, [2]) == :within_limits
}

test "a file that's pruned early is caught, even if it would have gone later" {
  limits = each(Limits.count(1), Limits.room(1, none, 0), Limits.room(9, 1, 0))
  expect finding(limits, [(0, 1), (1, 1), (2, 1)], [1]) == :pruned_too_much
  expect finding(limits, [(0, 1), (1, 1), (2, 1)], [2]) == :within_limits
}

test "a file's age is taken when it's pruned, since the clock may then go back" {
  expect finding(:room(9, 1, 0), [(0, 1), (9000, 1), (0, 1)], [1]) == :within_limits
  expect finding(:room(9, 1, 0), [(0, 1), (9000, 1), (0, 1)], [1, 2]) == :pruned_too_much
}

test "a file with an ERROR has the longer of the two limits on its age" {
  limits = each(Limits.room(9, 1, 7), Limits.room(9, 7, 0))
  expect finding(limits, [(0, 1), (7, 1)], [], errors: [0]) == :within_limits
  expect finding(limits, [(0, 1), (7, 1)], [1], errors: [0]) == :pruned_too_much
  expect finding(limits, [(0, 1), (8, 1)], [], errors: [0]) == :kept_too_much
  expect finding(limits, [(0, 1), (8, 1)], [1], errors: [0]) == :within_limits
}

test "the days for an ERROR aren't a limit of their own" {
  expect finding(:room(9, none, 7), [(0, 1), (8, 1)], [1], errors: [0]) == :pruned_too_much
}

test "an ERROR doesn't save a file that has no room, or a quiet one before it" {
  expect finding(:room(0, 1, 7), [(0, 1), (2, 1)], [], errors: [0]) == :kept_too_much
  expect finding(:room(9, 1, 7), [(0, 1), (0, 1), (2, 1)], [], errors: [1, 2]) == :kept_too_much
}

// There's no room for any closed file.
fn reason_at(age: time.DayNumber, holds_error: Bool, days: Size?, error_days: Size) -> Reason? {
  files = [
    Extent { day: 0, size: 1, holds_error },
    Extent { day: age, size: 1, holds_error: false },
  ]
  reason(:room(0, days, error_days), files, 0, 1)
}

test reason_at {
  1, false, 1, 7   => :no_room
  2, false, 1, 7   => :too_old
  7, true, 1, 7    => :no_room
  8, true, 1, 7    => :too_old
  7, true, 7, 1    => :no_room
  8, true, none, 7 => :no_room
  -9, false, 1, 7  => :no_room
}
