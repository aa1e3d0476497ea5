// Each pair is a file's day and size. `open_files` says which file was open at each pruning.
fn verdict(limits: Limits, files: [(time.DayNumber, Size)], open_files: [Size]) -> Verdict {
  judge(
    limits,
    files.map(((day, size)) => Extent { day, size }),
    open_files.map(open_file => Pruning { step: :end, open_file }),
  )
}

test "the old logger keeps just as many backups as it's allowed" {
  files: List<(time.DayNumber, Size)> = [(0, 1), (0, 1), (0, 1)]
  expect verdict(:count(0), [], []) == :within_limits
  expect verdict(:count(1), files, []) == :kept_too_much
  expect verdict(:count(1), files, [2]) == :within_limits
  expect verdict(:count(1), files, [2, 2]) == :pruned_too_much
}

test "closed files that exactly fill their room are kept, however large the open one is" {
  files: List<(time.DayNumber, Size)> = [(0, 40), (0, 60), (0, 999)]
  expect verdict(:room(100, none), files, []) == :within_limits
  expect verdict(:room(100, none), files, [2]) == :pruned_too_much
  expect verdict(:room(99, none), files, []) == :kept_too_much
  expect verdict(:room(99, none), files, [2]) == :within_limits
}

test "a file that's pruned early is caught, even if it would have gone later" {
  limits = each(Limits.count(1), Limits.room(1, none), Limits.room(9, 1))
  expect verdict(limits, [(0, 1), (1, 1), (2, 1)], [1]) == :pruned_too_much
  expect verdict(limits, [(0, 1), (1, 1), (2, 1)], [2]) == :within_limits
}

test "a file's age is judged when it's pruned, since the clock may then go back" {
  expect verdict(:room(9, 1), [(0, 1), (9000, 1), (0, 1)], [1]) == :within_limits
  expect verdict(:room(9, 1), [(0, 1), (9000, 1), (0, 1)], [1, 2]) == :pruned_too_much
}
