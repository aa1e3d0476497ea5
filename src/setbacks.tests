// Takes the second of each line, and returns the number of setbacks and the line of the longest.
fn count_and_line(seconds: [Int]) -> (Int, Int)? {
  events = List.filled_by(seconds.size, index => Event {
    line_number: index + 1,
    at: Moment.from_seconds(seconds[index]),
    action: :restart,
  })

  found = try find(events)
  (found.count, found.longest.line_number)
}

test count_and_line {
  []             => none
  [5]            => none
  [5, 5, 6]      => none
  [5, 4]         => (1, 2)
  [9, 1, 2, 3]   => (1, 2)
  [9, 8, 5, 4]   => (3, 3)
  [9, 7, 99, 97] => (2, 2)
}
