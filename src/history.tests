fn line(repeats: Int? = none) -> Change {
  :wrote(
    if repeats is some(count) {
      Written { line: "b\n", repeats: count }
    } else {
      Written { line: "a\n" }
    }
  )
}

test "lines are numbered by the messages that they stand for, even after pruning" {
  var history = History.new()
  history.record(:line(1), [:started(:first_line), line(), line(3)])
  history.record(:line(5), [:started(:day), :pruned, line()])
  expect history.files.map(
    file => file.entries.map(entry => (entry.first_message, entry.end_message))
  ) == [[(0, 1), (1, 4)], [(4, 5)]]
  expect history.files.map(file => (file.first_message, file.end_message)) == [(0, 4), (4, 5)]
  expect history.prunings == [Pruning { step: :line(5), open_file: 1 }]
  expect history.kept_files().map(file => file.contents()) == ["a\n"]
}

test "changes that can't have happened are refused" {
  var history = History.new()
  expect history.record(:end, [line()]) fails :no_open_file
  expect history.record(:end, [:pruned]) fails :pruned_open_file
  expect history.record(:end, [:started(:first_line), line(), :pruned]) fails :pruned_open_file
  expect history.record(:end, [line(Int.max_value())]) fails :wrong_count
}

test "the lines come in order, then the end, and then what never happens" {
  order: List<Step> = [:line(9), :line(10), :end]
  (a, b) = (each(0..3), each(0..4))
  expect order[a].is_before(order.get(b)) == (a < b)
}
