import ./changes { Change, RepeatCount, Written }

const source = """
  2027-01-06 09:00:00 INFO a
  2027-01-06 09:00:01 INFO a
  2027-01-06 09:00:02 restart
  2027-01-06 09:00:03 WARN a
  """

const first = "2027-01-06 09:00:00 INFO  a\n"
const last = "2027-01-06 09:00:03 WARN  a\n"
const summary = "again\n"

fn wrote(line: Str, repeats: RepeatCount? = none) -> Change { :wrote(Written { line, repeats }) }

// Audits a logger that says it made these changes, and left files with these contents.
fn audit(changes: [Change], contents: [Str]) -> Audited {
  var history = History.new()
  history.record(:end, [:started(:first_line)])
  history.record(:end, changes)
  stored = contents.map(text => StoredFile { name: "log", contents: copy text.bytes })
  check(history, accepted_messages(script.parse(source)), stored)
}

fn two_files() -> List<Change> {
  [wrote(first), wrote(summary, 1), :started(:size), wrote(last)]
}

test "a logger that keeps the rules passes" {
  expect audit(two_files(), [first + summary, last]).names.size == 2
  expect audit(two_files() + [:pruned], [last]).names.size == 1
}

test "a message that's dropped or counted twice is caught" {
  expect audit([wrote(first), wrote(last)], [first + last]) fails :wrong_count
  expect audit(
    [wrote(first), wrote(summary, 2), wrote(last)],
    [first + summary + last],
  ) fails :wrong_count
}

test "a line in the wrong place is caught, even if it was pruned" {
  expect audit(
    [wrote(last), wrote(summary, 1), :started(:size), :pruned, wrote(last)],
    [last],
  ) fails :wrong_line
}

test "a count that hides a different message is caught" {
  expect audit([wrote(first), wrote(summary, 2)], [first + summary]) fails :wrong_repeat
  expect audit([wrote(summary, 3)], [summary]) fails :wrong_repeat
}

test "a line that's split between files is caught" {
  expect audit(two_files(), [first + "aga", "in\n" + last]) fails :wrong_files
}

test "pruning the newer file, or overwriting one, is caught" {
  expect audit(two_files() + [:pruned], [first + summary]) fails :wrong_files
  expect audit(two_files(), [last]) fails :wrong_files
}
