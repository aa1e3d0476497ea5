import ./changes { Change, RepeatCount, Written }

const source = """
  2027-01-06 09:00:00 INFO a
  2027-01-06 09:00:01 INFO a
  2027-01-06 09:00:02 restart
  2027-01-06 09:00:03 WARN a
  """

const first = "2027-01-06 09:00:00 INFO  a\n"
const last = "2027-01-06 09:00:03 WARN  a\n"
const summary = "2027-01-06 09:00:02 INFO  last message repeated 1 time\n"

fn wrote(line: Str, repeats: RepeatCount? = none) -> Change { :wrote(Written { line, repeats }) }

// Audits a logger that says it made these changes, and left files with these contents.
fn audit(changes: [Change], contents: [Str], limits: Limits = :count(1)) -> Audited {
  var history = History.new()
  history.record(:end, [:started(:first_line)])
  history.record(:end, changes)
  stored = contents.map(text => StoredFile { name: "log", contents: copy text.bytes })
  check(
    history,
    Terms { folder: "logs", summaries: :count_only, limits },
    accepted_messages(script.parse(source)),
    stored,
  )
}

fn two_files() -> List<Change> {
  [wrote(first), wrote(summary, 1), :started(:size), wrote(last)]
}

test "a logger that keeps the rules passes" {
  expect audit(two_files(), [first + summary, last]).names.size == 2
  expect audit(two_files() + [:pruned], [last], :count(0)).names.size == 1
}

test "a message that's dropped or counted twice is caught" {
  expect audit([wrote(first), wrote(last)], [first + last]) fails :wrong_count
  expect audit(
    [wrote(first), wrote(summary, 2), wrote(last)],
    [first + summary + last],
  ) fails :wrong_count
}

test "a line in the wrong place is caught, even if it was pruned" {
  expect audit(
    [wrote(last), wrote(summary, 1), :started(:size), :pruned, wrote(last)],
    [last],
  ) fails :wrong_line
}

test "a count that hides a different message is caught" {
  expect audit([wrote(first), wrote(summary, 2)], [first + summary]) fails :wrong_repeat
  expect audit([wrote(summary, 3)], [summary]) fails :wrong_repeat
}

// Audits a logger that wrote a message, and then this line for its two repeats.
fn audit_summary(summaries: Summaries, line: Str) -> Violation? {
  accepted = accepted_messages(script.parse("""
    2027-01-06 09:00:00 WARN a\tb
    2027-01-06 09:00:01 WARN a\tb
    2027-01-06 09:00:02 WARN a\tb
    """))
  var history = History.new()
  history.record(:end, [:started(:first_line), wrote(accepted[0].line), wrote("{line}\n", 2)])
  stored = StoredFile { name: "log", contents: concat([accepted[0].line, "{line}\n"]) }
  terms = Terms { folder: "logs", summaries, limits: :count(0) }
  _ = check(history, terms, accepted, [stored]) catch violation { return violation }
  none
}

test audit_summary {
  :count_only, "2027-01-06 09:00:02 WARN  last message repeated 2 times" => none
  :count_only, "2027-01-06 09:00:02 WARN  last message repeated 3 times" => :wrong_summary
  :count_only, "2027-01-06 09:00:02 WARN  last message repeated 12 times" => :wrong_summary
  :count_only, "2027-01-06 09:00:02 INFO  last message repeated 2 times" => :wrong_summary
  :count_only, "2027-01-06 09:00:02 INFO  WARN  last message repeated 2 times" => :wrong_summary
  :count_only, "2027-01-06 09:00:02 REPEAT 2 more: WARN a#011b" => :wrong_summary
  :count_only, "again"        => :wrong_summary
  :count_and_message, "2027-01-06 09:00:02 REPEAT 2 more: WARN a#011b" => none
  :count_and_message, "2027-01-06 09:00:02 REPEAT 3 more: WARN a#011b" => :wrong_summary
  :count_and_message, "2027-01-06 09:00:02 REPEAT 2 more: INFO a#011b" => :wrong_summary
  :count_and_message, "2027-01-06 09:00:02 REPEAT 2 more: WARN a" => :wrong_summary
  :count_and_message, "2027-01-06 09:00:01 REPEAT 2 more: WARN a#011b" => :wrong_summary
  :count_and_message, "again" => :wrong_summary
}

test "a line that's split between files is caught" {
  expect audit(two_files(), [first + summary[..9], summary[9..] + last]) fails :wrong_files
}

test "pruning the newer file, or overwriting one, is caught" {
  expect audit(two_files() + [:pruned], [first + summary], :count(0)) fails :wrong_files
  expect audit(two_files(), [last]) fails :wrong_files
}

test "a restart that removes a file which should be kept is caught, even if it calls that pruning" {
  changes = [wrote(first), wrote(summary, 1), :started(:restart), :pruned, wrote(last)]
  limits = each(Limits.count(1), Limits.room(first.size + summary.size, 0, 0))
  expect audit(changes, [last], limits) fails :pruned_too_much
}

test "a file that's kept beyond the limits is caught" {
  limits = each(Limits.count(0), Limits.room(first.size + summary.size - 1, none, 0))
  expect audit(two_files(), [first + summary, last], limits) fails :kept_too_much
}

test "an empty file, which would use up a backup, is caught" {
  expect audit(two_files() + [:started(:restart), :pruned], [last, ""]) fails :empty_file
}

test "a file holds an ERROR if a line of it stands for one, whatever the others say" {
  accepted = accepted_messages(script.parse("""
    2027-01-06 09:00:00 INFO a
    2027-01-06 09:00:01 ERROR a
    2027-01-06 09:00:02 ERROR a
    2027-01-06 09:00:03 WARN ERROR a
    """))
  count = "2027-01-06 09:00:02 REPEAT 1 more: ERROR a\n"
  var history = History.new()
  history.record(:end, [:started(:first_line), wrote(accepted[0].line), wrote(accepted[1].line)])
  history.record(:end, [:started(:size), wrote(count, 1), :started(:size), wrote(accepted[3].line)])
  expect history.files.map(file => extent_of(file, accepted).holds_error) == [true, true, false]
}
