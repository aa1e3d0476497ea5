fn moment(text: Str) -> Moment { time.parse(text) else panic("the test's time is valid") }

test "a script has messages and restarts, with comments and blank lines between" {
  source =
    "\u{feff}# A night\r\n2027-01-06 23:59:58 WARN  disk  is full \r\n\n2027-01-07 00:00:01 restart"
  expect parse(source) == [
    Event {
      line_number: 2,
      at: moment("2027-01-06T23:59:58Z"),
      action: :log(Message { level: :warn, text: "disk  is full" }),
    },
    Event { line_number: 4, at: moment("2027-01-07T00:00:01Z"), action: :restart },
  ]
}

test "a script may be empty" { expect parse("").is_empty() }

test "a message may be empty, or look like a restart" {
  text = each("", "restart", "# not a comment")
  expect parse("2027-01-06 09:00:00 INFO {text}")[0].action == :log(Message { level: :info, text })
}

test "spaces, tabs and form feeds around a message's text are dropped" {
  expect parse("2027-01-06 09:00:00 INFO \t\x0c a\x0cb \x0c\t")[0].action
    == :log(Message { level: :info, text: "a\x0cb" })
}

test "the clock may go backward, and cover every four-digit year" {
  events = parse("9999-12-31 23:59:59 restart\n0000-01-01 00:00:00 restart")
  expect events.map(event => event.at)
    == [moment("9999-12-31T23:59:59Z"), moment("0000-01-01T00:00:00Z")]
}

fn problem_in(line: [u8]) -> Problem? {
  _ = parse(line) catch invalid { return invalid.problem }
  none
}

test problem_in {
  "hello"                           => :bad_date
  "2027-02-29 09:00:00 INFO a"      => :bad_date
  "2027-01-06"                      => :bad_time
  "2027-01-06 09:00 INFO a"         => :bad_time
  "2027-01-06 24:00:00 INFO a"      => :bad_time
  "2027-01-06 09:00:00.5 INFO a"    => :bad_time
  "2027-01-06 09:00:00"             => :bad_action
  "2027-01-06 09:00:00 info a"      => :bad_action
  "2027-01-06 09:00:00 restart now" => :after_restart
}

test "a mistake is reported with its line" {
  expect parse(concat(["# first\n2027-01-06 09:00:00 INFO ", [0xff]])) fails InvalidLine {
    line_number: 2,
    problem: :not_utf8,
  }
}

table Content | text: Str {
  empty       | ""
  spaces      | " \t\x0c"
  comment     | "# a"
  message     | "2027-01-06 09:00:00 INFO a"
  restart     | "2027-01-06 09:00:00 restart"
}

table Ending | text: Str {
  lf         | "\n"
  cr_lf      | "\r\n"
  cr         | "\r"
}

// Returns the number of the line, if the script is refused for a carriage return.
fn carriage_return_line(source: [u8]) -> Int? {
  _ = parse(source) catch invalid {
    if invalid.problem.message.contains("carriage return") { return invalid.line_number }
  }

  none
}

test "however its lines end, a script keeps all its events or is refused for a carriage return" (
  lines: List<Content>,
  ending: Ending,
) {
  source = lines.map(line => line.text + ending.text).join("")
  if ending is :cr and lines.count(line => line is not :empty | :spaces) > 1 {
    expect carriage_return_line(source) == 1
  } else {
    expect parse(source).size == lines.count(line => line is :message | :restart)
  }
}

// A longer script would nearly always have a line feed in the middle.
type FewLines = List<(Content, Ending)> where it.size <= 5

test "with mixed endings, a carriage return is refused just when it leaves only one line" (
  lines: FewLines,
  has_mark: Bool,
) {
  var source: Text = if has_mark { byte_order_mark } else { "" }
  var line_number = 1, filled = List<Int>()
  for (content, ending) in lines {
    source.add(content.text + ending.text)
    if content is not :empty | :spaces { filled.push(line_number) }
    if ending is not :cr { line_number += 1 }
  }

  are_all_joined = filled.size > 1 and filled.first() == filled.last()
  expect carriage_return_line(source) == if are_all_joined { filled[0] } else { none }
}

test "a carriage return is reported ahead of any other mistake" {
  mistake = each(concat(["hello"]), concat(["2027-01-06 09:00:00 INFO ", [0xff]]))
  expect carriage_return_line(concat(["\n \r\n", mistake, " \r b\r\n\n"])) == 3
}
