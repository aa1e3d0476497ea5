// A script lists what happens during a rehearsal, and its times are the made-up clock:
//
//     2027-01-06 23:59:58 INFO backup started
//     2027-01-06 23:59:59 restart
import time

const byte_order_mark = "\u{feff}"

// From the lowest to the highest.
pub table Level | label: Str {
  debug         | "DEBUG"
  info          | "INFO"
  warn          | "WARN"
  error         | "ERROR"
}

pub Level is Shown {
  fn text(self) -> Text { @label }
}

pub Level is FromText {
  misfit = "has to be DEBUG, INFO, WARN or ERROR"

  fn read(text: Str) -> Level? { Level.all.first_where(level => level.label == text) }
}

pub data Message { level: Level, text: Text }
pub type Action = log(Message) | restart
pub data Event { line_number: Int, at: Moment, action: Action }

pub table Problem | message: Str {
  carriage_return | "lines have to end in a line feed, and not just a carriage return"
  not_utf8        | "the line isn't UTF-8"
  bad_date        | "expected a date such as 2027-01-06"
  bad_time        | "expected a time such as 23:59:58 after the date"
  bad_action      | "expected DEBUG, INFO, WARN, ERROR or restart after the time"
  after_restart   | "expected nothing after restart"
}

pub data InvalidLine { line_number: Int, problem: Problem }

// Splits off the first word. Several spaces may follow it, as they do in a log's padded columns.
fn first_word(text: Str) -> (Str, Str) {
  (word, rest) = text.cut(' ')
  (word, (rest else "").trim_start())
}

// A log line shows whole seconds, so the other forms that `TimeOfDay.parse` reads are refused.
fn parse_time(text: Str) -> time.TimeOfDay? {
  if text.size == "HH:MM:SS".size { time.TimeOfDay.parse(text) } else { none }
}

fn parse_action(text: Str) -> Action {
  (word, rest) = first_word(text)
  if word == "restart" {
    if not rest.is_empty() { fail Problem.after_restart }
    return :restart
  }

  level = Level.read(word) else fail Problem.bad_action
  :log(Message { level, text: rest })
}

fn parse_event(line_number: Int, line: [u8]) -> Event {
  text = line.utf8() else fail Problem.not_utf8
  (date_text, after_date) = first_word(text)
  (time_text, after_time) = first_word(after_date)
  date = time.Date.parse(date_text) else fail Problem.bad_date
  time_of_day = parse_time(time_text) else fail Problem.bad_time
  Event { line_number, at: date.at(time_of_day), action: parse_action(after_time) }
}

// A line that isn't blank, without the blank space around it.
type FilledLine { number: Int, bytes: [u8] }

// Walks a script's lines, and skips the blank ones.
type FilledLines { rest: ByteParts, last_number: Int = 0 }

fn FilledLines.new(source: [u8]) -> FilledLines { FilledLines { rest: source.split('\n') } }

FilledLines is Iterator {
  fn next(edit self) -> FilledLine? {
    while @rest.next() is some(line) {
      @last_number += 1
      bytes = line.trim()
      if not bytes.is_empty() { return FilledLine { number: @last_number, bytes } }
    }

    none
  }
}

// Lines that end in only a carriage return would be read as one comment or one message. In a script
// that has other lines, a carriage return is taken to be part of the text.
fn check_line_endings(source: [u8]) {
  var lines = FilledLines.new(source)
  first = lines.next() else return
  is_only_line = lines.next() is none
  if is_only_line and first.bytes.has('\r') {
    fail InvalidLine { line_number: first.number, problem: :carriage_return }
  }
}

pub fn parse(contents: [u8]) -> List<Event> {
  source = contents.strip_prefix(byte_order_mark) else contents
  check_line_endings(source)

  var events = List<Event>()
  for line in FilledLines.new(source) {
    if line.bytes.starts_with("#") { continue }
    event = parse_event(line.number, line.bytes) catch problem {
      fail InvalidLine { line_number: line.number, problem }
    }

    events.push(event)
  }

  events
}
