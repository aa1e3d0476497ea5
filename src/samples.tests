// Builds the scripts, limits, histories and folders that several modules' tests use.
import time
import ./changes { Change, StoredFile, Written }
import ./history { History }
import ./script { Event }

pub table Tick | seconds: Int {
  no_time      | 0
  one_second   | 1
  next_day     | 86_400
  next_week    | 604_800
  previous_day | -86_400
  second_back  | -1
}

// There are few messages, so that they often repeat.
pub table Happening | words: Str {
  short             | "INFO a"
  short_again       | "INFO a"
  other_level       | "WARN a"
  error             | "ERROR a"
  error_again       | "ERROR a"
  error_in_text     | "INFO 1 more: ERROR a"
  other_text        | "INFO b"
  escaped           | "INFO a\tb"
  long              | "INFO a message that is longer than the smaller limits on a file"
  restart           | "restart"
}

pub data Move { tick: Tick, happening: Happening }

// A short line has 28 bytes, so these range from less than one line to several.
pub type FileLimit = Int where 1 <= it <= 150
pub type Room = Int where 0 <= it <= 400
pub type Days = Int where 0 <= it <= 8
pub type Backups = Int where 0 <= it <= 4

// The name and contents of each file, oldest first.
pub type Folder = List<(Text, Text)>

pub fn folder_of(stored: [StoredFile]) -> Folder {
  stored.map(file => (copy file.name, file.contents.utf8_lossy()))
}

pub fn second(count: Int) -> Moment { Moment.from_seconds(count) }

pub fn source(moves: [Move]) -> Text {
  var source = "", now = time.parse("2027-01-06T23:59:57Z") else panic("this time is valid")
  for move in moves {
    now += Duration.from_seconds(move.tick.seconds)
    source.add("{time.format(now)[..19].replace("T", " ")} {move.happening.words}\n")
  }

  source
}

pub fn events(moves: [Move]) -> List<Event> { script.parse(source(moves)) }

// Each character is a change: | starts a file, - prunes one, a digit is a summary of that many
// repeats, and a letter is a line. A space moves on to the script's next line, and $ to its end.
pub fn history_of(sketch: Str) -> History {
  var history = History.new(), line_number = 1, has_ended = false
  for char in sketch.chars {
    change: Change = match char {
      ' ' => {
        line_number += 1
        continue
      }
      '$' => {
        has_ended = true
        continue
      }
      '|' => :started(:size)
      '-' => :pruned
      '1'..='9' => :wrote(Written { line: "{char}\n", repeats: Int(char) - Int('0') })
      else => :wrote(Written { line: "{char}\n" })
    }

    history.record(if has_ended { :end } else { :line(line_number) }, [change])
  }

  history
}
