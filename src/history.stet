// Everything that one logger wrote, including the files that it later pruned.
import ./changes { Cause, Change, Written }

// The point in the script at which something happened.
pub type Step = line(Int) | end

// The end comes after every line. `other` is none for something that never happens.
pub fn Step.is_before(self, other: Step?) -> Bool {
  match (self, other) {
    (_, none) => true
    (:line(number), some(:line(other_number))) => number < other_number
    (:line(_), some(:end)) => true
    (:end, some(_)) => false
  }
}

// Messages are numbered from 0, in the order that they were accepted. An entry stands for those in
// `first_message..end_message`.
pub data Entry { written: Written, first_message: Size, end_message: Size }

pub spec fn Entry.stands_for(self, message: Int) -> Bool {
  @first_message <= message < @end_message
}

// Its lines stand for the messages in `first_message..end_message`.
pub type WrittenFile {
  pub readonly cause: Cause,
  pub readonly started: Step,
  pub readonly entries: List<Entry> = [],
  pub readonly first_message: Size,
  pub readonly end_message: Size,
}
  // A line stands for one message, or for as many as it counts.
  claim @first_message <= @end_message
  claim every entry in @entries {
    @first_message <= entry.first_message
      and entry.end_message == entry.first_message + (entry.written.repeats else 1)
      and entry.end_message <= @end_message
  }

  // Each of those messages has exactly one line, and they're in order.
  claim every message in @first_message..@end_message {
    any entry in @entries { entry.stands_for(message) }
  }
  claim every j in 0..@entries.size {
    every i in 0..j { @entries[i].end_message <= @entries[j].first_message }
  }

// `open_file` is the position of the file that was open at the time.
pub data Pruning { step: Step, open_file: Size }

// Files are oldest first, and `prunings[i]` says how `files[i]` was removed.
pub type History {
  pub readonly files: List<WrittenFile> = [],
  pub readonly prunings: List<Pruning> = [],
  pub readonly message_count: Size = 0,
  pub readonly now: Step = :line(0),
}
  // The open file is never among the pruned ones.
  claim @prunings.is_empty() or @prunings.size < @files.size

  // Each message is in exactly one file, and they're in order.
  claim @message_count == (@files.last()?.end_message else 0)
  claim every message in 0..@message_count {
    any file in @files { file.first_message <= message < file.end_message }
  }
  claim every j in 0..@files.size {
    every i in 0..j { @files[i].end_message <= @files[j].first_message }
  }

  // The files and the prunings are in the script's order.
  claim every file in @files { not @now.is_before(file.started) }
  claim every j in 0..@files.size {
    every i in 0..j { not @files[j].started.is_before(@files[i].started) }
  }
  claim every pruning in @prunings { not @now.is_before(pruning.step) }
  claim every j in 0..@prunings.size {
    every i in 0..j { not @prunings[j].step.is_before(@prunings[i].step) }
  }

// The ways in which a logger can break the rules.
pub table Violation | message: Str {
  no_open_file      | "wrote a line with no file open"
  pruned_open_file  | "pruned a file that wasn't closed"
  pruned_too_much   | "pruned a file that it should have kept"
  kept_too_much     | "kept a file that it should have pruned"
  empty_file        | "started a file and wrote nothing in it"
  wrong_count       | "didn't account for every message exactly once"
  wrong_line        | "wrote a line that isn't its message"
  wrong_repeat      | "counted a message that wasn't a repeat"
  wrong_summary     | "wrote a summary that doesn't say what it counted"
  wrong_files       | "left files that aren't the newest ones it wrote"
}

pub fn History.new() -> History { History {} }

pub fn History.record(edit self, step: Step, changes: [Change]) {
  require not step.is_before(@now)

  @now = step
  for change in changes {
    match change {
      :started(cause) => @files.push(WrittenFile {
        cause,
        started: step,
        first_message: @message_count,
        end_message: @message_count,
      })
      :wrote(written) => @add_line(written)
      :pruned => @prune()
    }
  }
}

fn WrittenFile.add_line(edit self, written: Written) {
  total = @end_message.checked_add(written.repeats else 1) else fail Violation.wrong_count
  end_message = Size.of(total) else fail Violation.wrong_count
  @entries.push(Entry { written, first_message: @end_message, end_message })
  @end_message = end_message
}

fn History.add_line(edit self, written: Written) {
  if @files.is_empty() { fail Violation.no_open_file }
  edit open = @files[@files.size - 1]
  open.add_line(written)
  @message_count = open.end_message
}

fn History.prune(edit self) {
  if @prunings.size + 1 >= @files.size { fail Violation.pruned_open_file }
  @prunings.push(Pruning { step: @now, open_file: @files.size - 1 })
}

pub fn History.kept_files(self) -> [WrittenFile] { @files[@prunings.size..] }

pub fn WrittenFile.contents(self) -> Text {
  var contents = ""
  for entry in @entries { contents.add(entry.written.line) }
  contents
}
