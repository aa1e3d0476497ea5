// Everything that one logger wrote, including the files that it later pruned.
import ./changes { Cause, Change, Written }

// The point in the script at which something happened.
pub type Step = line(Int) | end

// Messages are numbered from 0, in the order that they were accepted. An entry stands for those in
// `first_message..end_message`.
pub data Entry { written: Written, first_message: Size, end_message: Size }

pub data LogFile { cause: Cause, entries: List<Entry> = [] }

// `open_file` is the position of the file that was open at the time.
pub data Pruning { step: Step, open_file: Size }

// Files are oldest first, and `prunings[i]` says how `files[i]` was removed.
pub type History {
  pub readonly files: List<LogFile> = [],
  pub readonly prunings: List<Pruning> = [],
  pub readonly message_count: Size = 0,
}
  // The open file is never among the pruned ones.
  claim @prunings.is_empty() or @prunings.size < @files.size

// The ways in which a logger can break the rules.
pub table Violation | message: Str {
  no_open_file      | "wrote a line with no file open"
  pruned_open_file  | "pruned a file that wasn't closed"
  pruned_too_much   | "pruned a file that it should have kept"
  kept_too_much     | "kept a file that it should have pruned"
  empty_file        | "started a file and wrote nothing in it"
  wrong_count       | "didn't account for every message exactly once"
  wrong_line        | "wrote a line that isn't its message"
  wrong_repeat      | "counted a message that wasn't a repeat"
  wrong_summary     | "wrote a summary that doesn't say what it counted"
  wrong_files       | "left files that aren't the newest ones it wrote"
}

pub fn History.new() -> History { History {} }

pub fn History.record(edit self, step: Step, changes: [Change]) {
  for change in changes {
    match change {
      :started(cause) => @files.push(LogFile { cause })
      :wrote(written) => @add_line(written)
      :pruned => @prune(step)
    }
  }
}

fn History.add_line(edit self, written: Written) {
  if @files.is_empty() { fail Violation.no_open_file }
  total = @message_count.checked_add(written.repeats else 1) else fail Violation.wrong_count
  end_message = Size.of(total) else fail Violation.wrong_count
  @files[@files.size - 1].entries.push(Entry {
    written,
    first_message: @message_count,
    end_message,
  })

  @message_count = end_message
}

fn History.prune(edit self, step: Step) {
  if @prunings.size + 1 >= @files.size { fail Violation.pruned_open_file }
  @prunings.push(Pruning { step, open_file: @files.size - 1 })
}

pub fn History.kept_files(self) -> [LogFile] { @files[@prunings.size..] }

pub fn LogFile.contents(self) -> Text {
  var contents = ""
  for entry in @entries { contents.add(entry.written.line) }
  contents
}
