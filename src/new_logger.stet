// Writes a folder by the new policy, with the old logger's line formatting.
import io
import time
import ./audit { Terms }
import ./changes { Change, StoredFile, Written }
import ./history { History, Step }
import ./line_format { Line, LineFormat }
import ./repeats { Draft, Repeats }
import ./rotation { ErrorSearch, NumberedFile, Policy, Rotation }
import ./script { Event }

pub const folder_name = "new"

// One run of the logger. `file` is the rotation's open file, and `error_file` is the number of the
// last closed file in which this run found an ERROR.
type Logger {
  policy: Policy,
  repeats: Repeats,
  rotation: Rotation,
  file: io.File?,
  error_file: Int? = none,
}

pub fn terms(policy: Policy) -> Terms {
  Terms {
    folder: folder_name,
    summaries: :count_and_message,
    limits: :room(policy.keep_bytes, policy.keep_days, policy.keep_error_days),
  }
}

// The name holds all that a restart needs to know, apart from the size and any ERROR.
fn file_name(file: NumberedFile) -> Text { "app-{file.number.zero_pad(6)}-{file.day}.log" }

// Returns none for a name that the logger wouldn't have made.
fn parse_file_name(name: Str, size: Size) -> NumberedFile? {
  stem = try (try name.strip_prefix("app-")).strip_suffix(".log")
  (number, day) = stem.cut('-')
  file = NumberedFile { number: try number.to_int(), day: try time.Date.parse(try day), size }
  if file_name(file) == name { file } else { none }
}

// A summary has its own label, so no message can pass for one. It quotes the message, so that it
// still means something when the file before it has been pruned.
fn format(draft: Draft) -> Line {
  message = draft.message
  count = draft.repeats else return LineFormat.format(draft.at, message.level.label, message.text)
  LineFormat.format(draft.at, "REPEAT", "{count} more: {message.level.label} {message.text}")
}

// Where a line's words are, counting from 0. A summary begins DATE TIME REPEAT COUNT more: LEVEL.
const label_word = 2           // a level, or REPEAT
const repeated_level_word = 5  // the level of the messages that a summary counts

// Whether a line that `format` made is an ERROR, or a summary of some.
fn is_error(line: [u8]) -> Bool {
  label = line.words().get(label_word)
  level = if label == "REPEAT" { line.words().get(repeated_level_word) } else { label }
  level == "ERROR"
}

// Starts from nothing but what's in the folder, and carries on with the newest file.
fn Logger.open(folder: io.Folder, policy: Policy) -> Logger {
  var found = folder.list().filter_map(entry => parse_file_name(entry.name, entry.stat.size))
  found.sort_by(file => file.number)
  rotation = Rotation.resume(found) else fail folder.error("", :changed)
  var logger = Logger { policy, repeats: Repeats.new(), rotation, file: none }
  if found.last() is some(newest) {
    logger.file = folder.open_to_write(file_name(newest), create: false, durable: false)
  }

  logger
}

fn Logger.write(edit self, folder: io.Folder, drafts: [Draft]) -> List<Change> {
  var changes = List<Change>()
  for draft in drafts {
    line = format(draft)
    started = @rotation.place_line(@policy, time.date(draft.at), line.size)
    if started is some(cause) {
      open = @rotation.open else panic("place_line leaves a file open")
      @close_file()
      @file = folder.create_new(file_name(open), replacing: none)
      changes.push(:started(cause))
    }

    some(file) = @file else panic("the rotation's open file is open")
    file.add(line)
    changes.push(:wrote(Written { line, repeats: draft.repeats }))

    // The closed files' total and their ages only change when a file is started.
    if started is none { continue }
    while @rotation.prune_one(@policy, @search_oldest(folder)) is some(oldest) {
      folder.remove(file_name(oldest), durable: false)
      changes.push(:pruned)
    }
  }

  changes
}

// Looks for an ERROR in the oldest closed file, if one would save it. It goes by what's on the
// disk, so a restart makes no difference, and reads a file at most once in a run.
fn Logger.search_oldest(edit self, folder: io.Folder) -> ErrorSearch {
  oldest = @rotation.file_in_doubt(@policy) else return :skipped
  if @error_file == oldest.number { return :found }
  holds_error = folder.read(file_name(oldest)).split('\n').any(line => is_error(line))
  if not holds_error { return :not_found }
  @error_file = oldest.number
  :found
}

fn Logger.close_file(edit self) {
  if @file.take() is some(file) { file.close() }
}

fn Logger.close(edit self, folder: io.Folder) -> List<Change> {
  summary = @repeats.finish()
  changes = @write(folder, summary)
  @close_file()
  changes
}

// Plays the script into the folder. A restart drops the logger and makes a new one.
pub fn replay(folder: io.Folder, policy: Policy, events: [Event]) -> History {
  // It only makes files whose names are free, adds to their ends and removes what's pruned. So it
  // can't replace, rename or shorten a file.
  claim never uses files except [
    io.Folder.list,
    io.Folder.read,
    io.Folder.open_to_write,
    io.Folder.create_new,
    io.File.add,
    io.File.close,
    io.Folder.remove,
  ]
  claim before io.Folder.remove(_, name, _) {
    last Rotation.prune_one returned some(oldest) and name == file_name(oldest)
  }

  var history = History.new(), logger = Logger.open(folder, policy)
  for event in events {
    step = Step.line(event.line_number)
    match event.action {
      :log(message) => {
        drafts = logger.repeats.accept(event.at, message)
        history.record(step, logger.write(folder, drafts))
      }
      :restart => {
        history.record(step, logger.close(folder))
        logger = Logger.open(folder, policy)
      }
    }
  }

  history.record(:end, logger.close(folder))
  history
}

// Returns the folder's files, oldest first. A number that outgrows its padding has a longer name.
pub fn stored_files(folder: io.Folder) -> List<StoredFile> {
  var names = folder.list_names()
  names.sort_by(name => (name.size, name[..]))
  names.map(name => StoredFile { name, contents: folder.read(name) })
}
