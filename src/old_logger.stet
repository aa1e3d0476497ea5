// The old logger, in legacy/oldlog.c. old_logger.c answers the port.
import glue
import grants
import ./audit { Terms }
import ./changes { Change, StoredFile }
import ./history { History, Step }
import ./script { Event }

pub data Settings { max_bytes: Int, backups: Size }

// One run of the logger, which remembers its open file, that file's size and its count of repeats.
pub foreign type Logger

pub port OldLogger {
  Logger.open(out: grants.Writable, subfolder: Str, settings: Settings) -> Logger
    fails glue.LibraryError
    require not subfolder.has(0)

  Logger.write(edit self, at: Moment, label: Str, text: Str) -> List<Change> fails glue.LibraryError
    require not label.has(0)

  Logger.close(take self, at: Moment) -> List<Change> fails glue.LibraryError

  // Returns every file in the subfolder, in no particular order. C reads them because in a test it
  // writes to a real folder, which Stet's simulated disk can't see.
  read_folder(out: grants.Writable, subfolder: Str) -> List<StoredFile> fails glue.LibraryError
    require not subfolder.has(0)
}

pub const folder_name = "old"

pub fn terms(settings: Settings) -> Terms {
  Terms { folder: folder_name, summaries: :count_only, limits: :count(settings.backups) }
}

// Returns the logger's files, oldest first. An older file has a higher number, so its name is
// longer, or else sorts later.
pub fn stored_files(out: grants.Writable) -> List<StoredFile> {
  var files = OldLogger.read_folder(out, folder_name)
  files.sort_by(file => (file.name.size, file.name[..]))
  files.reverse()
  files
}

// Plays the script into the logger's folder. A restart frees the logger and makes a new one.
pub fn replay(out: grants.Writable, settings: Settings, events: [Event]) -> History {
  var history = History.new(), logger = Logger.open(out, folder_name, settings)
  for event in events {
    step = Step.line(event.line_number)
    match event.action {
      :log(message) =>
        history.record(step, logger.write(event.at, message.level.label, message.text))
      :restart => {
        history.record(step, logger.close(event.at))
        logger = Logger.open(out, folder_name, settings)
      }
    }
  }

  if events.last() is some(last) { history.record(:end, logger.close(last.at)) }
  history
}
