// The old logger, in legacy/oldlog.c. old_logger.c answers the port.
import glue
import grants
import ./changes { Change, StoredFile }

pub data Settings { max_bytes: Int, backups: Int }

// One run of the logger, which remembers its open file, that file's size and its count of repeats.
pub foreign type Logger

pub port OldLogger {
  Logger.open(out: grants.Writable, subfolder: Str, settings: Settings) -> Logger
    fails glue.LibraryError
    require not subfolder.has(0)

  Logger.write(edit self, at: Moment, label: Str, text: Str) -> List<Change> fails glue.LibraryError
    require not label.has(0)

  Logger.close(take self, at: Moment) -> List<Change> fails glue.LibraryError

  // Returns every file in the subfolder, in no particular order. C reads them because in a test it
  // writes to a real folder, which Stet's simulated disk can't see.
  read_folder(out: grants.Writable, subfolder: Str) -> List<StoredFile> fails glue.LibraryError
    require not subfolder.has(0)
}

pub const folder_name = "old"

// Returns the logger's files, oldest first. An older file has a higher number, so its name is
// longer, or else sorts later.
pub fn stored_files(out: grants.Writable) -> List<StoredFile> {
  var files = OldLogger.read_folder(out, folder_name)
  files.sort_by(file => (file.name.size, file.name[..]))
  files.reverse()
  files
}
