// What a logger does to its folder. Both loggers describe their work in these terms.
import ./line_format { Line }

// Why a file was started.
pub type Cause = first_line | size | day | restart

pub type RepeatCount = Int where it >= 1

// A line stands for one message, or is a summary of several that repeated the one before.
pub data Written { line: Line, repeats: RepeatCount? = none }

// What a logger's repeat summaries tell a reader.
pub type Summaries = count_only | count_and_message

pub type Change =
  | started(Cause)  // The open file was closed, if there was one, and a new one took its place.
  | wrote(Written)  // A line was added to the open file.
  | pruned          // The oldest file was removed.

// A file as it's found on the disk.
pub data StoredFile { name: Text, contents: List<u8> }
