// Works out which messages can no longer be read in a logger's folder.
import ./changes { Summaries }
import ./history { Entry, History }

// Whether the line gives its message's text, and not just a count.
spec fn has_text(entry: Entry, summaries: Summaries) -> Bool {
  entry.written.repeats is none or summaries is :count_and_message
}

// Whether a line that's kept stands for the message.
spec fn is_counted(history: History, message: Int) -> Bool {
  any file in history.prunings.size..history.files.size {
    any entry in history.files[file].entries { entry.stands_for(message) }
  }
}

// Whether that line, or a kept line before it, gives a text.
spec fn follows_text(history: History, summaries: Summaries, message: Int) -> Bool {
  any file in history.prunings.size..history.files.size {
    any entry in history.files[file].entries {
      has_text(entry, summaries) and entry.first_message <= message
    }
  }
}

pub spec fn is_lost(history: History, summaries: Summaries, message: Int) -> Bool {
  not is_counted(history, message) or not follows_text(history, summaries, message)
}

// Pruning takes the oldest files, so a logger always loses its first so many messages.
pub data Losses {
  pruned: Size,  // how many were in pruned files
  total: Size,   // those, and any whose count was kept with nothing to say what it counts
}

pub fn of(history: History, summaries: Summaries) -> Losses {
  claim result.pruned <= result.total <= history.message_count
  claim every message in 0..history.message_count {
    (message < result.pruned) == not is_counted(history, message)
  }

  claim every message in 0..history.message_count {
    (message < result.total) == is_lost(history, summaries, message)
  }

  pruned = history.kept_files().first()?.first_message else 0
  for index in history.prunings.size..history.files.size {
    invariant every earlier in history.prunings.size..index {
      every entry in history.files[earlier].entries { not has_text(entry, summaries) }
    }

    for entry in history.files[index].entries {
      if entry.written.repeats is none or summaries is :count_and_message {
        return Losses { pruned, total: entry.first_message }
      }
    }
  }

  Losses { pruned, total: history.message_count }
}
