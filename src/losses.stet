// Works out which messages can no longer be read in a logger's folder.
import ./audit { Accepted, Audited }
import ./changes { Summaries }
import ./history { Entry, History }
import ./script { Message }

// Whether the line gives its message's text, and not just a count.
spec fn has_text(entry: Entry, summaries: Summaries) -> Bool {
  entry.written.repeats is none or summaries is :count_and_message
}

// Whether a line that's kept stands for the message.
spec fn is_counted(history: History, message: Int) -> Bool {
  any file in history.prunings.size..history.files.size {
    any entry in history.files[file].entries { entry.stands_for(message) }
  }
}

// Whether that line, or a kept line before it, gives a text.
spec fn follows_text(history: History, summaries: Summaries, message: Int) -> Bool {
  any file in history.prunings.size..history.files.size {
    any entry in history.files[file].entries {
      has_text(entry, summaries) and entry.first_message <= message
    }
  }
}

pub spec fn is_lost(history: History, summaries: Summaries, message: Int) -> Bool {
  not is_counted(history, message) or not follows_text(history, summaries, message)
}

// Pruning takes the oldest files, so a logger always loses its first so many messages.
pub data Losses {
  pruned: Size,  // how many were in pruned files
  total: Size,   // those, and any whose count was kept with nothing to say what it counts
}

pub fn of(history: History, summaries: Summaries) -> Losses {
  claim result.pruned <= result.total <= history.message_count
  claim every message in 0..history.message_count {
    (message < result.pruned) == not is_counted(history, message)
  }

  claim every message in 0..history.message_count {
    (message < result.total) == is_lost(history, summaries, message)
  }

  pruned = history.kept_files().first()?.first_message else 0
  for index in history.prunings.size..history.files.size {
    invariant every earlier in history.prunings.size..index {
      every entry in history.files[earlier].entries { not has_text(entry, summaries) }
    }

    for entry in history.files[index].entries {
      if entry.written.repeats is none or summaries is :count_and_message {
        return Losses { pruned, total: entry.first_message }
      }
    }
  }

  Losses { pruned, total: history.message_count }
}

// Whether a kept line gives this level and text.
spec fn can_read(
  history: History,
  summaries: Summaries,
  accepted: [Accepted],
  wanted: Message,
) -> Bool {
  any file in history.prunings.size..history.files.size {
    any entry in history.files[file].entries {
      has_text(entry, summaries) and accepted.get(entry.first_message)?.message == wanted
    }
  }
}

// No line is missing between a kept line and the end.
proof fn counted_after_text(history: History, summaries: Summaries, message: Size) {
  require message < history.message_count and follows_text(history, summaries, message)
  claim is_counted(history, message)
}

// Nobody is told that a message survives when its text has gone.
pub proof fn kept_can_be_read(
  history: History,
  summaries: Summaries,
  accepted: [Accepted],
  message: Size,
) {
  require audit.accounts_for(history, accepted)
  require message < accepted.size and not is_lost(history, summaries, message)
  claim can_read(history, summaries, accepted, accepted[message].message)

  prove every file in history.prunings.size..history.files.size {
    every entry in history.files[file].entries {
      if entry.stands_for(message) {
        can_read(history, summaries, accepted, accepted[message].message)
      }
    }
  } by {
    if message > entry.first_message or not has_text(entry, summaries) {
      // It's a repeat of the message before, which is kept too.
      prove message > 0 and accepted[message].message == accepted[message - 1].message
      counted_after_text(history, summaries, message - 1)
      kept_can_be_read(history, summaries, accepted, message - 1)
    }
  }
}

// The messages in `first..end`.
pub data Span { first: Size, end: Size } where first <= end

spec fn Span.has(self, message: Int) -> Bool { @first <= message < @end }

pub fn Span.size(self) -> Size { @end - @first }

pub data Shares { both: Span, only_old: Span, only_new: Span }

// Sorts the lost messages by who lost them.
pub fn share(before: Audited, after: Audited) -> Shares {
  require before.history.message_count == after.history.message_count
  claim every message in 0..before.history.message_count {
    by_old = is_lost(before.history, before.summaries, message)
    by_new = is_lost(after.history, after.summaries, message)
    result.both.has(message) == (by_old and by_new)
      and result.only_old.has(message) == (by_old and not by_new)
      and result.only_new.has(message) == (by_new and not by_old)
  }

  claim every span in [result.both, result.only_old, result.only_new] {
    span.end <= before.history.message_count
  }

  old_total = of(before.history, before.summaries).total
  new_total = of(after.history, after.summaries).total
  both = min(old_total, new_total)
  Shares {
    both: Span { first: 0, end: both },
    only_old: Span { first: both, end: old_total },
    only_new: Span { first: both, end: new_total },
  }
}
