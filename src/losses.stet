// Works out which messages can no longer be read in a logger's folder, and since when.
import ./audit { Accepted, Audited }
import ./changes { Summaries }
import ./history { Entry, History, Step }
import ./script { Message }

// Whether the line gives its message's text, and not just a count.
spec fn has_text(entry: Entry, summaries: Summaries) -> Bool {
  entry.written.repeats is none or summaries is :count_and_message
}

// Whether a line that's kept stands for the message, once the first `gone` files are pruned.
spec fn is_counted(history: History, gone: Size, message: Int) -> Bool {
  any file in gone..history.files.size {
    any entry in history.files[file].entries { entry.stands_for(message) }
  }
}

// Whether that line, or a kept line before it, gives a text.
spec fn follows_text(history: History, summaries: Summaries, gone: Size, message: Int) -> Bool {
  any file in gone..history.files.size {
    any entry in history.files[file].entries {
      has_text(entry, summaries) and entry.first_message <= message
    }
  }
}

spec fn is_lost_without(history: History, summaries: Summaries, gone: Size, message: Int) -> Bool {
  not is_counted(history, gone, message) or not follows_text(history, summaries, gone, message)
}

// Whether it's lost once the script has ended.
pub spec fn is_lost(history: History, summaries: Summaries, message: Int) -> Bool {
  is_lost_without(history, summaries, history.prunings.size, message)
}

// Whether a pruning at this step, or an earlier one, has left the message lost.
pub spec fn is_lost_by(history: History, summaries: Summaries, step: Step, message: Int) -> Bool {
  any index, pruning in history.prunings {
    not step.is_before(pruning.step) and is_lost_without(history, summaries, index + 1, message)
  }
}

// Pruning takes the oldest files, so a logger always loses its first so many messages.
pub data Losses {
  pruned: Size,  // how many were in pruned files
  total: Size,   // those, and any whose count was kept with nothing to say what it counts
}

// Returns what's lost once the first `gone` files are pruned.
fn without(history: History, summaries: Summaries, gone: Size) -> Losses {
  require gone <= history.prunings.size
  claim result.pruned <= result.total <= history.message_count
  claim every message in 0..history.message_count {
    (message < result.pruned) == not is_counted(history, gone, message)
  }

  claim every message in 0..history.message_count {
    (message < result.total) == is_lost_without(history, summaries, gone, message)
  }

  pruned = history.files.get(gone)?.first_message else 0
  for index in gone..history.files.size {
    invariant every earlier in gone..index {
      every entry in history.files[earlier].entries { not has_text(entry, summaries) }
    }

    for entry in history.files[index].entries {
      if entry.written.repeats is none or summaries is :count_and_message {
        return Losses { pruned, total: entry.first_message }
      }
    }
  }

  Losses { pruned, total: history.message_count }
}

// Returns what's lost once the script has ended. It's quick, so nobody need keep a copy.
pub fn of(side: Audited) -> Losses {
  claim result.pruned <= result.total <= side.history.message_count
  claim every message in 0..side.history.message_count {
    (message < result.pruned) == not is_counted(side.history, side.history.prunings.size, message)
      and (message < result.total) == is_lost(side.history, side.terms.summaries, message)
  }

  without(side.history, side.terms.summaries, side.history.prunings.size)
}

pub spec fn is_in_order(lost_at: [Step]) -> Bool {
  every j in 0..lost_at.size {
    every i in 0..j { not lost_at[j].is_before(lost_at[i]) }
  }
}

// Returns the step at which each message is lost. The list stops before those that never are.
pub fn steps(history: History, summaries: Summaries) -> List<Step> {
  claim every message in 0..history.message_count {
    every step: Step {
      is_lost_by(history, summaries, step, message) == not step.is_before(result.get(message))
    }
  }

  claim is_in_order(result)

  var lost_at = List<Step>()
  for index, pruning in history.prunings {
    // So far, each message has the step of the first pruning that left it lost.
    invariant every message, step in lost_at {
      any earlier in 0..index {
        history.prunings[earlier].step == step
          and is_lost_without(history, summaries, earlier + 1, message)
      }
    }

    invariant every earlier in 0..index {
      every message in 0..history.message_count {
        if is_lost_without(history, summaries, earlier + 1, message) {
          message < lost_at.size and not history.prunings[earlier].step.is_before(lost_at[message])
        }
      }
    }

    lost_at.grow_to(without(history, summaries, index + 1).total, pruning.step)
  }

  lost_at
}

// Whether a kept line gives this level and text.
spec fn can_read(
  history: History,
  summaries: Summaries,
  accepted: [Accepted],
  wanted: Message,
) -> Bool {
  any file in history.prunings.size..history.files.size {
    any entry in history.files[file].entries {
      has_text(entry, summaries) and accepted.get(entry.first_message)?.message == wanted
    }
  }
}

// No line is missing between a kept line and the end.
proof fn counted_after_text(history: History, summaries: Summaries, message: Size) {
  require message < history.message_count
  require follows_text(history, summaries, history.prunings.size, message)
  claim is_counted(history, history.prunings.size, message)
}

// Nobody is told that a message survives when its text has gone.
pub proof fn kept_can_be_read(
  history: History,
  summaries: Summaries,
  accepted: [Accepted],
  message: Size,
) {
  require audit.accounts_for(history, accepted)
  require message < accepted.size and not is_lost(history, summaries, message)
  claim can_read(history, summaries, accepted, accepted[message].message)

  prove every file in history.prunings.size..history.files.size {
    every entry in history.files[file].entries {
      if entry.stands_for(message) {
        can_read(history, summaries, accepted, accepted[message].message)
      }
    }
  } by {
    if message > entry.first_message or not has_text(entry, summaries) {
      // It's a repeat of the message before, which is kept too.
      prove message > 0 and accepted[message].message == accepted[message - 1].message
      counted_after_text(history, summaries, message - 1)
      kept_can_be_read(history, summaries, accepted, message - 1)
    }
  }
}

// The messages in `first..end`.
pub data Span { first: Size, end: Size } where first <= end

spec fn Span.has(self, message: Int) -> Bool { @first <= message < @end }

pub fn Span.size(self) -> Size { @end - @first }

pub data Shares { both: Span, only_old: Span, only_new: Span }

// Sorts the lost messages by who lost them.
pub fn share(old_side: Audited, new_side: Audited) -> Shares {
  require old_side.history.message_count == new_side.history.message_count
  claim every message in 0..old_side.history.message_count {
    by_old = is_lost(old_side.history, old_side.terms.summaries, message)
    by_new = is_lost(new_side.history, new_side.terms.summaries, message)
    result.both.has(message) == (by_old and by_new)
      and result.only_old.has(message) == (by_old and not by_new)
      and result.only_new.has(message) == (by_new and not by_old)
  }

  claim every span in [result.both, result.only_old, result.only_new] {
    span.end <= old_side.history.message_count
  }

  old_total = of(old_side).total
  new_total = of(new_side).total
  both = min(old_total, new_total)
  Shares {
    both: Span { first: 0, end: both },
    only_old: Span { first: both, end: old_total },
    only_new: Span { first: both, end: new_total },
  }
}
