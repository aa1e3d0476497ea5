// Decides whether the new policy loses any protected message sooner than the old logger does.
import ./audit { Accepted, Audited }
import ./history { History, WrittenFile, Step }
import ./losses
import ./script { Level }
import ./suggestion { Suggestion }

// `by_old` is none if the old logger never loses the message.
pub data EarlyLoss { message: Size, by_new: Step, by_old: Step? }

// The messages of one level. The losses are as of the script's end.
pub data Tally { level: Level, messages: Size, old_lost: Size, new_lost: Size, lost_early: Size }

// `lost_early` has only the protected messages, in the script's order.
pub data Verdict {
  lowest: Level,
  lost_early: List<EarlyLoss>,
  tallies: List<Tally>,
  smallest: Suggestion,
}

pub fn Verdict.passes(self) -> Bool { @lost_early.is_empty() }

fn is_protected(level: Level, lowest: Level) -> Bool {
  claim result == match lowest {
    :debug => true
    :info => level is :info | :warn | :error
    :warn => level is :warn | :error
    :error => level is :error
  }

  Int(level) >= Int(lowest)
}

// Each list has the steps at which a logger loses its first so many messages.
fn early_losses(old_steps: [Step], new_steps: [Step]) -> List<EarlyLoss> {
  claim every loss in result {
    new_steps.get(loss.message) == loss.by_new
      and old_steps.get(loss.message) == loss.by_old
      and loss.by_new.is_before(loss.by_old)
  }

  claim every message, by_new in new_steps {
    if by_new.is_before(old_steps.get(message)) {
      any loss in result { loss.message == message }
    }
  }

  claim every j in 0..result.size {
    every i in 0..j { result[i].message < result[j].message }
  }

  var early = List<EarlyLoss>()
  for message, by_new in new_steps {
    by_old = old_steps.get(message)
    if by_new.is_before(by_old) { early.push(EarlyLoss { message, by_new, by_old }) }
  }

  early
}

// Returns the position of the first of the new policy's files whose start may prune this one. The
// old logger loses messages in order, so the last protected one decides.
fn needed_until(
  file: WrittenFile,
  history: History,
  old_steps: [Step],
  accepted: [Accepted],
  lowest: Level,
) -> Size {
  proved require losses.is_in_order(old_steps)
  claim every position, later in history.files {
    (position < result) == any message in file.first_message..file.end_message {
      is_protected(accepted[message].message.level, lowest)
        and later.started.is_before(old_steps.get(message))
    }
  }

  messages = accepted[file.first_message..file.end_message]
  last = messages.find_last_where(each => is_protected(each.message.level, lowest)) else return 0
  by_old = old_steps.get(file.first_message + last)
  history.files.partition_point(later => later.started.is_before(by_old))
}

spec fn has_lost(side: Audited, step: Step, message: Int) -> Bool {
  losses.is_lost_by(side.history, side.terms.summaries, step, message)
}

// `lowest` is the lowest level that's protected. The suggested limits are for a rerun with the same
// days for an ERROR.
pub fn judge(old_side: Audited, new_side: Audited, accepted: [Accepted], lowest: Level) -> Verdict {
  require old_side.history.message_count == new_side.history.message_count == accepted.size
  proved require new_side.terms.limits is :room(_, _, _)

  // With no messages, any limits would pass.
  proved require not accepted.is_empty()

  // It passes just when the new policy always had every protected message that the old logger had.
  claim result.passes() == every message in 0..accepted.size {
    every step: Step {
      not is_protected(accepted[message].message.level, lowest)
        or has_lost(old_side, step, message)
        or not has_lost(new_side, step, message)
    }
  }

  // The list has just the protected messages that the old logger still had when the new policy lost
  // them, in order and once each.
  claim every message in 0..accepted.size {
    (any loss in result.lost_early { loss.message == message })
      == (is_protected(accepted[message].message.level, lowest) and any step: Step {
        has_lost(new_side, step, message) and not has_lost(old_side, step, message)
      })
  }

  claim every j in 0..result.lost_early.size {
    every i in 0..j { result.lost_early[i].message < result.lost_early[j].message }
  }

  // Each one's two steps are the first by which the loggers have lost it.
  claim every loss in result.lost_early {
    every step: Step {
      has_lost(new_side, step, loss.message) == not step.is_before(loss.by_new)
        and has_lost(old_side, step, loss.message) == not step.is_before(loss.by_old)
    }
  }

  old_steps = losses.steps(old_side.history, old_side.terms.summaries)
  new_steps = losses.steps(new_side.history, new_side.terms.summaries)
  early = early_losses(old_steps, new_steps)
  tallies = Level.all.map(level => Tally {
    level,
    messages: count_at(level, accepted),
    old_lost: count_at(level, accepted[..old_steps.size]),
    new_lost: count_at(level, accepted[..new_steps.size]),
    lost_early: early.count(loss => accepted[loss.message].message.level == level),
  })

  lost_early = early.filter(loss => is_protected(accepted[loss.message].message.level, lowest))
  needs = new_side.history.files.map(
    file => needed_until(file, new_side.history, old_steps, accepted, lowest)
  )
  :room(_, _, keep_error_days) = new_side.terms.limits else panic("the new policy goes by room")
  smallest = suggestion.smallest(new_side.extents, needs, keep_error_days)
  Verdict { lowest, lost_early, tallies, smallest }
}

fn count_at(level: Level, accepted: [Accepted]) -> Size {
  accepted.count(each => each.message.level == level)
}
