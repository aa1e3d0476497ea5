// The new policy's repeat summaries. A run of equal messages is written as the first of them and a
// count of the rest. A run ends with its day, so each day's files account for that day's messages.
import time
import ./changes { RepeatCount }
import ./script { Message }

// Something to write: the message itself, or a summary of its repeats with the time of the last.
pub data Draft { at: Moment, message: Message, repeats: RepeatCount? = none }

pub data Run { message: Message, last_at: Moment, repeats: Size }

pub type Repeats { pub readonly run: Run? = none }

spec fn messages_in(drafts: [Draft]) -> Int { drafts.sum(draft => draft.repeats else 1) }

spec fn Repeats.pending(self) -> Int {
  if @run is some(run) { run.repeats } else { 0 }
}

// Whether the draft gives the run's message, its count and the time of its last repeat.
spec fn summarizes(draft: Draft, run: Run?) -> Bool {
  run is some(ended)
    and draft.message == ended.message
    and draft.repeats == ended.repeats
    and draft.at == ended.last_at
}

pub fn Repeats.new() -> Repeats {
  claim result.run is none

  Repeats {}
}

// Ends the run, and returns its summary if it needs one.
pub fn Repeats.finish(edit self) -> List<Draft> {
  claim messages_in(result) == old @pending() and @run is none
  claim every draft in result { summarizes(draft, old @run) }

  run = @run.take() else return []
  if run.repeats == 0 { return [] }
  [Draft { at: run.last_at, message: run.message, repeats: run.repeats }]
}

// Returns what has to be written now.
pub fn Repeats.accept(edit self, at: Moment, message: Message) -> List<Draft> {
  // Each message is written or counted, exactly once.
  claim messages_in(result) + @pending() == old @pending() + 1

  // It's held back just when it repeats the one before on the same day, and else written in full.
  claim result.is_empty()
    == (old @run is some(run)
      and run.message == message
      and time.date(run.last_at) == time.date(at))
  claim result.is_empty() or result.last() == Draft { at, message }
  claim @run is some(run) and run.message == message and run.last_at == at

  // A count is never passed on to another message. It's written first, as its own run's summary.
  claim result.is_empty() or @pending() == 0
  claim every index in 0..result.size - 1 { summarizes(result[index], old @run) }

  if edit @run is some(run) and run.message == message and time.date(run.last_at) == time.date(at) {
    run.repeats += 1
    run.last_at = at
    return []
  }

  var drafts = @finish()
  drafts.push(Draft { at, message })
  @run = Run { message, last_at: at, repeats: 0 }
  drafts
}
