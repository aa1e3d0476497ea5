// Finds where a script's clock goes back. That's allowed, but files then don't age as they would in
// real life, so the report warns of it.
import ./script { Event }

// The event at `line_number` is earlier than the one just before it.
pub data Setback { line_number: Int, from: Moment, to: Moment }

pub data Setbacks { count: Size, longest: Setback }

// Whether the event at `index` is earlier than the one before it.
spec fn goes_back(events: [Event], index: Int) -> Bool {
  0 < index < events.size and events[index].at < events[index - 1].at
}

pub fn find(events: [Event]) -> Setbacks? {
  // There are none just when the whole script is in order.
  claim (result is none) == every j in 0..events.size {
    every i in 0..j { events[i].at <= events[j].at }
  }

  claim (result?.count else 0) == range_list(0, events.size).count(i => goes_back(events, i))

  // The one that's named is real, none is longer, and none before it is as long.
  claim if result is some(Setbacks { longest, .. }) {
    any at in 1..events.size {
      goes_back(events, at)
        and longest.line_number == events[at].line_number
        and longest.from == events[at - 1].at
        and longest.to == events[at].at
        and every i in 1..events.size {
          length = events[i - 1].at - events[i].at
          if i < at {
            length < longest.from - longest.to
          } else {
            length <= longest.from - longest.to
          }
        }
    }
  }

  var count: Size = 0, longest: Setback? = none
  for index, event in events {
    before = events.get(index - 1) else continue
    if before.at <= event.at { continue }
    count += 1
    if longest is some(other) and other.from - other.to >= before.at - event.at { continue }
    longest = Setback { line_number: event.line_number, from: before.at, to: event.at }
  }

  Setbacks { count, longest: try longest }
}
