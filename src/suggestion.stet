// Finds the smallest limits under which the new policy keeps each file for as long as it's needed.
//
// Its limits on keeping don't change what it writes, so they can be tried on the days and sizes of
// one run's files. `files[i]` has to be kept until `needed_until[i]` is the open file.
import ./retention { Extent, Limits, is_over }

pub data Suggestion { keep_bytes: Size, keep_days: Size }

// The oldest file that's left, after pruning from `oldest` on for as long as the limits require it.
spec fn oldest_left(limits: Limits, files: [Extent], oldest: Int, open: Int) -> Int {
  if is_over(limits, files, oldest, open) {
    oldest_left(limits, files, oldest + 1, open)
  } else {
    oldest
  }
}

// How many files have been pruned by the time that `open` is the open file.
spec fn pruned_count(limits: Limits, files: [Extent], open: Int) -> Int {
  if open < 0 {
    0
  } else {
    oldest_left(limits, files, pruned_count(limits, files, open - 1), open)
  }
}

pub spec fn is_enough(limits: Limits, files: [Extent], needed_until: [Size]) -> Bool {
  every open in 0..files.size {
    every file, until in needed_until { until <= open or pruned_count(limits, files, open) <= file }
  }
}

fn keeps_needed(limits: Limits, files: [Extent], totals: [Int], needed_until: [Size]) -> Bool {
  var oldest = 0
  for open in 0..files.size {
    while retention.must_prune(limits, files, totals, oldest, open) {
      if open < needed_until[oldest] { return false }
      oldest += 1
    }
  }

  true
}

// Returns the first number that passes, given that `enough` does, and so does any above one that
// does.
fn least(enough: Size, passes: fn(Size) -> Bool) -> Size {
  var low: Size = 0, high = enough
  while low < high {
    middle = (low + high) / 2
    if passes(middle) { high = middle } else { low = middle + 1 }
  }

  high
}

// The number of days from the earliest file to the latest.
fn day_span(files: [Extent]) -> Size {
  claim every a in files {
    every b in files { a.day - b.day <= result }
  }

  earliest = files.min_by(file => file.day) else return 0
  latest = files.max_by(file => file.day) else return 0
  latest.day - earliest.day
}

pub fn smallest(files: [Extent], needed_until: [Size]) -> Suggestion {
  require needed_until.size == files.size
  claim is_enough(:room(result.keep_bytes, result.keep_days), files, needed_until)

  // No fewer bytes will do, whatever the days, and no fewer days will do with those bytes.
  claim every bytes in 0..result.keep_bytes {
    every days: Size? { not is_enough(:room(bytes, days), files, needed_until) }
  }

  claim every days in 0..result.keep_days {
    not is_enough(:room(result.keep_bytes, days), files, needed_until)
  }

  totals = retention.running_sizes(files)
  keep_bytes = least(
    totals[files.size],
    bytes => keeps_needed(:room(bytes, none), files, totals, needed_until),
  )
  keep_days = least(
    day_span(files),
    days => keeps_needed(:room(keep_bytes, days), files, totals, needed_until),
  )
  Suggestion { keep_bytes, keep_days }
}
