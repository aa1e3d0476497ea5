// Finds the smallest limits under which the new policy keeps each file for as long as it's needed.
//
// Its limits on keeping don't change what it writes, so they can be tried on the extents of one
// run's files. `files[i]` has to be kept until `needed_until[i]` is the open file.
import ./retention { Extent, Limits, is_over }

pub data Suggestion { keep_bytes: Size, keep_days: Size }

// The oldest file that's left, after pruning from `oldest` on for as long as the limits require it.
spec fn oldest_left(limits: Limits, files: [Extent], oldest: Int, open: Int) -> Int {
  claim result >= oldest and not is_over(limits, files, result, open)
  claim every file in oldest..result { is_over(limits, files, file, open) }
  decreases open - oldest

  if is_over(limits, files, oldest, open) {
    oldest_left(limits, files, oldest + 1, open)
  } else {
    oldest
  }
}

// How many files have been pruned by the time that `open` is the open file.
spec fn pruned_count(limits: Limits, files: [Extent], open: Int) -> Int {
  claim result >= 0

  if open < 0 {
    0
  } else {
    oldest_left(limits, files, pruned_count(limits, files, open - 1), open)
  }
}

pub spec fn is_enough(limits: Limits, files: [Extent], needed_until: [Size]) -> Bool {
  every open in 0..files.size {
    every file, until in needed_until { until <= open or pruned_count(limits, files, open) <= file }
  }
}

// Whether the `loose` limits never ask for a pruning that the `tight` ones don't.
spec fn is_looser(loose: Limits, tight: Limits, files: [Extent]) -> Bool {
  every open in 0..files.size {
    every oldest in 0..open {
      if is_over(loose, files, oldest, open) { is_over(tight, files, oldest, open) }
    }
  }
}

// This is what allows a binary search, even if the clock goes backward.
proof fn looser_is_enough(loose: Limits, tight: Limits, files: [Extent], needed_until: [Size]) {
  require is_looser(loose, tight, files)
  claim if is_enough(tight, files, needed_until) { is_enough(loose, files, needed_until) }

  prove every open in 0..files.size {
    pruned_count(loose, files, open) <= pruned_count(tight, files, open)
  }
}

// The days for an ERROR never make a file go sooner, and change nothing unless they're more than a
// limit on days. Leaving them out is the same as giving 0.
pub proof fn error_days_only_lengthen(bytes: Size, days: Size?, error_days: Size, files: [Extent]) {
  claim every open in 0..files.size {
    pruned_count(:room(bytes, days, error_days), files, open)
      <= pruned_count(:room(bytes, days, 0), files, open)
  }

  claim if error_days <= (days else error_days) {
    every open in 0..files.size {
      pruned_count(:room(bytes, days, error_days), files, open)
        == pruned_count(:room(bytes, days, 0), files, open)
    }
  }
}

proof fn never_prunes(limits: Limits, files: [Extent], needed_until: [Size]) {
  require every open in 0..files.size { not is_over(limits, files, 0, open) }
  claim is_enough(limits, files, needed_until)

  prove every open in 0..files.size { pruned_count(limits, files, open) == 0 }
}

// `totals` are the files' running sizes.
fn keeps_needed(limits: Limits, files: [Extent], totals: [Int], needed_until: [Size]) -> Bool {
  proved require needed_until.size == files.size and totals.size == files.size + 1
  proved require every end in 0..=files.size { totals[end] == files[..end].sum(file => file.size) }
  claim result == is_enough(limits, files, needed_until)

  var oldest = 0
  for open in 0..files.size {
    invariant oldest == pruned_count(limits, files, open - 1)
    invariant every file in 0..oldest { needed_until[file] < open }
    invariant every earlier in 0..open {
      every file, until in needed_until {
        until <= earlier or pruned_count(limits, files, earlier) <= file
      }
    }

    while retention.must_prune(limits, files, totals, oldest, open) {
      invariant oldest_left(limits, files, oldest, open) == pruned_count(limits, files, open)

      if open < needed_until[oldest] { return false }
      oldest += 1
    }
  }

  true
}

// Finds a number whose limits are enough, while those of the one before aren't. Those of `most`
// have to be.
fn least(most: Size, limits_at: fn(Size) -> Limits, files: [Extent], needed_until: [Size]) -> Size {
  require needed_until.size == files.size
  claim result == most or is_enough(limits_at(result), files, needed_until)
  claim result == 0 or not is_enough(limits_at(result - 1), files, needed_until)

  totals = retention.running_sizes(files)
  var low: Size = 0, high = most
  while low < high {
    middle = (low + high) / 2
    if keeps_needed(limits_at(middle), files, totals, needed_until) {
      high = middle
    } else {
      low = middle + 1
    }
  }

  high
}

// The number of days from the earliest file to the latest.
fn day_span(files: [Extent]) -> Size {
  claim every a in files {
    every b in files { a.day - b.day <= result }
  }

  earliest = files.min_by(file => file.day) else return 0
  latest = files.max_by(file => file.day) else return 0
  latest.day - earliest.day
}

// `keep_error_days` is taken as given.
pub fn smallest(files: [Extent], needed_until: [Size], keep_error_days: Size) -> Suggestion {
  require needed_until.size == files.size
  claim is_enough(:room(result.keep_bytes, result.keep_days, keep_error_days), files, needed_until)

  // No fewer bytes will do, whatever the days, and no fewer days will do with those bytes.
  claim every bytes in 0..result.keep_bytes {
    every days: Size? {
      not is_enough(:room(bytes, days, keep_error_days), files, needed_until)
    }
  }

  claim every days in 0..result.keep_days {
    not is_enough(:room(result.keep_bytes, days, keep_error_days), files, needed_until)
  }

  all_bytes = files.sum(file => file.size)
  keep_bytes = least(all_bytes, bytes => :room(bytes, none, keep_error_days), files, needed_until)
  keep_days =
    least(day_span(files), days => :room(keep_bytes, days, keep_error_days), files, needed_until)

  // Each search starts from a limit that prunes nothing: all the bytes, and then all the days.
  prove is_enough(:room(keep_bytes, none, keep_error_days), files, needed_until) by {
    never_prunes(:room(all_bytes, none, keep_error_days), files, needed_until)
  }

  // It ends just above a limit that isn't enough, and so no tighter one is.
  prove every bytes in 0..keep_bytes {
    every days: Size? {
      not is_enough(:room(bytes, days, keep_error_days), files, needed_until)
    }
  } by {
    looser_is_enough(
      :room(keep_bytes - 1, none, keep_error_days),
      :room(bytes, days, keep_error_days),
      files,
      needed_until,
    )
  }

  prove every days in 0..keep_days {
    not is_enough(:room(keep_bytes, days, keep_error_days), files, needed_until)
  } by {
    looser_is_enough(
      :room(keep_bytes, keep_days - 1, keep_error_days),
      :room(keep_bytes, days, keep_error_days),
      files,
      needed_until,
    )
  }

  Suggestion { keep_bytes, keep_days }
}
