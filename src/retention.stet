// Assesses a logger's pruning by its limits, for the audit. It shares no code with either logger.
import time
import ./history { Pruning }

pub type Limits =
  | count(backups: Size)                                             // the old logger's
  | room(keep_bytes: Size, keep_days: Size?, keep_error_days: Size)  // the new policy's

// All that the limits ask of a file.
pub data Extent { day: time.DayNumber, size: Size, holds_error: Bool }

pub type Finding = within_limits | pruned_too_much | kept_too_much

// Which of the new policy's limits a pruned file was over.
pub type Reason = too_old | no_room

// Whether the closed files are over the limits, when those are `files[oldest..open]`.
pub spec fn is_over(limits: Limits, files: [Extent], oldest: Int, open: Int) -> Bool {
  0 <= oldest < open < files.size and match limits {
    :count(backups) => files[oldest..open].size > backups
    :room(keep_bytes, keep_days, keep_error_days) => {
      age = files[open].day - files[oldest].day
      is_spared = files[oldest].holds_error and age <= keep_error_days
      files[oldest..open].sum(file => file.size) > keep_bytes
        or (keep_days is some(days) and age > days and not is_spared)
    }
  }
}

// Whether every file that was pruned had to go, at the time when it went.
pub spec fn were_all_due(limits: Limits, files: [Extent], prunings: [Pruning]) -> Bool {
  every index, pruning in prunings { is_over(limits, files, index, pruning.open_file) }
}

// Returns the total size of the first n files, for every n.
pub fn running_sizes(files: [Extent]) -> List<Int> {
  claim result.size == files.size + 1
  claim every end in 0..=files.size { result[end] == files[..end].sum(file => file.size) }

  var totals: List<Int> = [0]
  for index, file in files { totals.push(totals[index] + file.size) }
  totals
}

fn is_too_old(file: Extent, open: Extent, keep_days: Size?, keep_error_days: Size) -> Bool {
  days = keep_days else return false
  max_age = if file.holds_error { max(days, keep_error_days) } else { days }
  open.day - file.day > max_age
}

// `totals` are the files' running sizes.
pub fn must_prune(limits: Limits, files: [Extent], totals: [Int], oldest: Int, open: Int) -> Bool {
  if not (0 <= oldest < open < files.size) { return false }
  match limits {
    :count(backups) => open - oldest > backups
    :room(keep_bytes, keep_days, keep_error_days) => totals[open] - totals[oldest] > keep_bytes
      or is_too_old(files[oldest], files[open], keep_days, keep_error_days)
  }
}

// Says why `files[pruned]` had to go while `files[open]` was open. Returns none for the old logger,
// which has just one limit.
pub fn reason(limits: Limits, files: [Extent], pruned: Int, open: Int) -> Reason? {
  require 0 <= pruned < open < files.size
  claim (result is none) == (limits is :count(_))

  // A file is too old just when it would have gone even if there had been room for it.
  claim if limits is :room(_, days, error_days) {
    every bytes: Size {
      if bytes >= files[pruned..open].sum(file => file.size) {
        (result is :too_old) == is_over(:room(bytes, days, error_days), files, pruned, open)
      }
    }
  }

  // If it had no room, it would have gone even with no limit on days.
  claim if result is :no_room and is_over(limits, files, pruned, open) {
    limits is :room(bytes, _, _) and is_over(:room(bytes, none, 0), files, pruned, open)
  }

  :room(_, keep_days, keep_error_days) = limits else return none
  if is_too_old(files[pruned], files[open], keep_days, keep_error_days) {
    :too_old
  } else {
    :no_room
  }
}

// `files` are all that the logger started, oldest first, and `prunings[i]` removed `files[i]`.
pub fn assess(limits: Limits, files: [Extent], prunings: [Pruning]) -> Finding {
  claim (result is :pruned_too_much) == not were_all_due(limits, files, prunings)
  claim (result is :within_limits)
    == (were_all_due(limits, files, prunings)
      and not is_over(limits, files, prunings.size, files.size - 1))

  totals = running_sizes(files)
  for index, pruning in prunings {
    if not must_prune(limits, files, totals, index, pruning.open_file) { return :pruned_too_much }
  }

  if must_prune(limits, files, totals, prunings.size, files.size - 1) { return :kept_too_much }
  :within_limits
}
