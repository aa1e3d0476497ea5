// The new policy's rotation and pruning. It decides, and new_logger changes the disk to match.
//
// Files are numbered in the order that they were started, and never renamed. "Oldest" goes by that
// number and not by the day, since the clock can be set back.
import time
import ./changes { Cause }

pub data Policy {
  max_bytes: Int,             // the limit on one file
  keep_bytes: Size,           // the limit on all the closed files together
  keep_days: Size?,           // how many days before the open file's a closed file may be from
  keep_error_days: Size = 0,  // the same for a file that holds an ERROR, if it's more
}

pub data NumberedFile { number: Int, day: time.Date, size: Size }

// What came of looking for an ERROR in the oldest closed file.
pub type ErrorSearch = found | not_found | skipped

pub type Rotation {
  pub readonly closed: Deque<NumberedFile> = Deque(),
  pub readonly open: NumberedFile? = none,
  closed_bytes: Int = 0,
}
  // The closed files are in order, oldest first, and the open file is newer than all of them.
  claim every j in 0..@closed.size {
    every i in 0..j { @closed.items()[i].number < @closed.items()[j].number }
  }
  claim every file in @closed.items() { @open is some(open) and file.number < open.number }
  claim @closed_bytes == @closed.items().sum(file => file.size)

// Every file, oldest first.
pub spec fn Rotation.files(self) -> [NumberedFile] {
  if @open is some(open) { @closed.items() + [open] } else { @closed.items() }
}

// Carries on with the files that are in the folder, given oldest first. Returns none if they're out
// of order, or two have the same number.
pub fn Rotation.resume(found: [NumberedFile]) -> Rotation? {
  claim if result is some(rotation) { rotation.files() == found }
  claim (result is not none) == every i in 1..found.size { found[i - 1].number < found[i].number }

  var rotation = Rotation {}
  for file in found {
    if rotation.open is some(open) and open.number >= file.number { return none }
    rotation.start(file)
  }

  rotation
}

fn Rotation.start(edit self, file: NumberedFile) {
  proved require if @open is some(open) { open.number < file.number }
  claim @closed.items() == old @files() and @open == file

  if @open is some(open) {
    @closed.push_back(open)
    @closed_bytes += open.size
  }

  @open = file
}

// Says why a line needs a new file, or returns none if it goes in the open one.
fn cause_to_rotate(open: NumberedFile?, policy: Policy, day: time.Date, line_size: Size) -> Cause? {
  file = open else return :first_line
  if file.day != day { return :day }
  if file.size + line_size > policy.max_bytes { return :size }
  none
}

// Makes room for a line, which the caller must then add to the open file. If that has to be a new
// file, it returns the reason.
pub fn Rotation.place_line(edit self, policy: Policy, day: time.Date, line_size: Size) -> Cause? {
  // The whole line goes in one file, of its own day, and no other file changes.
  claim @open is some(open) and open.day == day
  claim if result is none {
    @closed.items() == old @closed.items()
      and old @open is some(was)
      and @open == NumberedFile { ..was, size: was.size + line_size }
  } else {
    @closed.items() == old @files() and @open is some(open) and open.size == line_size
  }

  // A file passes the limit only if it has just one line, and it isn't closed while a line fits.
  claim @open is some(open) and (open.size <= policy.max_bytes or open.size == line_size)
  claim (result is none)
    == (old @open is some(was) and was.day == day and was.size + line_size <= policy.max_bytes)

  // The reason that's given is true, and a change of day comes before the size.
  claim (result is :first_line) == (old @open is none)
  claim (result is :day) == (old @open is some(was) and was.day != day)
  claim result is not :restart

  // A new file never has the number of one that's there.
  claim if result is not none {
    every file in old @files() { @open is some(open) and file.number < open.number }
  }

  cause = cause_to_rotate(@open, policy, day, line_size)
  if cause is not none {
    @start(NumberedFile { number: (@open?.number else 0) + 1, day, size: line_size })
  } else if edit @open is some(open) {
    open.size += line_size
  }

  cause
}

// Whether the closed files take too much room, or the oldest is too old. `holds_error` is about the
// oldest.
spec fn Rotation.is_over(self, policy: Policy, holds_error: Bool) -> Bool {
  @closed.items().sum(file => file.size) > policy.keep_bytes
    or (@closed.items().first() is some(oldest)
      and @open is some(open)
      and policy.keep_days is some(days)
      and open.day.day_number() - oldest.day.day_number() > days
      and (not holds_error
        or open.day.day_number() - oldest.day.day_number() > policy.keep_error_days))
}

fn Rotation.must_prune(self, policy: Policy, holds_error: Bool) -> Bool {
  if @closed_bytes > policy.keep_bytes { return true }
  (some(oldest), some(open), some(days)) =
    (@closed.first(), @open, policy.keep_days) else return false
  max_age = if holds_error { max(days, policy.keep_error_days) } else { days }
  time.days_between(oldest.day, open.day) > max_age
}

// Returns the oldest closed file, if it's to be kept or pruned by whether it holds an ERROR.
pub fn Rotation.file_in_doubt(self, policy: Policy) -> NumberedFile? {
  claim (result is none) == (@is_over(policy, true) == @is_over(policy, false))
  claim result is none or result == @closed.items().first()

  if @must_prune(policy, true) == @must_prune(policy, false) { return none }
  @closed.first()
}

// Forgets and returns the next file to remove, or returns none if the rest should be kept.
pub fn Rotation.prune_one(edit self, policy: Policy, search: ErrorSearch) -> NumberedFile? {
  // The search may be skipped only if an ERROR would make no difference.
  proved require if search is :skipped { @is_over(policy, true) == @is_over(policy, false) }

  // It takes the oldest closed file, and leaves all the others.
  claim @open == old @open
  claim if result is some(pruned) {
    old @closed.items() == [pruned] + @closed.items()
      and every file in @files() { pruned.number < file.number }
  } else {
    @closed.items() == old @closed.items()
  }

  claim (result is not none) == old @is_over(policy, search is :found)

  // No ERROR keeps the closed files over their room, and while they fit, none goes within its days.
  claim if result is none { @closed.items().sum(file => file.size) <= policy.keep_bytes }
  claim if search is :found and result is some(pruned) and @open is some(open) {
    open.day.day_number() - pruned.day.day_number() > policy.keep_error_days
      or pruned.size + @closed.items().sum(file => file.size) > policy.keep_bytes
  }

  oldest = try @closed.first()
  if not @must_prune(policy, search is :found) { return none }
  @closed_bytes -= oldest.size
  @closed.pop_front()
}
