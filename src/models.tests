// Plain models of the two loggers, as README.md describes them. Each finds the lines first, and
// then deals them into files. They share no code with the loggers, so one slip can't change both.
import time
import ./changes { Cause }
import ./old_logger { Settings }
import ./rotation { Policy }
import ./script { Event, Message }

pub fn stamp(event: Event) -> Text { time.format(event.at)[..19].replace("T", " ") }

// A tab is the only control character in the samples.
pub fn line_at(event: Event, label: Str, text: Str) -> Text {
  "{stamp(event)} {label.pad_end(5)} {text.replace("\t", "#011")}\n"
}

fn day_of(text: Str) -> time.Date {
  time.Date.parse(text[..10]) else panic("lines begin with a date")
}

// Returns the lines of each of the old logger's runs, from one restart to the next.
fn old_lines(events: [Event]) -> List<List<Text>> {
  var runs: List<List<Text>> = [[]], start = 0
  while start < events.size {
    var end = start + 1
    while end < events.size and events[end].action == events[start].action { end += 1 }
    if events[start].action is :log(Message { level, text }) {
      edit lines = runs[runs.size - 1]
      lines.push(line_at(events[start], level.label, text))
      if end - start > 1 {
        count = end - start - 1
        summary = "last message repeated {count} {if count == 1 { "time" } else { "times" }}"

        // It's written by the event that ends the repeats, or else when the script ends.
        lines.push(line_at(events[min(end, events.size - 1)], level.label, summary))
      }
    } else {
      runs.push([])
    }

    start = end
  }

  runs
}

// Returns why the old logger starts each file and what it writes there, even if it's later pruned.
pub fn old_files(settings: Settings, events: [Event]) -> List<(Cause, Text)> {
  var files = List<(Cause, Text)>()
  for lines in old_lines(events) {
    for index, line in lines {
      cause: Cause? = match files.last() {
        none => :first_line
        some(_) if index == 0 => :restart
        some((_, open)) if day_of(open) != day_of(line) => :day
        some((_, open)) if open.size >= settings.max_bytes => :size
        else => none
      }

      if cause is some(reason) { files.push((reason, "")) }
      files[files.size - 1].1.add(line)
    }
  }

  files
}

// For each file that the old logger prunes, returns the position of the one that pushes it out.
pub fn old_prunings(settings: Settings, events: [Event]) -> List<Int> {
  pruned = max(old_files(settings, events).size - settings.backups - 1, 0)
  List.filled_by(pruned, file => file + settings.backups + 1)
}

// Returns the name and contents of each file that the old logger leaves, oldest first.
pub fn old_folder(settings: Settings, events: [Event]) -> List<(Text, Text)> {
  files = old_files(settings, events)
  kept = files.last_items(settings.backups + 1)
  List.filled_by(kept.size, index => {
    age = kept.size - 1 - index
    name: Text = if age == 0 { "app.log" } else { "app.log.{age}" }
    (name, copy kept[index].1)
  })
}

fn is_repeat(first: Event, later: Event) -> Bool {
  first.action == later.action and time.date(first.at) == time.date(later.at)
}

fn new_lines(events: [Event]) -> List<Text> {
  var lines = List<Text>(), start = 0
  while start < events.size {
    var end = start + 1
    while end < events.size and is_repeat(events[start], events[end]) { end += 1 }
    if events[start].action is :log(Message { level, text }) {
      lines.push(line_at(events[start], level.label, text))
      if end - start > 1 {
        summary = "{end - start - 1} more: {level.label} {text}"
        lines.push(line_at(events[end - 1], "REPEAT", summary))
      }
    }

    start = end
  }

  lines
}

// Returns why the new policy starts each file and what it writes there, even if it's later pruned.
pub fn new_files(policy: Policy, events: [Event]) -> List<(Cause, Text)> {
  var files = List<(Cause, Text)>()
  for line in new_lines(events) {
    cause: Cause? = match files.last() {
      none => :first_line
      some((_, open)) if day_of(open) != day_of(line) => :day
      some((_, open)) if open.size + line.size > policy.max_bytes => :size
      else => none
    }

    if cause is some(reason) { files.push((reason, "")) }
    files[files.size - 1].1.add(line)
  }

  files
}

fn holds_error(contents: Str) -> Bool {
  contents.lines().any(line => {
    (before, after) = line[20..].cut_text(" more: ")
    before.starts_with("ERROR ")
      or (before.starts_with("REPEAT ") and (after else "").starts_with("ERROR "))
  })
}

// Takes the contents of a closed file, and of the open one.
fn is_young(policy: Policy, closed: Str, open: Str) -> Bool {
  age = time.days_between(day_of(closed), day_of(open))
  age <= (policy.keep_days else age) or (holds_error(closed) and age <= policy.keep_error_days)
}

// For each file that the new policy prunes, returns the position of the one that pushes it out.
pub fn new_prunings(policy: Policy, events: [Event]) -> List<Int> {
  files = new_files(policy, events)
  var prunings = List<Int>()
  for open in 0..files.size {
    while prunings.size < open {
      closed = files[prunings.size..open]
      closed_bytes = closed.sum(file => file.1.size)
      if closed_bytes <= policy.keep_bytes and is_young(policy, closed[0].1, files[open].1) {
        break
      }

      prunings.push(open)
    }
  }

  prunings
}

// For each file that the new policy prunes, says why.
pub fn new_reasons(policy: Policy, events: [Event]) -> List<Text> {
  files = new_files(policy, events)
  var reasons = List<Text>()
  for file, open in new_prunings(policy, events) {
    reasons.push(if is_young(policy, files[file].1, files[open].1) { "no room" } else { "too old" })
  }

  reasons
}

// Returns the name and contents of each file that the new policy leaves, oldest first.
pub fn new_folder(policy: Policy, events: [Event]) -> List<(Text, Text)> {
  files = new_files(policy, events)
  pruned = new_prunings(policy, events).size
  List.filled_by(files.size - pruned, index => {
    contents = files[pruned + index].1
    ("app-{(pruned + index + 1).zero_pad(6)}-{day_of(contents)}.log", copy contents)
  })
}
