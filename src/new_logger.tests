import system { FakeDisk }
import ./audit
import ./samples
import ./script { Message }

with Fs, Disk, FileInfo, FileControl = FakeDisk.new()

const roomy = Policy { max_bytes: 1000, keep_bytes: 1000, keep_days: none }

// Returns the name and contents of each file that's left.
fn files_after(policy: Policy, events: [Event]) -> List<(Text, Text)> {
  folder = io.Folder.open_or_create("new")
  _ = replay(folder, policy, events)
  stored_files(folder).map(file => (copy file.name, file.contents.utf8_lossy()))
}

test "a restart writes the count and carries on in the same file, and a new day doesn't" {
  events = script.parse("""
    2027-01-06 23:59:56 WARN a
    2027-01-06 23:59:57 WARN a
    2027-01-06 23:59:58 restart
    2027-01-06 23:59:59 WARN a
    2027-01-07 00:00:00 WARN a
    """)
  first_day = """
    2027-01-06 23:59:56 WARN  a
    2027-01-06 23:59:57 REPEAT 1 more: WARN a
    2027-01-06 23:59:59 WARN  a
    """
  expect files_after(roomy, events) == [
    ("app-000001-2027-01-06.log", "{first_day}\n"),
    ("app-000002-2027-01-07.log", "2027-01-07 00:00:00 WARN  a\n"),
  ]
}

test "numbers outgrow their padding without losing their order" {
  io.make_folders("new")
  io.save("new/app-999999-2027-01-05.log", "earlier\n")
  events = script.parse("""
    2027-01-06 09:00:00 INFO a
    2027-01-06 09:00:00 restart
    2027-01-07 09:00:00 INFO b
    """)
  expect files_after(roomy, events).map(file => copy file.0)
    == ["app-999999-2027-01-05.log", "app-1000000-2027-01-06.log", "app-1000001-2027-01-07.log"]
}

test "a file that isn't the logger's is left alone" {
  name = each("notes.txt", "app-1-2027-01-06.log", "app-000001-2027-13-06.log")
  io.make_folders("new")
  io.save("new/{name}", "mine")
  _ = files_after(Policy { ..roomy, keep_bytes: 0 }, script.parse("2027-01-06 09:00:00 INFO a"))
  expect io.read_text("new/{name}") == "mine"
}

test "a full disk is a failure" {
  Fs.free_bytes = 0
  expect files_after(roomy, script.parse("2027-01-06 09:00:00 INFO a")) fails io.Error {
    reason: :full,
    ..,
  }
}

// A plain model of the policy as README.md describes it. First it finds the lines, and then it
// deals them into files.
fn is_repeat(first: Event, later: Event) -> Bool {
  first.action == later.action and time.date(first.at) == time.date(later.at)
}

fn model_stamp(event: Event) -> Text { time.format(event.at)[..19].replace("T", " ") }

fn model_lines(events: [Event]) -> List<Text> {
  var lines = List<Text>(), start = 0
  while start < events.size {
    var end = start + 1
    while end < events.size and is_repeat(events[start], events[end]) { end += 1 }
    if events[start].action is :log(Message { level, text }) {
      lines.push("{model_stamp(events[start])} {level.label.pad_end(5)} {text}\n")
      if end - start > 1 {
        stamp = model_stamp(events[end - 1])
        lines.push("{stamp} REPEAT {end - start - 1} more: {level.label} {text}\n")
      }
    }

    start = end
  }

  lines
}

fn day_of(text: Str) -> time.Date {
  time.Date.parse(text[..10]) else panic("lines begin with a date")
}

fn model_files(policy: Policy, lines: [Text]) -> List<(Text, Text)> {
  var files = List<(Text, Text)>(), started = 0
  for line in lines {
    fits = files.last() is some((_, open))
      and day_of(open) == day_of(line)
      and open.size + line.size <= policy.max_bytes
    if not fits {
      started += 1
      files.push(("app-{started.zero_pad(6)}-{day_of(line)}.log", ""))
    }

    files[files.size - 1].1.add(line)
    while files.size > 1 {
      age = time.days_between(day_of(files[0].1), day_of(line))
      closed_bytes = files[..files.size - 1].sum(file => file.1.size)
      if closed_bytes <= policy.keep_bytes and age <= (policy.keep_days else age) { break }
      _ = files.remove(0)
    }
  }

  files
}

type Room = Int where 0 <= it <= 400
type Days = Int where 0 <= it <= 8

test "any script leaves the files that the model does, and passes the audit" (
  moves: List<samples.Move>,
  max_bytes: samples.FileLimit,
  keep_bytes: Room,
  keep_days: Days?,
) {
  policy = Policy { max_bytes, keep_bytes, keep_days }
  events = samples.events(moves)
  folder = io.Folder.open_or_create("new")
  history = replay(folder, policy, events)
  stored = stored_files(folder)
  expect stored.map(file => (copy file.name, file.contents.utf8_lossy()))
    == model_files(policy, model_lines(events))
  expect audit.check(history, audit.accepted_messages(events), stored).names.size == stored.size
}
