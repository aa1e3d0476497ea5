import system { FakeDisk }
import ./models
import ./samples

with Fs, Disk, FileInfo, FileControl = FakeDisk.new()

const roomy = Policy { max_bytes: 1000, keep_bytes: 1000, keep_days: none }

fn files_after(policy: Policy, events: [Event]) -> samples.Folder {
  folder = io.Folder.open_or_create("new")
  _ = replay(folder, policy, events)
  samples.folder_of(stored_files(folder))
}

test "a restart writes the count and carries on in the same file, and a new day doesn't" {
  events = script.parse("""
    2027-01-06 23:59:56 WARN a
    2027-01-06 23:59:57 WARN a
    2027-01-06 23:59:58 restart
    2027-01-06 23:59:59 WARN a
    2027-01-07 00:00:00 WARN a
    """)
  first_day = """
    2027-01-06 23:59:56 WARN  a
    2027-01-06 23:59:57 REPEAT 1 more: WARN a
    2027-01-06 23:59:59 WARN  a
    """
  expect files_after(roomy, events) == [
    ("app-000001-2027-01-06.log", "{first_day}\n"),
    ("app-000002-2027-01-07.log", "2027-01-07 00:00:00 WARN  a\n"),
  ]
}

test "numbers outgrow their padding without losing their order" {
  io.make_folders("new")
  io.save("new/app-999999-2027-01-05.log", "earlier\n")
  events = script.parse("""
    2027-01-06 09:00:00 INFO a
    2027-01-06 09:00:00 restart
    2027-01-07 09:00:00 INFO b
    """)
  expect files_after(roomy, events).map(file => copy file.0)
    == ["app-999999-2027-01-05.log", "app-1000000-2027-01-06.log", "app-1000001-2027-01-07.log"]
}

test "a file that isn't the logger's is left alone" {
  name = each("notes.txt", "app-1-2027-01-06.log", "app-000001-2027-13-06.log")
  io.make_folders("new")
  io.save("new/{name}", "mine")
  _ = files_after(Policy { ..roomy, keep_bytes: 0 }, script.parse("2027-01-06 09:00:00 INFO a"))
  expect io.read_text("new/{name}") == "mine"
}

test "a full disk is a failure" {
  Fs.free_bytes = 0
  expect files_after(roomy, script.parse("2027-01-06 09:00:00 INFO a")) fails io.Error {
    reason: :full,
    ..,
  }
}

test is_error {
  "2027-01-06 09:00:00 ERROR a"       => true
  "2027-01-06 09:00:00 ERROR "        => true
  "2027-01-06 09:00:00 REPEAT 12 more: ERROR a" => true
  "2027-01-06 09:00:00 REPEAT 1 more: ERROR " => true
  "2027-01-06 09:00:00 WARN  ERROR a" => false
  "2027-01-06 09:00:00 INFO  2 more: ERROR a" => false
  "2027-01-06 09:00:00 INFO  REPEAT 2 more: ERROR a" => false
  "2027-01-06 09:00:00 REPEAT 2 more: INFO ERROR a" => false
  "2027-01-06 09:00:00 REPEAT 2 more: INFO 2 more: ERROR a" => false
  ""                                  => false
}

const longer_for_errors = Policy { ..roomy, keep_days: 1, keep_error_days: 7 }

test "a file is kept for its ERROR, wherever the restarts come" {
  var source = ""
  for line in [
    "2027-01-01 09:00:00 INFO a",
    "2027-01-02 09:00:00 INFO b",
    "2027-01-02 09:00:00 ERROR c",
    "2027-01-02 09:00:00 INFO d",
    "2027-01-05 09:00:00 INFO e",
    "2027-01-09 09:00:00 INFO f",
  ] {
    source.add("{line}\n")
    if each(false, true) { source.add("{line[..19]} restart\n") }
  }

  expect files_after(longer_for_errors, script.parse(source)).map(file => copy file.0)
    == ["app-000002-2027-01-02.log", "app-000003-2027-01-05.log", "app-000004-2027-01-09.log"]
}

test "a count of ERRORs keeps its file after the first of them was pruned for room" {
  events = script.parse("""
    2027-01-01 09:00:00 ERROR a
    2027-01-01 09:00:01 ERROR a
    2027-01-01 09:00:02 restart
    2027-01-08 09:00:00 INFO b
    """)
  expect files_after(Policy { ..longer_for_errors, max_bytes: 1, keep_bytes: 50 }, events) == [
    ("app-000002-2027-01-01.log", "2027-01-01 09:00:01 REPEAT 1 more: ERROR a\n"),
    ("app-000003-2027-01-08.log", "2027-01-08 09:00:00 INFO  b\n"),
  ]
}

fn expect_as_modeled(policy: Policy, events: [Event]) {
  folder = io.Folder.open_or_create("new")
  history = replay(folder, policy, events)
  stored = stored_files(folder)
  expect samples.folder_of(stored) == models.new_folder(policy, events)
  expect audit.check(history, terms(policy), audit.accepted_messages(events), stored).names.size
    == stored.size
}

test "any script leaves the files that the model does, and passes the audit" (
  moves: List<samples.Move>,
  max_bytes: samples.FileLimit,
  keep_bytes: samples.Room,
  keep_days: samples.Days?,
  keep_error_days: samples.Days,
) {
  expect_as_modeled(
    Policy { max_bytes, keep_bytes, keep_days, keep_error_days },
    samples.events(moves),
  )
}

// Few of the limits above leave a file's fate to its ERROR, so these do.
test "the same holds when files with an ERROR have far more days" (
  moves: List<samples.Move>,
  max_bytes: samples.FileLimit,
) {
  expect_as_modeled(
    Policy { ..longer_for_errors, max_bytes, keep_error_days: 14 },
    samples.events(moves),
  )
}
