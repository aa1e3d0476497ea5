// These tests call the real C code, which writes to a temporary folder.
import ./changes { Written }
import ./models
import ./samples { second }

const roomy = Settings { max_bytes: 1000, backups: 20 }

fn files_in(out: grants.Writable) -> samples.Folder { samples.folder_of(stored_files(out)) }

test "a file is closed only once it has reached the limit, and the oldest is pruned" {
  out = grants.writable("out")
  var logger = Logger.open(out, folder_name, Settings { max_bytes: 29, backups: 1 })
  for text in ["a", "b", "c", "d"] { _ = logger.write(second(0), "INFO", text) }
  expect logger.write(second(0), "INFO", "e")
    == [:started(:size), :pruned, :wrote(Written { line: "1970-01-01 00:00:00 INFO  e\n" })]

  _ = logger.close(second(0))
  expect files_in(out) == [
    ("app.log.1", "1970-01-01 00:00:00 INFO  c\n1970-01-01 00:00:00 INFO  d\n"),
    ("app.log", "1970-01-01 00:00:00 INFO  e\n"),
  ]
}

test "a count waits for the next message, even if that comes on another day" {
  out = grants.writable("out")
  var logger = Logger.open(out, folder_name, roomy)
  for at in -3..0 { _ = logger.write(second(at), "WARN", "a") }
  _ = logger.write(second(0), "INFO", "a")
  _ = logger.close(second(0))
  expect files_in(out) == [
    ("app.log.1", "1969-12-31 23:59:57 WARN  a\n"),
    (
      "app.log",
      "1970-01-01 00:00:00 WARN  last message repeated 2 times\n1970-01-01 00:00:00 INFO  a\n",
    ),
  ]
}

test "closing writes the count" {
  var logger = Logger.open(grants.writable("out"), folder_name, roomy)
  _ = logger.write(second(0), "INFO", "a")
  expect logger.write(second(1), "INFO", "a").is_empty()
  line = "1970-01-01 00:00:02 INFO  last message repeated 1 time\n"
  expect logger.close(second(2)) == [:wrote(Written { line, repeats: 1 })]
}

test "each restart moves the earlier files aside" {
  out = grants.writable("out")
  for run in 0..12 {
    var logger = Logger.open(out, folder_name, roomy)
    expect logger.write(second(run), "INFO", "a")[0]
      == :started(if run == 0 { :first_line } else { :restart })
    _ = logger.close(second(run))
  }

  expect files_in(out).map(file => copy file.1)
    == List.filled_by(12, run => "1970-01-01 00:00:{run.zero_pad(2)} INFO  a\n")
}

test "a folder that can't be used is a failure" {
  out = grants.writable("out")
  expect Logger.open(out, "missing/old", roomy) fails glue.LibraryError { .. }
  expect stored_files(out) fails glue.LibraryError { .. }
}

fn expect_as_modeled(settings: Settings, events: [Event]) {
  out = grants.writable("out")
  history = replay(out, settings, events)
  expect history.files.map(file => (file.cause, file.contents()))
    == models.old_files(settings, events)
  expect files_in(out) == models.old_folder(settings, events)

  audited =
    audit.check(history, terms(settings), audit.accepted_messages(events), stored_files(out))
  expect audited.names.size == min(history.files.size, settings.backups + 1)
}

test "any script leaves the files that the model does, and passes the audit" (
  moves: List<samples.Move>,
  max_bytes: samples.FileLimit,
  backups: samples.Backups,
) {
  expect_as_modeled(Settings { max_bytes, backups }, samples.events(moves))
}

// The audit sees the folder only at the end, so it can't check this.
test "files are started and pruned in the very call that says so" (
  moves: List<samples.Move>,
  max_bytes: samples.FileLimit,
  backups: samples.Backups,
) {
  out = grants.writable("out")
  settings = Settings { max_bytes, backups }
  var history = History.new(), logger = Logger.open(out, folder_name, settings)
  for event in samples.events(moves) {
    if event.action is :log(message) {
      history.record(:end, logger.write(event.at, message.level.label, message.text))
    } else {
      history.record(:end, logger.close(event.at))
      logger = Logger.open(out, folder_name, settings)
    }

    // The open file's last lines may still be in C's buffer.
    stored = files_in(out)
    kept = history.kept_files()
    expect stored.size == kept.size
    for index in 0..kept.size - 1 { expect stored[index].1 == kept[index].contents() }
  }
}

test "a file that's exactly at the limit is closed, and one that's a byte short isn't" {
  events = samples.events(
    [samples.Happening.short, :other_text, :short].map(happening => samples.Move {
      tick: :no_time,
      happening,
    })
  )
  expect_as_modeled(Settings { max_bytes: each(56, 57), backups: 1 }, events)
}

test "a count is dated by the restart that writes it, or by the script's last line" {
  events = script.parse("""
    2027-01-06 09:00:00 INFO a
    2027-01-06 09:00:01 INFO a
    2027-01-08 09:00:02 restart
    2027-01-08 09:00:03 INFO a
    2027-01-05 09:00:04 INFO a
    """)
  expect_as_modeled(roomy, events)
  expect files_in(grants.writable("out")).map(file => copy file.1) == [
    "2027-01-06 09:00:00 INFO  a\n",
    "2027-01-08 09:00:02 INFO  last message repeated 1 time\n",
    "2027-01-08 09:00:03 INFO  a\n",
    "2027-01-05 09:00:04 INFO  last message repeated 1 time\n",
  ]
}
