// These tests call the real C code, in its sandbox.
import time

fn format_at(at: Str, label: Str, text: Str) -> Text {
  LineFormat.format(time.parse(at) else panic("the test's time is valid"), label, text)
}

test format_at {
  "2027-01-06T09:00:05Z", "INFO", "café %s"     => "2027-01-06 09:00:05 INFO  café %s\n"
  "2027-01-06T09:00:05Z", "REPEAT", "a"         => "2027-01-06 09:00:05 REPEAT a\n"
  "0000-01-01T00:00:00Z", "ERROR", ""           => "0000-01-01 00:00:00 ERROR \n"
  "9999-12-31T23:59:59Z", "WARN", "a\nb\0c\x7f" => "9999-12-31 23:59:59 WARN  a#012b#000c#177\n"
}

test "a long message isn't cut short" {
  expect LineFormat.format(Moment.epoch(), "INFO", "\t".repeat(100_000))
    == "1970-01-01 00:00:00 INFO  {"#011".repeat(100_000)}\n"
}

test "any text gives one line, with its control characters escaped" (text: Text) {
  var expected = "1970-01-01 00:00:00 INFO  "
  for char in text.chars {
    code = Int(char)
    expected.add(if code < 32 or code == 127 { "#{code.to_radix(8, 3)}" } else { "{char}" })
  }

  expect LineFormat.format(Moment.epoch(), "INFO", text) == "{expected}\n"
}
