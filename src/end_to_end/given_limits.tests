// A test states its limits once, and gets both the command's options and the models' limits.
import ../old_logger { Settings }
import ../rotation { Policy }

// Each field is an option, which is left out if it's none.
pub data GivenLimits {
  old_max_bytes: Size? = none,
  old_backups: Size? = none,
  new_max_bytes: Size? = none,
  keep_bytes: Size? = none,
  keep_days: Size? = none,
  keep_error_days: Size? = none,
}

pub fn GivenLimits.options(self) -> Text {
  var options = List<Text>()
  for (name, value) in [
    ("--old-max-bytes", @old_max_bytes),
    ("--old-backups", @old_backups),
    ("--new-max-bytes", @new_max_bytes),
    ("--new-keep-bytes", @keep_bytes),
    ("--new-keep-days", @keep_days),
    ("--new-keep-error-days", @keep_error_days),
  ] {
    if value is some(limit) { options.push("{name} {limit}") }
  }

  options.join(" ")
}

// The defaults here and in `policy` are README.md's. They're spelled out again to check main's.
pub fn GivenLimits.settings(self) -> Settings {
  Settings { max_bytes: @old_max_bytes else 1_000_000, backups: @old_backups else 5 }
}

pub fn GivenLimits.policy(self) -> Policy {
  settings = @settings()
  Policy {
    max_bytes: @new_max_bytes else settings.max_bytes,
    keep_bytes: @keep_bytes else (settings.max_bytes * settings.backups),
    keep_days: @keep_days,
    keep_error_days: @keep_error_days else 0,
  }
}
