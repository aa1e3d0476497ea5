// The old logger's line formatting, which the new policy reuses. line_format.c answers the port.

// Every answer from C is tested against this type, so a Line is always exactly one whole line.
pub type Line = Text where it.ends_with("\n") and it.count("\n") == 1

pub port LineFormat {
  format(at: Moment, label: Str, text: Str) readonly -> Line
    require not label.has(0)
}
