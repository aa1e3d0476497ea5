import ./changes { Change, Written }

// Each character is a change: | starts a file, - prunes one, a digit is a summary of that many
// repeats, and a letter is a line.
fn history_of(sketch: Str) -> History {
  var history = History.new()
  for char in sketch.chars {
    change: Change = match char {
      '|' => :started(:size)
      '-' => :pruned
      '1'..='9' => :wrote(Written { line: "{char}\n", repeats: Int(char) - Int('0') })
      else => :wrote(Written { line: "{char}\n" })
    }

    history.record(:end, [change])
  }

  history
}

fn difference(a: Str, b: Str) -> Place? {
  first_difference(history_of(a).files, history_of(b).files)
}

test difference {
  "", ""            => none
  "|ab|c", "|ab|-c" => none
  "|ab|c", "|ax|y"  => Place { file: 0, line: 1 }
  "|a|bc", "|a|b|c" => Place { file: 1, line: 1 }
  "|a|b|c", "|a|bc" => Place { file: 1, line: 1 }
  "|a", "|a|b"      => Place { file: 1, line: 0 }
  "|a|-b", "|x|-b"  => Place { file: 0, line: 0 }
}

fn losses_of(sketch: Str, summaries: Summaries) -> Losses { losses(history_of(sketch), summaries) }

test losses_of {
  "", :count_only              => Losses { pruned: 0, total: 0 }
  "|a3|b", :count_only         => Losses { pruned: 0, total: 0 }
  "|a3|-b2", :count_only       => Losses { pruned: 4, total: 4 }
  "|a|-3b", :count_only        => Losses { pruned: 1, total: 4 }
  "|a|-3b", :count_and_message => Losses { pruned: 1, total: 1 }
  "|a|b|-3c", :count_only      => Losses { pruned: 1, total: 1 }
}
