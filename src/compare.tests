import ./samples { history_of }

fn unequal_line(a: Str, b: Str) -> Place? {
  first_unequal_line(history_of(a).files, history_of(b).files)
}

test unequal_line {
  "", ""            => none
  "|ab|c", "|ab|-c" => none
  "|ab|c", "|ax|y"  => Place { file: 0, line: 1 }
  "|a|bc", "|a|b|c" => Place { file: 1, line: 1 }
  "|a|b|c", "|a|bc" => Place { file: 1, line: 1 }
  "|a", "|a|b"      => Place { file: 1, line: 0 }
  "|a|-b", "|x|-b"  => Place { file: 0, line: 0 }
}

fn difference(a: Str, b: Str) -> Difference? { first_difference(history_of(a), history_of(b)) }

test difference {
  "|a|-b", "|a|-b"      => none
  "|a|-b", "|a|b"       => :pruning(0, none)
  "|a|-b", "|x|b"       => :lines(Place { file: 0, line: 0 })
  "|a|-b", "|a|x"       => :pruning(0, Place { file: 1, line: 0 })
  "|a|-b", "|a|-x"      => :lines(Place { file: 1, line: 0 })
  "|a|-b|c", "|a|-b|-x" => :pruning(1, Place { file: 2, line: 0 })
}
