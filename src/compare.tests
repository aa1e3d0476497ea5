import ./samples { history_of }

fn difference(a: Str, b: Str) -> Place? {
  first_difference(history_of(a).files, history_of(b).files)
}

test difference {
  "", ""            => none
  "|ab|c", "|ab|-c" => none
  "|ab|c", "|ax|y"  => Place { file: 0, line: 1 }
  "|a|bc", "|a|b|c" => Place { file: 1, line: 1 }
  "|a|b|c", "|a|bc" => Place { file: 1, line: 1 }
  "|a", "|a|b"      => Place { file: 1, line: 0 }
  "|a|-b", "|x|-b"  => Place { file: 0, line: 0 }
}
