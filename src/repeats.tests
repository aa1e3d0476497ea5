import ./samples { second }

fn info(text: Str) -> Message { Message { level: :info, text } }

test "repeats are summarized when another message comes, with the time of the last repeat" {
  var repeats = Repeats.new()
  expect repeats.accept(second(1), info("a")) == [Draft { at: second(1), message: info("a") }]
  expect repeats.accept(second(2), info("a")).is_empty()
  expect repeats.accept(second(3), info("a")).is_empty()
  expect repeats.accept(second(9), info("b")) == [
    Draft { at: second(3), message: info("a"), repeats: 2 },
    Draft { at: second(9), message: info("b") },
  ]
  expect repeats.finish().is_empty()
}

test "the same text at another level isn't a repeat" {
  var repeats = Repeats.new()
  _ = repeats.accept(second(1), info("a"))
  expect repeats.accept(second(1), Message { level: :warn, text: "a" }).size == 1
}

test "a run ends when the day changes, in either direction" {
  (before, after) = each((second(-1), second(0)), (second(0), second(-1)))
  var repeats = Repeats.new()
  for _ in 0..2 { _ = repeats.accept(before, info("a")) }
  expect repeats.accept(after, info("a")) == [
    Draft { at: before, message: info("a"), repeats: 1 },
    Draft { at: after, message: info("a") },
  ]
}

test "finishing gives the count once, and the next message is written in full" {
  var repeats = Repeats.new()
  for at in 0..3 { _ = repeats.accept(second(at), info("a")) }
  expect repeats.finish() == [Draft { at: second(2), message: info("a"), repeats: 2 }]
  expect repeats.finish().is_empty()
  expect repeats.accept(second(3), info("a")).size == 1
}
