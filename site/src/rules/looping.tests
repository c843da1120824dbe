import ./samples { written }

// These keep their ids, as they do when only links or repeats are changed.
fn fate_of(start: Int, end: Int, before: Str, after: Str) -> Fate {
  loop_fate(Span { start, end }, written(before), written(after), :clips)
}

test "a pattern without its link isn't followed" {
  expect fate_of(2, 7, "3x2 4_51x2", "3x3 4_51x2") == :follows(Span { start: 3, end: 8 })
  expect fate_of(3, 7, "3x2 4_51x2", "3x3 4_51x2") == :ends
}

test "a loop of other beats outlasts new links, unless they shift its throws" {
  expect fate_of(1, 4, "3x2 6_51x2", "3x2 4_51x2") == :stays
  expect fate_of(5, 8, "3x2 51x2 22_3x2", "3x2 4_51x2 2_3x2") == :ends
  expect fate_of(0, 1, "3x2 51x2 22_3x2", "3x2 4_51x2 2_3x2") == :stays
}
