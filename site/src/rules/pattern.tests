expect read_pattern(3, "441") == [4, 4, 1]
expect read_pattern(3, " 5, 3 1 ") == [5, 3, 1]
expect read_pattern(6, "B97531") == [11, 9, 7, 5, 3, 1]

expect read_pattern(3, " ") fails Mistake.blank
expect read_pattern(3, "4x4") fails Mistake.not_throws
expect read_pattern(3, "４４１") fails Mistake.not_throws
expect read_pattern(3, "3333333333333") fails Mistake.too_long
expect read_pattern(3, "43") fails Mistake.uneven(7, 2)
expect read_pattern(3, "534") fails Mistake.other_balls(4)
expect read_pattern(3, "0") fails Mistake.other_balls(0)
expect read_pattern(3, "432") fails Mistake.collides(4, 3, [4, 2, 3])

expect read_pattern(3, "135") fails Mistake.collides(1, 3, [1, 5, 3])

test "throws read back as they're spelled" (throws: List<Height>) {
  expect read_throws(spell(throws)) == throws
}

test "throws with a whole average can be reordered into a pattern" (start: [Height; 11], size: u8) {
  var throws: List<Height> = start[..Int(size) % 12]
  throws.push((-throws.sum()).floor_mod(throws.size + 1))
  order = reorder(throws)
  expect order.sorted() == throws.sorted()
  expect Set.of(List.filled_by(order.size, at => (at + order[at]) % order.size)).size == order.size
}
