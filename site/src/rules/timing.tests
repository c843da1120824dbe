expect can_juggle(3, [])
expect can_juggle(3, [3, 3, 5, 3, 1, 4, 4, 1])
expect can_juggle(3, [5, 5, 5, 0, 0, 3])

test "each kind of fault is found on the beat of the throw that causes it" {
  expect fault_at(3, [3, 4, 3], 2) == :collision(1)
  expect fault_at(3, [4, 4, 4, 4], 3) == :empty_hand
  expect fault_at(3, [3, 3, 3, 0], 3) == :full_hand
  expect fault_at(3, [3, 0], 1) == :full_hand
  expect fault_at(3, [2], 0) == :lands_too_soon
  expect fault_at(2, [15] + List.filled<Height>(13, 1) + [1], 14) == :collision(0)
}

expect accept(3, [3, 4, 3, 3]).throws == [3, 4]

type Low = Int where 0 <= it <= 5

// This model keeps a queue of the balls that are due on each beat to come.
fn throws_made(balls: Int, throws: [Height]) -> Int {
  var due = List.filled_by(max_height + 1, beat => beat < balls)
  for beat, height in throws {
    if due[0] != (height > 0) or due[height] { return beat }
    due[height] = true
    _ = due.remove(0)
    due.push(false)
  }

  throws.size
}

test "as many throws are accepted as a juggler could make" (balls: Balls, lows: List<Low>) {
  throws = lows.map(low => Height(low + balls - 2))
  expect accept(balls, throws).throws.size == throws_made(balls, throws)
}
