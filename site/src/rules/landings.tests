import ./samples { wander }
import ./timing { accept, can_juggle }

const cascade: List<Height> = [3, 3, 3, 3, 3, 3]

expect move_landing(3, cascade, 1, 5) == [3, 4, 2, 3, 3, 3]
expect move_landing(3, cascade, 1, 6) == [3, 5, 3, 1, 3, 3]
expect move_landing(3, cascade, 3, 4) == [3, 5, 3, 1, 3, 3]
expect move_landing(3, cascade, 1, 4) == cascade

// The other throw becomes a 0 when the beat that's left is its own.
expect move_landing(3, cascade, 1, 7) == [3, 6, 3, 3, 0, 3]

test "a landing can't move to where the other ball would go back in time" {
  expect move_landing(3, cascade, 1, 8) is none
}

test "a landing can't move before its throw, or onto a ball that's yet to be thrown" {
  expect move_landing(3, cascade, 4, 3) is none
  expect move_landing(3, cascade, 0, 2) is none
}

test "only a ball that won't be thrown again can move to a free beat after the end" {
  expect move_landing(3, cascade, 5, 10) == [3, 3, 3, 3, 3, 5]
  expect move_landing(3, cascade, 2, 10) is none
  expect move_landing(3, cascade, 5, 21) is none
}

test "a collision is mended by moving one of its balls to the hand that has none" {
  expect move_landing(3, [4, 3, 3, 3, 3], 1, 3) == [4, 2, 3, 3, 3]
}

expect next_landing(3, cascade, 1, 1) == 5
expect next_landing(3, cascade, 1, -1) == 3
expect next_landing(3, cascade, 0, -1) is none

test "two landings can be swapped if both throws would exist" (choices: [u8; 8], a: u8, b: u8) {
  throws = wander(accept(3, []), choices)
  (first, second) = (Int(a) % 8, Int(b) % 8)
  moved = move_landing(3, throws, first, second + throws[second])
  expect (moved is none) == (second + throws[second] < first or first + throws[first] < second)
  if moved is some(swapped) {
    expect move_landing(3, swapped, first, first + throws[first]) == throws
  }
}
