import ./advice { find_trouble, link_up }
import ./samples { hall }

expect name_of(3, [5, 1]) == "Shower"
expect name_of(3, [1, 5]) == "Your pattern"
expect name_of(3, [4]) == "One-off"

test "every trick is a pattern for some number of balls" {
  expect List.filled_by(6, extra => tricks_for(extra + 2).size).sum() == tricks.size
}

test "every starter can be juggled" (balls: Balls) { expect find_trouble(starter(balls)) is none }

test "every trick can be linked to every other" {
  balls: Balls = each(2..=7)
  for first in tricks_for(balls) {
    for second in tricks_for(balls) {
      var routine = Routine { balls }
      routine.add(first.pattern, 2)
      routine.add(second.pattern, 2)
      expect find_trouble(link_up(routine, hall)) is none
    }
  }
}
