expect beat_at(beat_x(7.0)) == 7
expect beat_at(37.9) == 0 and beat_at(38.0) == 1 and beat_at(-500.0) == -1

test "a ball keeps its color from throw to throw, up to the first fault" {
  arcs = arcs_of(3, [5, 3, 1, 4, 3, 3, 3])
  expect arcs.map(arc => arc.ball else -1) == [0, 1, 2, 2, -1, -1, -1]
  expect arcs.filter(arc => arc.is_faulty).map(arc => arc.beat) == [4, 6]
  expect arcs.map(arc => arc.stacked_on) == [0, 0, 0, 0, 1, 0, 0]
}

test "an arc crosses the ceiling's line just if its throw would hit" (room: Room, height: Height) {
  scale = scale_for([height])
  crosses = scale.ceiling(room) is some(line) and scale.rise(height) >= line
  expect crosses == not room.fits(height)
}
