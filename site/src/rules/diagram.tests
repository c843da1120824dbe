import ./room { Tempo }

expect beat_at(beat_x(7.0)) == 7
expect beat_at(37.9) == 0 and beat_at(38.0) == 1 and beat_at(-500.0) == -1

test "a ball keeps its color from throw to throw, up to the first fault" {
  arcs = arcs_of(3, [5, 3, 1, 4, 3, 3, 3], Pace { lap: [230] }, Room {})
  expect arcs.map(arc => arc.ball else -1) == [0, 1, 2, 2, -1, -1, -1]
  expect arcs.filter(arc => arc.is_faulty).map(arc => arc.beat) == [4, 6]
  expect arcs.map(arc => arc.stacked_on) == [0, 0, 0, 0, 1, 0, 0]
}

test "an arc crosses the ceiling's line just if its throw would hit" (room: Room, height: Height) {
  expect crosses(room, Pace { lap: [room.tempo] }, height) == not room.fits(height)
}

test "that holds whatever tempos it flies through" (
  room: Room,
  tempos: [Tempo; 5],
  height: Height,
) {
  pace = Pace { lap: tempos[..] }
  expect crosses(room, pace, height) == not clears(room, pace, 0, height)
}

fn crosses(room: Room, pace: Pace, height: Height) -> Bool {
  arcs = arcs_of(3, [height], pace, room)
  scale = scale_for(arcs)
  scale.ceiling(room) is some(line) and scale.rise(arcs[0]) >= line
}
