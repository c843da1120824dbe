import ./flight { peak_mm }
import ./room { Tempo }
import ./routine { Span }
import ./samples { steady, wander }
import ./show { looped, once_through }
import ./timing { accept }

fn performance_of(throws: [Height], ends_in_drop: Bool = false) -> Performance {
  Performance {
    show: once_through(accept(3, throws)),
    pace: Pace { lap: [240] },
    room: Room {},
    ends_in_drop,
  }
}

fn distance(a: Point, b: Point) -> F64 { (a.x - b.x).hypot(a.y - b.y) }

test "a ball peaks at the height that the ceiling warnings go by" (room: Room, height: Height) {
  if height < 3 { return }
  performance = Performance { show: once_through(accept(3, [height])), pace: steady(room), room }

  top = performance.pose(flight_beats(height) / 2.0).balls[0].at.y + ball_radius
  expect (top * 10.0 - F64(room.peak_mm(height))).abs() <= 1.001
}

test "through any tempos, a ball peaks at that height too, and comes down on time" (
  room: Room,
  tempos: [Tempo; 5],
  height: Height,
) {
  if height < 3 { return }
  pace = Pace { lap: tempos[..] }
  performance = Performance { show: once_through(accept(3, [height])), pace, room }
  top = performance.pose(pace.later(0.0, flight_seconds(pace, 0, height) / 2.0)).balls[0].at.y
  expect ((top + ball_radius) * 10.0 - F64(peak_mm(room, pace, 0, height))).abs() <= 1.001
  caught = performance.pose(flight_beats(height) - 0.00001).balls[0].at
  expect distance(caught, Point { x: side(height) * 33.0, y: performance.hand_level() }) < 0.1
}

test "an odd throw crosses to the other hand, and an even one comes back" {
  performance = performance_of([5, 3, 4, 0, 3])
  expect performance.pose(0.0).balls[0].at == Point { x: 11.0, y: 96.0 }
  expect distance(performance.pose(3.7).balls[0].at, Point { x: -33.0, y: 96.0 }) < 0.01
  expect distance(performance.pose(4.7).balls[2].at, Point { x: 33.0, y: 96.0 }) < 0.01
}

test "a 2 stays in the hand" {
  pose = performance_of([4, 2, 3]).pose(2.0)
  expect pose.balls[1] == Ball { at: pose.left_hand }
}

test "at a drop, the balls in the air end up on the floor and the one in her hand doesn't" {
  performance = performance_of([3, 3, 4], ends_in_drop: true)
  expect not performance.pose(2.9).has_dropped
  pose = performance.pose(9.0)
  expect pose.has_dropped
  expect pose.balls.map(ball => (ball.at.y - ball_radius).abs() < 0.01) == [false, false, true]
}

// Only a ball that's waiting behind another ever jumps, and then by less than its own width.
test "nothing jumps from one moment to the next" (choices: [u8; 7], is_looped: Bool, when: u16) {
  accepted = accept(3, wander(accept(3, []), choices))
  room = Room { tempo: 270 }
  show = if is_looped {
    looped(accepted, Span { start: 2, end: 7 }, room, steady(room))
  } else {
    none
  }

  performance = Performance { show: show else once_through(accepted), pace: steady(room), room }

  // Throws and catches all fall on tenths of a beat.
  time = F64(Int(when) % 200) / 10.0 - 3.0
  (before, after) = (performance.pose(time - 0.001), performance.pose(time + 0.001))
  expect distance(before.right_hand, after.right_hand) < 0.5
  expect distance(before.left_hand, after.left_hand) < 0.5
  for index, ball in before.balls {
    is_settled = 3.0 < time < 6.0 or (is_looped and time > 3.0)
    expect distance(ball.at, after.balls[index].at) < if is_settled { 0.5 } else { 9.0 }
  }
}

// After an even number of laps the hands are the same, though the balls may have changed places.
test "a late lap looks like an early one" (choices: [u8; 7], pairs: u8, when: u8) {
  accepted = accept(3, wander(accept(3, []), choices))
  room = Room { tempo: 270 }
  show = looped(accepted, Span { start: 2, end: 7 }, room, steady(room))
    else panic("there's no way back")
  performance = Performance { show, pace: steady(room), room }
  time = 20.03 + F64(when) / 8.0
  later = time + F64(2 * show.lap.size * (Int(pairs) + 200))
  (early, late) = (performance.pose(time), performance.pose(later))
  expect distance(early.right_hand, late.right_hand) < 0.01
  expect distance(early.left_hand, late.left_hand) < 0.01
  expect early.balls.all(ball => late.balls.any(other => distance(ball.at, other.at) < 0.01))
  expect (performance.first_lap_time(later) - performance.first_lap_time(time)).abs() < 0.001
}
