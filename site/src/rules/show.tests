import ./pattern { repeated }
import ./plain { effort, plain_runs }
import ./samples { bedroom, steady, wander }

const performed = accept(3, [3, 3, 4, 5, 1, 5, 1, 2, 3])

fn lap_of(start: Int, end: Int, room: Room = bedroom) -> List<Height>? {
  (try looped(performed, Span { start, end }, room, steady(room))).lap
}

expect lap_of(3, 7) == [5, 1, 5, 1]
expect lap_of(2, 7) == [4, 5, 1, 5, 1, 2]
expect lap_of(7, 9) == [2, 3, 4]
expect lap_of(7, 9, room: Room { tempo: 150 }) is none
expect lap_of(7, 10) is none
expect lap_of(4, 4) is none

test "each ball is followed from throw to throw" {
  show = once_through(performed)
  expect show.tosses(-1).map(toss => (toss.beat, toss.height)) == [(0, 0), (1, 0), (2, 0)]
  expect show.tosses(4).map(toss => (toss.beat, toss.height)) == [(3, 5), (4, 1), (2, 4)]
  expect show.tosses(99).map(toss => toss.landing()) == [11, 10, 9]
}

test "any part of a routine that fits the room can be looped" (choices: [u8; 12], a: u8, b: u8) {
  accepted = accept(3, wander(accept(3, []), choices))
  start = Int(a) % 12
  span = Span { start, end: start + 1 + Int(b) % (12 - start) }
  show = looped(accepted, span, Room { tempo: 270 }, Pace { lap: [270] })
    else panic("there's no way back")
  expect can_juggle(3, List.filled_by(100, beat => nth_throw(show.opening, show.lap, beat)))
  expect Set.of(show.tosses(1000).map(toss => toss.landing())).size == 3
}

// The search looks for the arrangement that the loop began with. This asks only that laps can go
// on.
test "no shorter or gentler run of throws would keep a loop going" (
  choices: [u8; 8],
  a: u8,
  b: u8,
  extra: u8,
  is_low: Bool,
) {
  balls = Balls(2 + Int(extra) % 3)
  room = Room { tempo: if is_low { 180 } else { 230 } }
  throws = wander(accept(balls, []), choices)
  start = Int(a) % 8
  span = Span { start, end: start + 1 + Int(b) % (8 - start) }
  (opening, part) = (throws[..start], throws[start..span.end])
  ways = plain_runs(
    accept(balls, throws[..span.end]),
    room,
    run => can_juggle(balls, opening + repeated(part + run, 16)),
  )
  found = looped(accept(balls, throws), span, room, steady(room))
    .map(show => show.lap[part.size..].map(height => height))
  expect found.map(way => effort(way)) == ways.map(way => effort(way)).min()
  if found is some(way) { expect ways.has(way) }
}
