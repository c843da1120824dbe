import ./pattern { is_pattern, repeated }
import ./plain { effort, plain_runs }
import ./samples { bedroom, hall, steady_links, wander }
import ./timing { accept }

const cascade = accept(3, [3, 3, 3])

expect steady_links(cascade, repeated([4, 4, 1], 6), bedroom) == [[]]
expect steady_links(cascade, repeated([5, 1], 9), bedroom) == [[4]]
expect steady_links(cascade, repeated([1, 5], 9), bedroom) == [[4, 5]]
expect steady_links(accept(3, [4, 5, 1]), repeated([3], 16), bedroom) == [[2]]
expect steady_links(accept(3, [4, 5]), repeated([3], 16), bedroom) == [[1, 2], [3, 0]]

test "a lower ceiling rules out the higher links" {
  fountain = accept(4, [4, 4])
  shower = repeated([7, 1], 9)
  expect steady_links(fountain, shower, hall) == [[5, 6], [7, 4]]
  expect steady_links(fountain, shower, Room { tempo: 270 }) == [[5, 6]]
  expect steady_links(fountain, shower, bedroom) == []
}

test "there's no link into a pattern for another number of balls" {
  expect steady_links(cascade, repeated([4], 16), hall) == []
  expect steady_links(cascade, repeated([2], 16), hall) == []
}

test "the largest search there is comes to an end" {
  expect steady_links(accept(7, []), [8, 7], hall) == []
}

fn plain_links(before: Accepted, next: [Height], room: Room) -> List<List<Height>> {
  plain_runs(before, room, run => can_juggle(before.balls, before.throws + run + next))
}

test "the links are the gentlest of the shortest" (first: [u8; 5], second: [u8; 9], is_low: Bool) {
  room = Room { tempo: if is_low { 180 } else { 230 } }
  before = accept(3, wander(accept(3, []), first))
  next = wander(accept(3, []), second)[4..]
  expected = plain_links(before, next, room).sorted_by(link => effort(link))
  found = steady_links(before, next, room)
  expect found.all(link => expected.has(link))
  expect found.map(link => effort(link))
    == expected[..min(3, expected.size)].map(link => effort(link))
}

test "a pattern is just what can be linked into and kept up" (digits: [u8; 4], size: u8) {
  throws = digits[..Int(size) % 4 + 1].map(digit => Height(digit % 7))
  can_keep_up = not steady_links(cascade, repeated(throws, 20), Room { tempo: 270 }).is_empty()
  expect is_pattern(3, throws) == can_keep_up
}
