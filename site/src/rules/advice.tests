import ./notation { write_routine }
import ./samples { bedroom, written }

expect find_trouble(written("3x4 4_51x4 2_3x2")) is none
expect find_trouble(written("3x4 51x4")) == Trouble { beat: 5, fault: :collision(3), clip: 1 }
expect find_trouble(written("3x1 4x4")) == Trouble { beat: 4, fault: :empty_hand, clip: 1 }

expect links_into(written("3x4 51x4"), 1, bedroom) == [[4]]
expect links_into(written("51x4"), 0, bedroom) == [[4]]

test "a link that's no longer needed is replaced by an empty one" {
  expect links_into(written("3x4 2_441x2"), 1, bedroom) == [[]]
}

test "nothing is suggested after an earlier fault" {
  expect links_into(written("51x4 3x4"), 1, bedroom) == []
}

test "a link leads into the pattern itself, even if one repeat would get by without it" {
  expect links_into(written("3x3 4_51x2 3x1"), 2, bedroom) == [[2]]
  expect links_into(written("4_5x1 3x1"), 1, bedroom) == [[1, 2], [3, 0]]
}

test "a link that only the ceiling rules out is told from one that can't exist" {
  shower = written("4x4 71x4", balls: 4)
  expect links_into(shower, 1, bedroom) == []
  expect height_needed(shower, 1) == 6
  expect height_needed(written("3x3 541x1"), 1) is none
}

test "linking up mends every gap, as far as the first that can't be" {
  expect write_routine(link_up(written("51x2 441x2 60x2 3x4"), bedroom))
    == "4_51x2 2_441x2 45_60x2 12_3x4"
  expect write_routine(link_up(written("51x2 43x1 51x2"), bedroom)) == "4_51x2 43x1 51x2"
}

// The 6 of 456 fits while it comes down in the last clip, but not in a link into the slower
// cascade.
test "linking up stops where a link would make one of the new links hit" {
  linked = link_up(written("06x1@280 3x1 15x1@330"), bedroom)
  expect write_routine(linked) == "456_06x1@280 3x1 15x1@330"
  expect link_fits(linked, 0, bedroom) and not links_into(linked, 1, bedroom).is_empty()
  expect write_routine(link_up(written("06x1@300 3x1 3x4@330"), bedroom))
    == "456_06x1@300 012_3x1 3x4@330"
}

test "whether a link is too high goes by the tempos in the track" {
  expect lowered("3x6 63_60x1@270 12_3x4") == (1, [[4, 5]])
  expect lowered("3x6 63_60x1@270 12_3x4@270") is none
}

fn lowered(text: Str, balls: Balls = 3, room: Room = bedroom) -> (Size, List<List<Height>>)? {
  lower_links(written(text, balls: balls), room)
}

test "the first link that's too high and can be lowered is the one that's offered" {
  room = Room { tempo: 270 }
  expect lowered("4x4 74_71x2 23_4x4 74_71x2", balls: 4, room: room) == (1, [[5, 6]])
  expect lowered("4x4 56_71x2 23_4x4 74_71x2", balls: 4, room: room) == (3, [[5, 6]])
  expect lowered("4x4 56_71x2", balls: 4, room: room) is none
  expect lowered("4x4 74_71x2", balls: 4) is none
}

// This is the first routine after one drag. A 5 would lead into 31, but the shower needs the 6.
test "a lower link isn't offered if it would make her drop further on" {
  routine = written("3x6 441x2 6_31x1 51x2 2_531x2 3x4")
  expect find_trouble(routine) is none and links_into(routine, 2, bedroom) == [[5]]
  expect lower_links(routine, bedroom) is none
}

// Each is two drags from library patterns. In the first, the 1 needs no link, but then the 3 would
// collide. In the second, the usual 56 leads into 71 but not into what follows it.
test "a lower link is found even if the usual ones would make her drop further on" {
  expect lowered("45_60x2 16_1x1 3x1") == (1, [[1, 4], [5, 0]])
  expect lowered("4x4 75_71x1 70x1", balls: 4, room: Room { tempo: 270 }) == (1, [[6, 6]])
}

test "a lower link is still offered if she'd drop further on either way" {
  expect lowered("4x4 74_71x2 4x4", balls: 4, room: Room { tempo: 270 }) == (1, [[5, 6]])
}

const patterns: List<List<Height>> = [[3], [5, 1], [1, 5], [4, 4, 1], [5, 0, 4], [6, 0], [4, 5, 0]]

test "any patterns can be linked up, and their repeats changed afterward" (picks: [(u8, u8); 4]) {
  var routine = Routine { balls: 3 }
  for (pick, _) in picks { routine.add(patterns[Int(pick) % patterns.size], 8) }
  routine = link_up(routine, bedroom)
  for index, (_, repeats) in picks { routine.clips[index].repeats = Int(repeats) % 9 + 1 }
  expect find_trouble(routine) is none
  expect routine.clips.all(clip => clip.link.all(height => height <= 5))
}
