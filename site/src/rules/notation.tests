import ./samples { written }

expect written("3x2 4_51x2").throws() == [3, 3, 4, 5, 1, 5, 1]
expect written("").clips.is_empty()
expect write_routine(written(" 3x6  45_60x4 ")) == "3x6 45_60x4"
expect written("3x300 3x300").size() == 600

test "routines read alike whatever their ids, but not with other clips or balls" {
  var renumbered = written("3x2 4_51x2")
  renumbered.clips[0].id = 9
  expect reads_alike(renumbered, written("3x2 4_51x2"))
  expect not reads_alike(renumbered, written("3x2 4x1 51x2"))
  expect not reads_alike(renumbered, written("3x2 4_51x2", balls: 4))
}

test "text that isn't a routine is refused" {
  text = each("3", "3x", "x3", "3x0", "3x-1", "4_x2", "4_4_4x1", "zx2", "3x601", "3x300 3x301")
  expect read_routine(3, text) is none
}

test "a tempo is a whole number from 120 to 400" {
  expect written("3x6@120 4_612x2@400 2_3x4").clips.map(clip => clip.tempo else 0) == [120, 400, 0]
  tempo = each("119", "401", "", "150.5", "-150", "+150", "1e2", "150@150", "9".repeat(30))
  expect read_routine(3, "3x6@{tempo}") is none
}

expect read_routine(3, "3@150x6") is none
expect not reads_alike(written("3x6@230"), written("3x6"))

test "a routine reads back as it's written" (clips: List<Clip>) {
  var routine = Routine { balls: 4 }
  for clip in clips { routine.clips.push(Clip { ..clip, id: routine.unused_id() }) }
  expected: Routine? = if routine.size() <= max_beats { routine } else { none }
  expect read_routine(4, write_routine(routine)) == expected
}
