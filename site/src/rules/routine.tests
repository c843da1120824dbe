import ./notation { write_routine }
import ./samples { written }

test "each beat belongs to one clip, and a link belongs to the clip that it leads into" {
  routine = written("3x2 4_51x2 2_3x1")
  expect routine.size() == 9
  expect routine.span(1) == Span { start: 2, end: 7 }
  expect [-1, 0, 1, 2, 6, 7, 8, 9].map(beat => routine.clip_at(beat) else -1)
    == [-1, 0, 0, 1, 1, 2, 2, -1]
}

test "a duplicate follows its original, with an id of its own and no link" {
  var routine = written("4_51x2 2_3x1")
  routine.duplicate(0)
  expect write_routine(routine) == "4_51x2 51x2 2_3x1"
  expect routine.clips.map(clip => clip.id) == [1, 3, 2]
}

expect usual_repeats([3]) == 8
expect usual_repeats([4, 4, 1]) == 3
expect usual_repeats([1, 2, 3, 4, 5, 6, 7, 8, 9]) == 2
