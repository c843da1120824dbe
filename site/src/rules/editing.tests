import ./notation { write_routine }
import ./routine { max_beats }
import ./samples { written }

fn after_throw(text: Str, beat: Size, height: Height) -> Text {
  write_routine(with_throw(written(text), beat, height))
}

fn after_landing(text: Str, beat: Size, landing: Int) -> Text? {
  write_routine(try with_landing(written(text), beat, landing))
}

expect after_throw("3x8", 2, 4) == "3x2 4x1 3x5"
expect after_throw("4_51x3", 0, 5) == "5_51x3"
expect after_throw("4_51x3", 2, 2) == "4_52x1 51x2"
expect after_throw("4_51x3", 6, 2) == "4_51x2 52x1"

expect after_landing("3x8", 2, 6) == "3x2 42x1 3x4"
expect after_landing("531x3", 3, 7) == "531x1 441x1 531x1"
expect after_landing("3x2 441x2", 1, 6) == "3x1 5x1 241x1 441x1"
expect after_landing("3x8", 2, 1) is none

test "an edit that's reversed joins the clips up again" {
  expect after_landing("3x2 42x1 3x4", 2, 5) == "3x8"
  expect after_throw("3x2 4x1 3x5", 2, 3) == "3x8"
  expect after_landing("3x2 42x1 3x4", 4, 8) == "3x2 42x2 3x2"
}

expect after_throw("3x2 3x2 441x1", 6, 2) == "3x2 3x2 442x1"

test "every piece of a clip keeps its tempo, and only clips with the same one join" {
  expect after_landing("3x8@160", 2, 6) == "3x2@160 42x1@160 3x4@160"
  expect after_landing("3x2@160 42x1@160 3x4@160", 2, 5) == "3x8@160"
  expect after_landing("3x2@160 42x1 3x4", 2, 5) == "3x2@160 3x6"
  expect after_landing("3x2@160 42x1@161 3x4@161", 2, 5) == "3x2@160 3x6@161"
  expect after_throw("4_51x3@300", 2, 2) == "4_52x1@300 51x2@300"
}

data Part { link: [Height; 2], link_size: u8, pattern: [Height; 2], repeats: u8 }

test "an edit changes one throw, and leaves every clip its own id" (
  parts: [Part; 3],
  at: u8,
  height: Height,
) {
  var routine = Routine { balls: 3 }
  for id, part in parts {
    link = part.link[..Int(part.link_size) % 3]
    routine.clips.push(Clip { id, link, pattern: part.pattern, repeats: Int(part.repeats) % 4 + 1 })
  }

  beat = Int(at) % routine.size()
  var expected = routine.throws()
  expected[beat] = height
  edited = with_throw(routine, beat, height)
  expect edited.throws() == expected
  expect Set.of(edited.clips.map(clip => clip.id)).size == edited.clips.size
}

// The proof says nothing of a call that panics, so this tries clips of every shape.
test "a landing is moved in any routine that she could write" (
  clips: List<Clip>,
  at: u16,
  height: Height,
) {
  var routine = Routine { balls: 3 }
  for clip in clips {
    if routine.size() + clip.size() <= max_beats {
      routine.clips.push(Clip { ..clip, id: routine.unused_id() })
    }
  }

  if routine.clips.is_empty() { return }
  beat = Int(at) % routine.size()
  edited = with_landing(routine, beat, beat + height) else return
  expect edited.throws()[beat] == height and edited.size() == routine.size()
  expect Set.of(edited.clips.map(clip => clip.id)).size == edited.clips.size
}

test "the longest routine is split and joined again" {
  expect after_landing("3x600", 0, 4) == "42x1 3x598"
  expect after_landing("42x1 3x598", 0, 3) == "3x600"
  expect after_throw("3x600", 599, 4) == "3x599 4x1"
}
