// A routine as a line of text, such as "3x6 4_51x4 2_3x2": six 3s, a 4 that links into 51 four
// times, and a 2 that links back into two more 3s.
import ./pattern { read_throws, spell }
import ./routine { Clip, Repeats, Routine, Throws, max_beats, track_throws }
import ./timing { Balls }

pub fn write_routine(routine: Routine) -> Text { routine.clips.map(write_clip).join(" ") }

// They differ at most in their clips' ids, which she never sees, and which any edit may renumber.
pub fn reads_alike(routine: Routine, other: Routine) -> Bool {
  routine.balls == other.balls and write_routine(routine) == write_routine(other)
}

fn write_clip(clip: Clip) -> Text {
  link = if clip.link.is_empty() { "" } else { "{spell(clip.link)}_" }
  "{link}{spell(clip.pattern)}x{clip.repeats}"
}

pub fn read_routine(balls: Balls, text: Str) -> Routine? {
  claim if result is some(routine) { routine.balls == balls }
  claim if result is some(routine) { track_throws(routine.clips).size <= max_beats }

  var routine = Routine { balls }
  for word in text.words() {
    routine.clips.push(try read_clip(word, routine.unused_id()))
    if routine.size() > max_beats { return none }
  }

  routine
}

fn read_clip(word: Str, id: Int) -> Clip? {
  (throws, times) = word.cut('x')
  (first, second) = throws.cut('_')
  (link, pattern) = if second is some(after_link) { (first, after_link) } else { ("", first) }
  Clip {
    id,
    link: try read_throws(link),
    pattern: try Throws.of(try read_throws(pattern)),
    repeats: try Repeats.of(try (try times).to_int()),
  }
}
