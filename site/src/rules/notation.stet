// A routine as a line of text, such as "3x6 4_51x4@250 2_3x2": six 3s, a 4 that links into 51 four
// times at a tempo of 250, and a 2 that links back into two more 3s.
import ./pattern { read_throws, spell }
import ./room { Tempo }
import ./routine { Clip, Repeats, Routine, Throws, max_beats, track_throws }
import ./timing { Balls }

pub fn write_routine(routine: Routine) -> Text { routine.clips.map(write_clip).join(" ") }

// They differ at most in their clips' ids, which she never sees, and which any edit may renumber.
pub fn reads_alike(routine: Routine, other: Routine) -> Bool {
  spec has_same_clips = routine.clips.size == other.clips.size
    and every index, clip in routine.clips { Clip { ..other.clips[index], id: clip.id } == clip }
  claim result == (routine.balls == other.balls and has_same_clips)

  if routine.balls != other.balls or routine.clips.size != other.clips.size { return false }
  for index, clip in routine.clips {
    twin = other.clips[index]
    if clip.link != twin.link or clip.pattern != twin.pattern { return false }
    if clip.repeats != twin.repeats or clip.tempo != twin.tempo { return false }
  }

  true
}

fn write_clip(clip: Clip) -> Text {
  link = if clip.link.is_empty() { "" } else { "{spell(clip.link)}_" }
  tempo = if clip.tempo is some(own) { "@{own}" } else { "" }
  "{link}{spell(clip.pattern)}x{clip.repeats}{tempo}"
}

pub fn read_routine(balls: Balls, text: Str) -> Routine? {
  claim if result is some(routine) { routine.balls == balls }
  claim if result is some(routine) { track_throws(routine.clips).size <= max_beats }

  var routine = Routine { balls }
  for word in text.words() {
    routine.clips.push(try read_clip(word, routine.unused_id()))
    if routine.size() > max_beats { return none }
  }

  routine
}

fn read_clip(word: Str, id: Int) -> Clip? {
  (untimed, tempo) = word.cut('@')
  (throws, times) = untimed.cut('x')
  (first, second) = throws.cut('_')
  (link, pattern) = if second is some(after_link) { (first, after_link) } else { ("", first) }
  Clip {
    id,
    link: try read_throws(link),
    pattern: try Throws.of(try read_throws(pattern)),
    repeats: try Repeats.of(try (try times).to_int()),
    tempo: if tempo is some(digits) {
      some(try Tempo.of(try digits.parse_digits(10)))
    } else {
      none
    },
  }
}
