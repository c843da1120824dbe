// Edits to single beats. A clip is split where its repeats no longer match, so that changing one
// throw of 3 × 8 leaves the other seven as they were.
import ./landings { can_move, is_moved }
import ./pattern { repeated }
import ./routine { Clip, Repeats, Routine, Throws }
import ./timing { Height, is_juggleable }

pub fn with_throw(routine: Routine, beat: Size, height: Height) -> Routine {
  require beat < routine.throws().size
  claim result.balls == routine.balls
  claim result.throws() == routine.throws().with_item_at(beat, height)

  var throws = routine.throws()
  throws[beat] = height
  with_throws(routine, throws)
}

// It's none if the throw on `beat` can't be made to land there.
pub fn with_landing(routine: Routine, beat: Size, landing: Int) -> Routine? {
  require beat < routine.throws().size
  claim if result is some(edited) {
    edited.balls == routine.balls and is_moved(routine.throws(), edited.throws(), beat, landing)
  }

  claim if is_juggleable(routine.balls, routine.throws()) {
    (result is not none) == can_move(routine.balls, routine.throws(), beat, landing)
  }

  claim if result is some(edited) and is_juggleable(routine.balls, routine.throws()) {
    edited.balls == routine.balls and is_juggleable(edited.balls, edited.throws())
  }

  with_throws(routine, try landings.move_landing(routine.balls, routine.throws(), beat, landing))
}

fn with_throws(routine: Routine, throws: [Height]) -> Routine {
  require throws.size == routine.throws().size
  claim result.balls == routine.balls and result.throws() == throws

  var edited = Routine { balls: routine.balls }
  var start = 0, was_changed = false
  for clip in routine.clips {
    now = throws[start..start + clip.size()]
    is_changed = now != clip.throws()
    for piece in split(clip, now) {
      append(edit edited, piece, may_join: is_changed or was_changed)
    }

    start += clip.size()
    was_changed = is_changed
  }

  if edited.throws() != throws { panic("splitting the clips changed their throws") }
  edited
}

// The repeats before the first that changed, those from there to the last that did, and the rest.
fn split(clip: Clip, throws: [Height]) -> List<Clip> {
  link = throws[..clip.link.size]
  repeats = throws[link.size..].chunks(clip.pattern.size).list()
  first = repeats.find_where(repeat => repeat != clip.pattern) else return [Clip { ..clip, link }]
  last = repeats.find_last_where(repeat => repeat != clip.pattern) else first

  var pieces = List<Clip>()
  if first > 0 { pieces.push(Clip { ..clip, link: [], repeats: first }) }
  pieces.push(clip_of(repeats[first..=last].flat_map(repeat => repeat)))
  rest = repeats.size - last - 1
  if rest > 0 { pieces.push(Clip { ..clip, link: [], repeats: rest }) }
  pieces[0].link = link
  pieces
}

// The clip with the shortest pattern that gives these throws, such as 42 × 2 for 4242.
fn clip_of(throws: Throws) -> Clip {
  for size in 1..throws.size {
    repeats = throws.size / size
    if repeated(throws[..size], repeats) == throws {
      return Clip { id: 0, pattern: throws[..size], repeats }
    }
  }

  Clip { id: 0, pattern: throws }
}

// If it may, the clip joins the last one when it only carries on the same pattern.
fn append(edit routine: Routine, clip: Clip, may_join: Bool = false) {
  if may_join and clip.link.is_empty() and edit routine.clips.last() is some(last) {
    if last.pattern == clip.pattern and Repeats.of(last.repeats + clip.repeats) is some(repeats) {
      last.repeats = repeats
      return
    }
  }

  routine.clips.push(Clip { ..clip, id: routine.unused_id() })
}
