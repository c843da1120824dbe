// Edits to single beats. A clip is split where its repeats no longer match, so that changing one
// throw of 3 × 8 leaves the other seven as they were.
import ./landings { can_move, is_moved }
import ./pattern { repeated }
import ./room { Tempo }
import ./routine {
  Clip, Repeats, Routine, Throws, clip_tempos, clip_throws, splits_at, track_tempos, track_throws,
}
import ./timing { Height, is_juggleable }

part proofs/editing

pub fn with_throw(routine: Routine, beat: Size, height: Height) -> Routine {
  require beat < routine.throws().size
  claim result.balls == routine.balls
  claim track_throws(result.clips) == routine.throws().with_item_at(beat, height)
  claim track_tempos(result.clips) == track_tempos(routine.clips)

  var throws = routine.throws()
  throws[beat] = height
  with_throws(routine, throws)
}

// It's none if the throw on `beat` can't be made to land there.
pub fn with_landing(routine: Routine, beat: Size, landing: Int) -> Routine? {
  require beat < routine.throws().size
  claim if result is some(edited) {
    edited.balls == routine.balls
      and is_moved(routine.throws(), track_throws(edited.clips), beat, landing)
  }

  claim if result is some(edited) { track_tempos(edited.clips) == track_tempos(routine.clips) }
  claim if is_juggleable(routine.balls, routine.throws()) {
    (result is not none) == can_move(routine.balls, routine.throws(), beat, landing)
  }

  claim if result is some(edited) and is_juggleable(routine.balls, routine.throws()) {
    edited.balls == routine.balls and is_juggleable(edited.balls, track_throws(edited.clips))
  }

  with_throws(routine, try landings.move_landing(routine.balls, routine.throws(), beat, landing))
}

fn with_throws(routine: Routine, throws: [Height]) -> Routine {
  require throws.size == routine.throws().size
  claim result.balls == routine.balls and track_throws(result.clips) == throws

  // However the clips are split and joined, each beat keeps its own tempo, or its lack of one.
  claim track_tempos(result.clips) == track_tempos(routine.clips)

  var edited = Routine { balls: routine.balls }
  var start = 0, was_changed = false
  for index, clip in routine.clips {
    invariant start == track_throws(routine.clips[..index]).size and start <= throws.size
    invariant edited.balls == routine.balls and track_throws(edited.clips) == throws[..start]
    invariant track_tempos(edited.clips) == track_tempos(routine.clips[..index])

    now = throws[start..start + clip.size()]
    is_changed = now != clip.throws()
    pieces = split(clip, now)
    for at, piece in pieces {
      invariant track_throws(edited.clips) == throws[..start] + track_throws(pieces[..at])
      invariant track_tempos(edited.clips)
        == track_tempos(routine.clips[..index]) + track_tempos(pieces[..at])

      append(edit edited, piece, may_join: is_changed or was_changed)
    }

    proof one_tempo(pieces, clip.tempo)
    start += clip.size()
    was_changed = is_changed
  }

  edited
}

// The repeats before the first that changed, those from there to the last that did, and the rest.
fn split(clip: Clip, throws: [Height]) -> List<Clip> {
  proved require throws.size == clip_throws(clip).size
  claim track_throws(result) == throws
  claim every piece in result { piece.tempo == clip.tempo }

  link = throws[..clip.link.size]
  repeats = throws[link.size..].chunks(clip.pattern.size).list()
  prove repeats.flat_map(repeat => repeat) == throws[link.size..]
  first = repeats.find_where(repeat => repeat != clip.pattern) else {
    proof spells_repeats(Clip { ..clip, link }, repeats)
    return [Clip { ..clip, link }]
  }

  last = repeats.find_last_where(repeat => repeat != clip.pattern) else first

  var pieces = List<Clip>()
  if first > 0 {
    proof spells_repeats(Clip { ..clip, link: [], repeats: first }, repeats[..first])
    pieces.push(Clip { ..clip, link: [], repeats: first })
  }

  prove track_throws(pieces) == repeats[..first].flat_map(repeat => repeat)
  pieces.push(Clip {
    ..clip_of(repeats[first..=last].flat_map(repeat => repeat)),
    tempo: clip.tempo,
  })

  prove track_throws(pieces) == repeats[..last + 1].flat_map(repeat => repeat)
  rest = repeats.size - last - 1
  if rest > 0 {
    proof spells_repeats(Clip { ..clip, link: [], repeats: rest }, repeats[last + 1..])
    pieces.push(Clip { ..clip, link: [], repeats: rest })
  }

  proof flat_map_join(repeats[..last + 1], repeats[last + 1..], repeat => repeat)
  prove track_throws(pieces) == throws[link.size..]
  proof splits_at(pieces, 0)
  pieces[0].link = link
  proof splits_at(pieces, 0)
  pieces
}

// The clip with the shortest pattern that gives these throws, such as 42 × 2 for 4242.
fn clip_of(throws: Throws) -> Clip {
  claim clip_throws(result) == throws and result.link.is_empty()

  for size in 1..throws.size {
    repeats = throws.size / size
    if repeated(throws[..size], repeats) == throws {
      return Clip { id: 0, pattern: throws[..size], repeats }
    }
  }

  Clip { id: 0, pattern: throws }
}

// If it may, the clip joins the last one when it only carries on the same pattern and tempo.
fn append(edit routine: Routine, clip: Clip, may_join: Bool) {
  claim routine.balls == old routine.balls
  claim track_throws(routine.clips) == track_throws(old routine.clips) + clip_throws(clip)
  claim track_tempos(routine.clips) == track_tempos(old routine.clips) + clip_tempos(clip)

  if may_join and clip.link.is_empty() and edit routine.clips.last() is some(last) {
    if last.pattern == clip.pattern
        and last.tempo == clip.tempo
        and Repeats.of(last.repeats + clip.repeats) is some(repeats) {
      last.repeats = repeats
      proof splits_at(old routine.clips, routine.clips.size - 1)
      proof splits_at(routine.clips, routine.clips.size - 1)
      return
    }
  }

  routine.clips.push(Clip { ..clip, id: routine.unused_id() })
}
