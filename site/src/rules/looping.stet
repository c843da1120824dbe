// What becomes of a loop when the routine changes under it.
import ./routine { Routine, Span, splits_at, track_throws }

part proofs/looping

// A step for Undo is of the same kind, whether it's being made, undone or redone.
pub type Change =
  // Clips were moved, duplicated, removed, relinked or repeated, and each has kept its id.
  | clips
  // A number, a landing or a tempo was changed. No beat has moved, but any clip may have another
  // id.
  | throws
  // A pattern was added, or it's another routine.
  | other

pub type Fate = ends | stays | follows(Span)

spec fn start_of(routine: Routine, index: Int) -> Int { track_throws(routine.clips[..index]).size }

// These are exactly the beats of the clip that has this index, with its link.
spec fn spans(beats: Span, routine: Routine, index: Int) -> Bool {
  beats.start == start_of(routine, index) and beats.end == start_of(routine, index + 1)
}

spec fn touches(beats: Span, routine: Routine, index: Int) -> Bool {
  beats.start < start_of(routine, index + 1) and start_of(routine, index) < beats.end
}

pub fn loop_fate(span: Span, before: Routine, after: Routine, change: Change) -> Fate {
  claim if change == :throws { result == :stays }
  claim if change == :other { result == :ends }

  // A loop of exactly one clip goes wherever that does, and only ends if it's gone.
  claim every index, clip in before.clips {
    if change == :clips and spans(span, before, index) {
      match result {
        :follows(beats) => any now, moved in after.clips {
          moved.id == clip.id and spans(beats, after, now)
        }
        :ends => every other in after.clips { other.id != clip.id }
        :stays => false
      }
    }
  }

  // Any other ends if the length or the order has changed, and stays if no clip's beats have.
  spec is_one_clip = any index in 0..before.clips.size { spans(span, before, index) }
  claim if change == :clips and not is_one_clip {
    result == :ends
      or (result == :stays and before.size() == after.size() and ids(before) == ids(after))
  }

  claim if change == :clips and not is_one_clip and ids(before) == ids(after) {
    result == :stays
      or any index in 0..=after.clips.size { start_of(after, index) != start_of(before, index) }
  }

  // Whatever the loop was, moving the clips never brings it to one that it didn't touch.
  claim every index, clip in after.clips {
    is_looped = match result {
      :follows(beats) => touches(beats, after, index)
      :stays => touches(span, after, index)
      :ends => false
    }

    if change == :clips and is_looped {
      any was, earlier in before.clips { earlier.id == clip.id and touches(span, before, was) }
    }
  }

  if change == :throws { return :stays }
  if change == :other { return :ends }
  if clip_spanning(before, span) is some(index) {
    return :follows(after.span(ids(after).find(before.clips[index].id) else return :ends))
  }

  if before.size() != after.size() or ids(before) != ids(after) { return :ends }

  // One link may have grown by as much as another has shrunk.
  for index in 0..after.clips.size {
    now = after.span(index)
    if now.overlaps(span) and now != before.span(index) { return :ends }
  }

  :stays
}

fn ids(routine: Routine) -> List<Int> { routine.clips.map(clip => clip.id) }

// The index of the clip whose beats, with its link, are exactly these.
pub fn clip_spanning(routine: Routine, span: Span) -> Size? {
  claim if result is some(index) { index < routine.clips.size }
  claim every index in 0..routine.clips.size { spans(span, routine, index) == (result == index) }

  proof starts_in_order(routine)
  index = try routine.clip_at(span.start)
  if routine.span(index) == span { index } else { none }
}
