// A routine is a track of clips. Each is a pattern that's repeated, with the link that leads into
// it.
import json { Json }
import ./pattern { repeated }
import ./timing { Balls, Height }

// This is two and a half minutes at a usual tempo.
pub const max_beats = 600

pub type Throws = List<Height> where it.size >= 1
pub type Repeats = Int where 1 <= it <= max_beats

// The beats from `start` up to, but not including, `end`.
pub data Span { start: Int, end: Int }

pub fn Span.size(self) -> Int { @end - @start }
pub fn Span.has(self, beat: Int) -> Bool { @start <= beat < @end }

// Once its throws have been edited, a clip's pattern may be a run that doesn't bear repeating.
pub data Clip { key id: Int, link: List<Height> = [], pattern: Throws, repeats: Repeats = 1 }
pub Clip is Json

pub fn Clip.throws(self) -> List<Height> { @link + repeated(@pattern, @repeats) }
pub fn Clip.size(self) -> Int { @link.size + @pattern.size * @repeats }

// Its timing may be wrong, as it often is while it's being written.
pub data Routine { balls: Balls, clips: List<Clip> = [] }
pub Routine is Json

pub fn Routine.throws(self) -> List<Height> { @clips.flat_map(clip => clip.throws()) }
pub fn Routine.size(self) -> Int { @clips.sum(clip => clip.size()) }

// The beats of the clip that has this index, with its link.
pub fn Routine.span(self, index: Size) -> Span {
  start = @clips[..index].sum(clip => clip.size())
  Span { start, end: start + @clips[index].size() }
}

// The index of the clip that this beat is in.
pub fn Routine.clip_at(self, beat: Int) -> Size? {
  claim if result is some(index) { index < @clips.size }

  var start = 0
  for index, clip in @clips {
    if start <= beat < start + clip.size() { return index }
    start += clip.size()
  }

  none
}

pub fn Routine.unused_id(self) -> Int { (@clips.map(clip => clip.id).max() else 0) + 1 }

pub fn Routine.add(edit self, take pattern: Throws, repeats: Repeats) {
  @clips.push(Clip { id: @unused_id(), pattern, repeats })
}

// The copy goes after the original. It has no link, since it follows something else.
pub fn Routine.duplicate(edit self, index: Size) {
  @clips.insert(index + 1, Clip { ..@clips[index], id: @unused_id(), link: [] })
}

// How many times a new pattern is repeated: for about eight beats, and at least twice.
pub fn usual_repeats(pattern: Throws) -> Repeats { max(2, 8.ceil_div(pattern.size)) }
