// A routine is a track of clips. Each is a pattern that's repeated, with the link that leads into
// it.
import json { Json }
import ./pace { Beats, Pace }
import ./pattern { repeated }
import ./room { Room, Tempo }
import ./timing { Balls, Height }

// This is two and a half minutes at a usual tempo.
pub const max_beats = 600

pub type Throws = List<Height> where it.size >= 1
pub type Repeats = Int where 1 <= it <= max_beats

// The beats from `start` up to, but not including, `end`.
pub data Span { start: Int, end: Int }

pub fn Span.size(self) -> Int { @end - @start }
pub fn Span.has(self, beat: Int) -> Bool { @start <= beat < @end }
pub fn Span.overlaps(self, other: Span) -> Bool { @start < other.end and other.start < @end }

// Once its throws have been edited, a clip's pattern may be a run that doesn't bear repeating.
pub data Clip {
  key id: Int,
  link: List<Height> = [],
  pattern: Throws,
  repeats: Repeats = 1,
  // It's none if the clip goes at the room's tempo.
  tempo: Tempo? = none,
}

pub Clip is Json

// What a clip stands for: its link, and then its pattern over and over.
pub spec fn clip_throws(clip: Clip) -> [Height] {
  claim result.size == clip.link.size + clip.pattern.size * clip.repeats and result.size > 0

  size = clip.pattern.size
  clip.link + range_list(0, size * clip.repeats).map(beat => clip.pattern[beat % size])
}

pub spec fn track_throws(clips: [Clip]) -> [Height] { clips.flat_map(clip => clip_throws(clip)) }

// A clip's own tempo, if it has one, for each of its beats. Its link's are among them.
pub spec fn clip_tempos(clip: Clip) -> [Tempo?] {
  claim result.size == clip_throws(clip).size and every own in result { own == clip.tempo }

  clip_throws(clip).map(_ => clip.tempo)
}

pub spec fn track_tempos(clips: [Clip]) -> [Tempo?] { clips.flat_map(clip => clip_tempos(clip)) }

// Each beat has its clip's tempo or else the room's, and the last goes on after the end.
pub spec fn track_pace(clips: [Clip], room: Room) -> Beats {
  Beats {
    opening: track_tempos(clips).map(own => own else room.tempo),
    lap: [clips.last()?.tempo else room.tempo],
  }
}

pub fn Clip.throws(self) -> List<Height> {
  claim result == clip_throws(self)

  @link + repeated(@pattern, @repeats)
}

pub fn Clip.size(self) -> Int {
  claim result == clip_throws(self).size

  @link.size + @pattern.size * @repeats
}

pub fn Clip.tempo_in(self, room: Room) -> Tempo { @tempo else room.tempo }

// Its timing may be wrong, as it often is while it's being written.
pub data Routine { balls: Balls, clips: List<Clip> = [] }
pub Routine is Json

pub fn Routine.throws(self) -> List<Height> {
  claim result == track_throws(@clips)

  @clips.flat_map(clip => clip.throws())
}

pub fn Routine.size(self) -> Int {
  claim result == track_throws(@clips).size

  @clips.sum(clip => clip.size())
}

pub fn Routine.pace(self, room: Room) -> Pace {
  claim result.beats() == track_pace(@clips, room)

  var opening = List<Tempo>()
  for index, clip in @clips {
    invariant opening == track_tempos(@clips[..index]).map(own => own else room.tempo)

    opening.grow_by(clip.size(), clip.tempo_in(room))
  }

  Pace { opening, lap: [@clips.last()?.tempo else room.tempo] }
}

// The beats of the clip that has this index, with its link.
pub fn Routine.span(self, index: Size) -> Span {
  require index < @clips.size
  claim 0 <= result.start < result.end <= track_throws(@clips).size
  claim track_throws(@clips)[..result.start] == track_throws(@clips[..index])
  claim track_throws(@clips)[result.start..result.end] == clip_throws(@clips[index])

  proof splits_at(@clips, index)
  start = @clips[..index].sum(clip => clip.size())
  Span { start, end: start + @clips[index].size() }
}

// The first beat of this clip's pattern, which comes after its link.
pub fn Routine.pattern_start(self, index: Size) -> Size {
  @span(index).start + @clips[index].link.size
}

// The index of the clip that this beat is in.
pub fn Routine.clip_at(self, beat: Int) -> Size? {
  claim (result is none) == not (0 <= beat < track_throws(@clips).size)
  claim if result is some(index) {
    index < @clips.size
      and track_throws(@clips[..index]).size <= beat < track_throws(@clips[..index + 1]).size
  }

  var start = 0
  for index, clip in @clips {
    invariant start == track_throws(@clips[..index]).size and not (0 <= beat < start)

    if start <= beat < start + clip.size() { return index }
    start += clip.size()
  }

  none
}

pub fn Routine.unused_id(self) -> Int { (@clips.map(clip => clip.id).max() else 0) + 1 }

pub fn Routine.add(edit self, take pattern: Throws, repeats: Repeats) {
  @clips.push(Clip { id: @unused_id(), pattern, repeats })
}

// The routine with this link in place of the one that the clip has.
pub fn Routine.with_link(take self, index: Size, link: [Height]) -> Routine {
  require index < @clips.size
  claim result.balls == @balls
  claim result.clips == @clips.with_item_at(index, Clip { ..@clips[index], link })

  var linked = self
  linked.clips[index].link = link
  linked
}

// The routine with this as the clip's own tempo. None puts it back on the room's.
pub fn Routine.with_tempo(take self, index: Size, tempo: Tempo?) -> Routine {
  require index < @clips.size
  claim result.balls == @balls
  claim result.clips == @clips.with_item_at(index, Clip { ..@clips[index], tempo })

  // So no number changes, and nor does whether she can juggle them.
  claim track_throws(result.clips) == track_throws(@clips)

  var timed = self
  timed.clips[index].tempo = tempo
  timed
}

// The copy goes after the original. It has no link, since it follows something else.
pub fn Routine.duplicate(edit self, index: Size) {
  @clips.insert(index + 1, Clip { ..@clips[index], id: @unused_id(), link: [] })
}

// How many times a new pattern is repeated: for about eight beats, and at least twice.
pub fn usual_repeats(pattern: Throws) -> Repeats { max(2, 8.ceil_div(pattern.size)) }

// A track's throws are those of the clips before this one, its own, and those of the rest.
pub proof fn splits_at(clips: [Clip], index: Int) {
  require 0 <= index < clips.size
  claim track_throws(clips[..index + 1]) == track_throws(clips[..index]) + clip_throws(clips[index])
  claim track_throws(clips) == track_throws(clips[..index + 1]) + track_throws(clips[index + 1..])
}

// A clip's beats have its tempo, and the other clips' come before and after them.
pub proof fn tempos_around(clips: [Clip], index: Int) {
  require 0 <= index < clips.size
  claim track_tempos(clips)
    == track_tempos(clips[..index]) + clip_tempos(clips[index]) + track_tempos(clips[index + 1..])
  claim track_tempos(clips[..index]).size == track_throws(clips[..index]).size
}
