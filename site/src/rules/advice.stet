// What's wrong with a routine, and the links that would put it right.
import ./links { find_links, is_safe_link }
import ./pattern { is_pattern, repeated }
import ./room { Room }
import ./routine { Clip, Routine, splits_at, track_throws }
import ./search
import ./timing { Accepted, Balls, Fault, Height, accept, fault_at, is_juggleable, max_height }

// She can juggle this many of the clips, from the first on, without a drop.
pub spec fn gets_through(routine: Routine, count: Int) -> Bool {
  is_juggleable(routine.balls, track_throws(routine.clips[..count]))
}

// The first throw that can't be made, and the index of its clip.
pub data Trouble { beat: Size, fault: Fault, clip: Size }

pub fn find_trouble(routine: Routine) -> Trouble? {
  claim (result is none) == is_juggleable(routine.balls, routine.throws())
  claim if result is some(trouble) {
    throws = track_throws(routine.clips)
    trouble.beat < throws.size
      and is_juggleable(routine.balls, throws[..trouble.beat])
      and not is_juggleable(routine.balls, throws[..trouble.beat + 1])
      and fault_at(routine.balls, routine.throws(), trouble.beat) == trouble.fault
  }

  claim if result is some(trouble) {
    trouble.clip < routine.clips.size
      and gets_through(routine, trouble.clip)
      and not gets_through(routine, trouble.clip + 1)
  }

  throws = routine.throws()
  beat = accept(routine.balls, throws).throws.size
  if beat == throws.size { return none }
  fault = fault_at(routine.balls, throws, beat) else panic("a sound throw wasn't accepted")
  clip = routine.clip_at(beat) else panic("a throw is in no clip")
  proof splits_at(routine.clips, clip)
  Trouble { beat, fault, clip }
}

// The links that could replace this clip's own. There are none if an earlier clip is at fault.
pub fn links_into(routine: Routine, index: Size, room: Room) -> List<List<Height>> {
  require index < routine.clips.size
  claim every link in result {
    clip = routine.clips[index]
    before = routine.clips[..index].flat_map(earlier => earlier.throws())
    is_safe_link(routine.balls, before, link, lasting_throws(routine.balls, clip), room)
  }

  before = accept_before(routine, index) else return []
  find_links(before, lasting_throws(routine.balls, routine.clips[index]), room)
}

fn accept_before(routine: Routine, index: Size) -> Accepted? {
  throws = routine.clips[..index].flat_map(clip => clip.throws())
  accepted = accept(routine.balls, throws)
  if accepted.throws.size == throws.size { accepted } else { none }
}

// The throws that a link has to lead into. A true pattern gets extra repeats, until every ball in
// the air is one of its own, so that the link still works however many repeats it's given later.
fn lasting_throws(balls: Balls, clip: Clip) -> List<Height> {
  claim result.starts_with(repeated(clip.pattern, clip.repeats))

  extra = if is_pattern(balls, clip.pattern) { max_height.ceil_div(clip.pattern.size) } else { 0 }
  repeated(clip.pattern, clip.repeats) + repeated(clip.pattern, extra)
}

// The first clip whose link hits the ceiling and needn't, with the links that would fit.
pub fn lower_links(routine: Routine, room: Room) -> (Size, List<List<Height>>)? {
  for index, clip in routine.clips {
    if clip.link.all(height => room.fits(height)) { continue }
    links = links_into(routine, index, room)
    if not links.is_empty() { return (index, links) }
  }

  none
}

// The least that a link into this clip could have as its highest throw, with no ceiling in the way.
// It's none if no link would do.
pub fn height_needed(routine: Routine, index: Size) -> Height? {
  start = search.air_after(try accept_before(routine, index))
  next = lasting_throws(routine.balls, routine.clips[index])
  var needed: Height? = none
  for highest in reverse 0..=max_height {
    paths = search.shortest_paths(start, highest, air => search.after_all(air, next) is not none)
    if paths.is_empty() { break }
    needed = highest
  }

  needed
}

// Gives each clip that's at fault its gentlest link, until there's one that no link would mend.
pub fn link_up(routine: Routine, room: Room) -> Routine {
  var linked = routine
  while find_trouble(linked) is some(trouble) {
    linked.clips[trouble.clip].link = links_into(linked, trouble.clip, room).first() else break
  }

  linked
}

// The index of the clip whose throws are the highest and the most uneven, of those that she gets
// through without a drop.
pub fn hardest_clip(routine: Routine) -> Size? {
  sound = routine.clips[..find_trouble(routine)?.clip else routine.clips.size]
  efforts = sound.map(clip => 100 * clip.throws().sum(height => height * height) / clip.size())
  efforts.find(try efforts.max())
}
