// What's wrong with a routine, and the links that would put it right.
import ./ball_count { balls_in_play }
import ./flight { all_clear, clears_ceiling }
import ./links { check_link, find_links, is_safe_link }
import ./pattern { is_pattern, repeated }
import ./room { Room }
import ./routine { Clip, Routine, splits_at, track_pace, track_throws }
import ./search
import ./timing { Accepted, Balls, Fault, Height, accept, fault_at, is_juggleable, max_height }

part proofs/advice

// She can juggle this many of the clips, from the first on, without a drop.
pub spec fn gets_through(routine: Routine, count: Int) -> Bool {
  is_juggleable(routine.balls, track_throws(routine.clips[..count]))
}

// The first throw that can't be made, and the index of its clip.
pub data Trouble { beat: Size, fault: Fault, clip: Size }

pub fn find_trouble(routine: Routine) -> Trouble? {
  claim (result is none) == is_juggleable(routine.balls, routine.throws())
  claim if result is some(trouble) {
    throws = track_throws(routine.clips)
    trouble.beat < throws.size
      and is_juggleable(routine.balls, throws[..trouble.beat])
      and not is_juggleable(routine.balls, throws[..trouble.beat + 1])
      and fault_at(routine.balls, routine.throws(), trouble.beat) == trouble.fault
  }

  claim if result is some(trouble) {
    trouble.clip < routine.clips.size
      and gets_through(routine, trouble.clip)
      and not gets_through(routine, trouble.clip + 1)
  }

  throws = routine.throws()
  beat = accept(routine.balls, throws).throws.size
  if beat == throws.size { return none }
  fault = fault_at(routine.balls, throws, beat) else panic("a sound throw wasn't accepted")
  clip = routine.clip_at(beat) else panic("a throw is in no clip")
  proof splits_at(routine.clips, clip)
  Trouble { beat, fault, clip }
}

// How many clips she gets through without a drop.
pub fn sound_clips(routine: Routine) -> Size {
  claim result <= routine.clips.size
  claim every count in 0..=routine.clips.size { gets_through(routine, count) == (count <= result) }

  sound = find_trouble(routine)?.clip else routine.clips.size
  prove every count in 0..=routine.clips.size {
    gets_through(routine, count) == (count <= sound)
  } by {
    if count <= sound { gets_through_fewer(routine, count, sound) }
  }

  sound
}

// She gets to the end of this clip with exactly as many balls on every beat as she began with, and
// none of its link's throws touches the ceiling.
pub spec fn is_safely_linked(routine: Routine, index: Int, room: Room) -> Bool {
  keeps_balls(routine.balls, track_throws(routine.clips[..index + 1]))
    and has_low_link(routine, index, room)
}

pub spec fn keeps_balls(balls: Balls, throws: [Height]) -> Bool {
  is_juggleable(balls, throws)
    and every beat in 0..=throws.size { balls_in_play(balls, throws, beat) == balls }
}

// None of this clip's link's throws touches the ceiling, at the tempos that they fly through.
pub spec fn has_low_link(routine: Routine, index: Int, room: Room) -> Bool {
  opaque

  start = track_throws(routine.clips[..index]).size
  every at, height in routine.clips[index].link {
    clears_ceiling(room, track_pace(routine.clips, room), start + at, height)
  }
}

fn link_fits(routine: Routine, index: Size, room: Room) -> Bool {
  require index < routine.clips.size
  claim result == has_low_link(routine, index, room)

  link = routine.clips[index].link
  link.is_empty() or all_clear(room, routine.pace(room), routine.span(index).start, link)
}

// The links that could replace this clip's own. There are none if an earlier clip is at fault.
pub fn links_into(routine: Routine, index: Size, room: Room) -> List<List<Height>> {
  require index < routine.clips.size
  claim every link in result {
    clip = routine.clips[index]
    before = routine.clips[..index].flat_map(earlier => earlier.throws())
    is_safe_link(routine.balls, before, link, lasting_throws(routine.balls, clip))
  }

  // That still holds once the link is in the track.
  claim every link in result {
    is_safely_linked(routine.with_link(index, link), index, room)
  }

  links_leading_to(routine, index, lasting_throws(routine.balls, routine.clips[index]), room)
}

// The links for this clip that lead into all of `next`, which begins with its pattern's repeats.
fn links_leading_to(
  routine: Routine,
  index: Size,
  next: [Height],
  room: Room,
) -> List<List<Height>> {
  require index < routine.clips.size
  proved require leads_with(next, routine.clips[index])
  claim every link in result {
    is_safe_link(routine.balls, track_throws(routine.clips[..index]), link, next)
      and is_safely_linked(routine.with_link(index, link), index, room)
  }

  before = accept_before(routine, index) else return []
  links = find_links(before, next, room, routine.pace(room).from(routine.pattern_start(index)))
    .filter(link => link_fits((copy routine).with_link(index, link), index, room))
  prove every link in links {
    is_safely_linked(routine.with_link(index, link), index, room)
  } by {
    linked = routine.with_link(index, link)
    linking_keeps_balls(linked, index, next)
  }

  links
}

fn accept_before(routine: Routine, index: Size) -> Accepted? {
  require index < routine.clips.size
  claim (result is not none) == gets_through(routine, index)
  claim if result is some(before) {
    before.balls == routine.balls and before.throws == track_throws(routine.clips[..index])
  }

  throws = routine.clips[..index].flat_map(clip => clip.throws())
  accepted = accept(routine.balls, throws)
  if accepted.throws.size == throws.size { accepted } else { none }
}

// These throws begin with all the repeats of the clip's pattern.
spec fn leads_with(throws: [Height], clip: Clip) -> Bool {
  size = clip.pattern.size * clip.repeats
  size <= throws.size
    and every beat in 0..size { throws[beat] == clip.pattern[beat % clip.pattern.size] }
}

// The throws that a link has to lead into. A true pattern gets extra repeats, until every ball in
// the air is one of its own, so that the link still works however many repeats it's given later.
fn lasting_throws(balls: Balls, clip: Clip) -> List<Height> {
  claim result.starts_with(repeated(clip.pattern, clip.repeats))
  claim leads_with(result, clip)

  extra = if is_pattern(balls, clip.pattern) { max_height.ceil_div(clip.pattern.size) } else { 0 }
  repeated(clip.pattern, clip.repeats) + repeated(clip.pattern, extra)
}

// The throws from the start of this clip's pattern, through the clips that come before `end`.
fn throws_onward(routine: Routine, index: Size, end: Size) -> List<Height> {
  require index < routine.clips.size and end <= routine.clips.size
  claim leads_with(result, routine.clips[index])

  clip = routine.clips[index]
  later = routine.clips[index + 1..max(index + 1, end)]
  repeated(clip.pattern, clip.repeats) + later.flat_map(it => it.throws())
}

// The first clip whose link hits the ceiling and needn't, with the links that would fit. A later
// clip may be waiting for the ball that the high throw sends it, so a link that would cause a drop
// there is left out. If that leaves none, the search has to lead into those later clips too.
pub fn lower_links(routine: Routine, room: Room) -> (Size, List<List<Height>>)? {
  claim if result is some((index, links)) {
    index < routine.clips.size
      and not has_low_link(routine, index, room)
      and not links.is_empty()
      and every link in links {
        is_safely_linked(routine.with_link(index, link), index, room)
      }
  }

  // Taking one never makes her drop in a clip that she got through.
  claim if result is some((index, links)) {
    every link in links {
      every count in 0..=routine.clips.size {
        if gets_through(routine, count) { gets_through(routine.with_link(index, link), count) }
      }
    }
  }

  for index in 0..routine.clips.size {
    if link_fits(routine, index, room) { continue }
    usual = harmless(routine, index, links_into(routine, index, room))
    if not usual.is_empty() { return (index, usual) }

    next = throws_onward(routine, index, sound_clips(routine))
    others = harmless(routine, index, links_leading_to(routine, index, next, room))
    if not others.is_empty() { return (index, others) }
  }

  none
}

// Those of these links with which she gets as far as she does now.
fn harmless(routine: Routine, index: Size, links: [List<Height>]) -> List<List<Height>> {
  require index < routine.clips.size
  claim every link in result {
    links.has(link) and every count in 0..=routine.clips.size {
      if gets_through(routine, count) { gets_through(routine.with_link(index, link), count) }
    }
  }

  sound = sound_clips(routine)
  links.filter(link => sound_clips((copy routine).with_link(index, link)) >= sound)
}

// For each length, the link into this clip that's as low as any, with no ceiling in the way.
pub fn lowest_links(routine: Routine, index: Size) -> List<List<Height>> {
  require index < routine.clips.size
  claim every link in result {
    keeps_balls(routine.balls, track_throws(routine.with_link(index, link).clips[..index + 1]))
  }

  before = accept_before(routine, index) else return []
  next = lasting_throws(routine.balls, routine.clips[index])
  links = search.lowest_paths(search.air_after(before), :leads_into(next))
    .filter(link => check_link(before, link, next))
  prove every link in links {
    keeps_balls(routine.balls, track_throws(routine.with_link(index, link).clips[..index + 1]))
  } by {
    linking_keeps_balls(routine.with_link(index, link), index, next)
  }

  links
}

// The least that a link into this clip could have as its highest throw. It's none if no link would
// do.
pub fn height_needed(routine: Routine, index: Size) -> Height? {
  lowest_links(routine, index).map(link => link.max() else 0).min()
}

// Only links have changed, and each new one is safe.
spec fn is_relinked(routine: Routine, linked: Routine, room: Room) -> Bool {
  linked.balls == routine.balls
    and linked.clips.size == routine.clips.size
    and every index, clip in routine.clips {
      now = linked.clips[index]
      now == Clip { ..clip, link: now.link }
        and (now.link == clip.link or is_safely_linked(linked, index, room))
    }
}

fn new_links_fit(routine: Routine, linked: Routine, room: Room) -> Bool {
  require linked.clips.size == routine.clips.size
  claim result == every index, clip in linked.clips {
    clip.link == routine.clips[index].link or has_low_link(linked, index, room)
  }

  pace = linked.pace(room)
  var start = 0
  for index, clip in linked.clips {
    invariant start == track_throws(linked.clips[..index]).size
    invariant every earlier in 0..index {
      linked.clips[earlier].link == routine.clips[earlier].link
        or has_low_link(linked, earlier, room)
    }

    is_new = clip.link != routine.clips[index].link
    if is_new and not all_clear(room, pace, start, clip.link) { return false }
    start += clip.size()
  }

  true
}

// Gives each clip that's at fault its gentlest link, until there's one that no link would mend.
// A link's beats can lengthen a flight from an earlier link, so none is taken that would make one
// of the new links hit.
pub fn link_up(routine: Routine, room: Room) -> Routine {
  claim is_relinked(routine, result, room)

  // It only stops at a fault for which no link is found, or none that keeps the new ones low.
  claim if find_trouble(result) returns some(trouble)
      and links_into(result, trouble.clip, room) returns links {
    every link in links {
      not new_links_fit(routine, result.with_link(trouble.clip, link), room)
    }
  }

  // The clips that she already got through are left alone.
  claim every count in 0..=routine.clips.size {
    if gets_through(routine, count) { result.clips[..count] == routine.clips[..count] }
  }

  var linked = routine
  while find_trouble(linked) is some(trouble) {
    // The links that have gone in so far are all still safe.
    invariant is_relinked(routine, linked, room)

    // Each link goes in after all the clips that she gets through, so those stay as they are.
    invariant every count in 0..=routine.clips.size {
      if gets_through(routine, count) { linked.clips[..count] == routine.clips[..count] }
    }

    links = links_into(linked, trouble.clip, room)
    link = links.first_where(
      it => new_links_fit(routine, (copy linked).with_link(trouble.clip, it), room)
    ) else break
    prove every count in 0..=linked.clips.size {
      if gets_through(linked, count) { count <= trouble.clip }
    } by {
      if count > trouble.clip { gets_through_fewer(linked, trouble.clip + 1, count) }
    }

    proof relinking_goes_on(
      routine,
      linked,
      linked.with_link(trouble.clip, link),
      trouble.clip,
      room,
    )
    linked = linked.with_link(trouble.clip, link)
  }

  linked
}
