// The changes of tempo or stance that would bring throws under the ceiling, or bring a gap a link,
// and the slowest that a pattern can go.
import ./advice { has_low_link, is_safely_linked, keeps_balls, lowest_links }
import ./flight {
  all_clear, beats_flown, ceiling_hits, clears_ceiling, faster_is_lower, goes_higher, has_margin,
  leaves_margin, same_flight, slower_is_higher, still_clears,
}
import ./links { link_pace }
import ./pace { Beats, tempo_on }
import ./room { Room, Tempo, max_tempo, min_tempo }
import ./routine {
  Clip, Routine, Span, clip_tempos, clip_throws, splits_at, track_pace, track_tempos, track_throws,
}
import ./timing { Height, can_juggle, is_juggleable }

part proofs/offers

// A routine and the room that it's juggled in, as they are now or as they might be.
pub data Setup { routine: Routine, room: Room }

// Clips are given by their indexes.
pub type Retiming =
  | raise_room(tempo: Tempo)
  | speed_up(clips: List<Size>, tempo: Tempo)
  | slow_down(clip: Size, tempo: Tempo)

// What she's asked to do, which is to kneel or change a tempo or both, and what would come of it.
pub data Offer { kneels: Bool = false, retiming: Retiming? = none, outcome: Setup }

// What a tempo is tried on.
type Scope =
  // The clips from `first` up to, but not including, `end`. Any that's already as fast is left.
  | clips(first: Size, end: Size)
  // The room, unless it's already as fast.
  | room
  // One clip, which is given that tempo even if it's faster now.
  | slowed_clip(index: Size)

// What an offer has to bring about.
type Need =
  // The throws from `start` on fit.
  | fit(start: Size, throws: List<Height>)
  // One of the links fits, if it's put in just before `start`.
  | link(start: Size, choices: List<List<Height>>)
  // Those of the routine's throws that are made or in the air during these beats have 10 cm to
  // spare.
  | spare(during: Span, throws: List<Height>)

spec fn is_met(need: Need, room: Room, pace: Beats) -> Bool {
  match need {
    :fit(start, throws) => are_low(throws, start, room, pace)
    :link(start, choices) => start <= pace.opening.size
      and any link in choices { are_low(link, 0, room, from_link(pace, start, link.size)) }
    :spare(during, throws) => every beat, height in throws {
      if is_in_play(beat, height, during) { leaves_margin(room, pace, beat, height, :ten_cm) }
    }
  }
}

fn is_in_play(beat: Size, height: Height, during: Span) -> Bool {
  during.has(beat) or beat < during.start < beat + beats_flown(height)
}

spec fn are_low(throws: [Height], start: Int, room: Room, pace: Beats) -> Bool {
  every at, height in throws { clears_ceiling(room, pace, start + at, height) }
}

spec fn have_spare(throws: [Height], start: Int, room: Room, pace: Beats) -> Bool {
  every at, height in throws { leaves_margin(room, pace, start + at, height, :ten_cm) }
}

// The tempos from the first beat of a link that's put in before `start`.
spec fn from_link(pace: Beats, start: Int, size: Int) -> Beats {
  require 0 <= start <= pace.opening.size

  Beats {
    ..pace,
    opening: range_list(0, size).map(_ => tempo_on(pace, start)) + pace.opening[start..],
  }
}

fn Setup.meets(self, need: Need) -> Bool {
  claim result == is_met(need, @room, track_pace(@routine.clips, @room))

  pace = @routine.pace(@room)
  match need {
    :fit(start, throws) => all_clear(@room, pace, start, throws)
    :link(start, choices) => {
      ahead = pace.from(start)
      for link in choices {
        onward = link_pace(link.size, ahead)
        prove onward.beats() == from_link(pace.beats(), start, link.size)
        if all_clear(@room, onward, 0, link) { return true }
      }

      false
    }
    :spare(during, throws) => {
      for beat, height in throws {
        if is_in_play(beat, height, during) and not has_margin(@room, pace, beat, height, :ten_cm) {
          return false
        }
      }

      true
    }
  }
}

// Only tempos have changed, or her stance. No clip is slower, and she hasn't stood up.
pub spec fn only_eases(now: Setup, after: Setup) -> Bool {
  after.room == Room { ..now.room, tempo: after.room.tempo, is_kneeling: after.room.is_kneeling }
    and after.room.tempo >= now.room.tempo
    and (after.room.is_kneeling or not now.room.is_kneeling)
    and after.routine.balls == now.routine.balls
    and is_no_slower(now.routine.clips, now.room, after.routine.clips, after.room)
}

// So she has the same throws, and none that fitted hits.
pub proof fn easing_is_harmless(now: Setup, after: Setup) {
  spec pace = track_pace(now.routine.clips, now.room)
  spec faster = track_pace(after.routine.clips, after.room)

  require only_eases(now, after)

  claim track_throws(after.routine.clips) == track_throws(now.routine.clips)
  claim every beat, height in track_throws(now.routine.clips) {
    if clears_ceiling(now.room, pace, beat, height) {
      clears_ceiling(after.room, faster, beat, height)
    }
  } by {
    faster_is_lower(now.room, pace, after.room, faster, beat, height, :any_gap)
  }

  beats_no_slower(now.routine.clips, now.room, after.routine.clips, after.room)
}

spec fn is_no_slower(clips: [Clip], room: Room, others: [Clip], other_room: Room) -> Bool {
  others.size == clips.size and every index, clip in clips {
    other = others[index]
    other == Clip { ..clip, tempo: other.tempo }
      and (other.tempo else other_room.tempo) >= (clip.tempo else room.tempo)
  }
}

fn Setup.at_tempo(self, scope: Scope, tempo: Tempo) -> Setup {
  claim result.room == room_at(self, scope, tempo) and result.routine.balls == @routine.balls
  claim result.routine.clips == clips_at(self, scope, tempo)

  match scope {
    :room => Setup { ..self, room: Room { ..@room, tempo: max(tempo, @room.tempo) } }
    :slowed_clip(index) => Setup { ..self, routine: (copy @routine).with_tempo(index, tempo) }
    :clips(first, end) => {
      var routine = @routine
      for index, edit clip in routine.clips {
        if first <= index < end and clip.tempo_in(@room) < tempo { clip.tempo = tempo }
      }

      Setup { ..self, routine }
    }
  }
}

spec fn room_at(now: Setup, scope: Scope, tempo: Tempo) -> Room {
  if scope is :room { Room { ..now.room, tempo: max(tempo, now.room.tempo) } } else { now.room }
}

spec fn clips_at(now: Setup, scope: Scope, tempo: Tempo) -> [Clip] {
  range_list(0, now.routine.clips.size).map(index => {
    clip = now.routine.clips[index]
    is_retimed = match scope {
      :room => false
      :slowed_clip(slowed) => index == slowed
      :clips(first, end) => first <= index < end and (clip.tempo else now.room.tempo) < tempo
    }

    if is_retimed { Clip { ..clip, tempo } } else { clip }
  })
}

spec fn will_do(now: Setup, scope: Scope, tempo: Tempo, need: Need) -> Bool {
  room = room_at(now, scope, tempo)
  is_met(need, room, track_pace(clips_at(now, scope, tempo), room))
}

// Speeding up never makes a throw go higher, so the least tempo can be found by halving.
fn least_tempo(now: Setup, scope: Scope, need: Need) -> Tempo? {
  claim if result is some(least) { will_do(now, scope, least, need) }
  claim every tempo in min_tempo..=max_tempo {
    if will_do(now, scope, tempo, need) { result is some(least) and least <= tempo }
  }

  if not now.at_tempo(scope, max_tempo).meets(need) {
    proof none_slower_will_do(now, scope, max_tempo, need)
    return none
  }

  var low: Tempo = min_tempo, high: Tempo = max_tempo
  while low < high {
    // The answer is always from `low` to `high`.
    invariant low <= high and will_do(now, scope, high, need)

    // Nothing that's been passed over would have done.
    invariant every tempo in min_tempo..low { not will_do(now, scope, tempo, need) }

    middle = (low + high) / 2
    if now.at_tempo(scope, middle).meets(need) {
      high = middle
    } else {
      proof none_slower_will_do(now, scope, middle, need)
      low = middle + 1
    }
  }

  high
}

fn offer_at(now: Setup, scope: Scope, tempo: Tempo) -> Offer {
  retiming: Retiming = match scope {
    :room => :raise_room(tempo)
    :slowed_clip(index) => :slow_down(index, tempo)
    :clips(first, end) => {
      in_scope = List.filled_by(end - first, at => Size(first + at))
      :speed_up(
        in_scope.filter(index => now.routine.clips[index].tempo_in(now.room) < tempo),
        tempo,
      )
    }
  }

  Offer { retiming, outcome: now.at_tempo(scope, tempo) }
}

// It meets the need, and only by easing.
spec fn eases_enough(now: Setup, after: Setup, need: Need) -> Bool {
  only_eases(now, after) and is_met(need, after.room, track_pace(after.routine.clips, after.room))
}

fn least_speedup(now: Setup, scope: Scope, need: Need) -> Offer? {
  proved require scope is not :slowed_clip(_)
  claim if result is some(offer) { eases_enough(now, offer.outcome, need) }

  offer_at(now, scope, try least_tempo(now, scope, need))
}

// Speeding up or kneeling, or both if neither is enough. There's nothing to offer if the need is
// met.
fn offers(now: Setup, need: Need, speedups: fn(Setup) -> [Offer?; 3]) -> List<Offer> {
  if now.meets(need) { return [] }
  kneeling = Setup { ..now, room: Room { ..now.room, is_kneeling: true } }
  var found = distinct(speedups(now))
  if kneeling.meets(need) { found.push(Offer { kneels: true, outcome: kneeling }) }
  if not found.is_empty() { return found }
  distinct(speedups(kneeling)).map(offer => Offer { ..offer, kneels: true })
}

fn distinct(candidates: [Offer?]) -> List<Offer> {
  claim every offer in result { candidates.has(offer) }

  var found = List<Offer>()
  for candidate in candidates {
    if candidate is some(offer) and not found.has(offer) { found.push(offer) }
  }

  found
}

spec fn fits_on(setup: Setup, beat: Int) -> Bool {
  throws = track_throws(setup.routine.clips)
  0 <= beat < throws.size
    and clears_ceiling(setup.room, track_pace(setup.routine.clips, setup.room), beat, throws[beat])
}

spec fn is_first_hit(now: Setup, beat: Int) -> Bool {
  0 <= beat < track_throws(now.routine.clips).size
    and not fits_on(now, beat)
    and every earlier in 0..beat { fits_on(now, earlier) }
}

spec fn mends_first_hit(now: Setup, after: Setup) -> Bool {
  only_eases(now, after) and every beat in 0..track_throws(now.routine.clips).size {
    if is_first_hit(now, beat) { fits_on(after, beat) }
  }
}

spec fn nothing_hits(clips: [Clip], room: Room) -> Bool {
  are_low(track_throws(clips), 0, room, track_pace(clips, room))
}

// She's shown it as "Raise the tempo", "Kneel, and raise the tempo" or "Kneel down", or else it
// does what one of those would.
spec fn is_for_the_room(now: Setup, offer: Offer) -> Bool {
  offer.retiming is not some(:speed_up(_, _))
    or offer.outcome.room.tempo != now.room.tempo
    or offer.outcome.routine.clips == now.routine.clips
}

pub fn offers_for_hits(routine: Routine, room: Room) -> List<Offer> {
  claim every offer in result { mends_first_hit(Setup { routine, room }, offer.outcome) }
  claim every offer in result {
    if is_for_the_room(Setup { routine, room }, offer) {
      nothing_hits(offer.outcome.routine.clips, offer.outcome.room)
    }
  }

  spec standing = Setup { routine, room }
  spec kneeling = Setup { routine, room: Room { ..room, is_kneeling: true } }
  found = offers(Setup { routine, room }, :fit(0, routine.throws()), now => speedups_for_hits(now))

  prove every offer in found { mends_first_hit(standing, offer.outcome) } by {
    if mends_first_hit(kneeling, offer.outcome) {
      mending_carries(standing, kneeling, offer.outcome)
    }
  }

  found
}

// A change to the room has to make every throw fit, but one to the clips only has to mend the clip
// with the first hit.
fn speedups_for_hits(now: Setup) -> [Offer?; 3] {
  claim every candidate in result {
    if candidate is some(offer) { mends_first_hit(now, offer.outcome) }
  }

  claim every candidate in result {
    if candidate is some(offer) and is_for_the_room(now, offer) {
      nothing_hits(offer.outcome.routine.clips, offer.outcome.room)
    }
  }

  (index, last) = clips_of_first_hits(now.routine, now.room)
  need = Need.fit(now.routine.span(index).start, now.routine.clips[index].throws())
  everything = Need.fit(0, now.routine.throws())
  speedups = [
    least_speedup(now, :clips(index, index + 1), need),
    least_speedup(now, :clips(index, last + 1), need),
    least_speedup(now, :room, everything),
  ]
  prove every candidate in speedups {
    if candidate is some(offer) { mends_first_hit(now, offer.outcome) }
  } by {
    if candidate is some(offer) { easing_is_harmless(now, offer.outcome) }
  }

  proof if speedups[2] is some(offer) { easing_is_harmless(now, offer.outcome) }

  speedups
}

// The clip with the first hit, and the last one that any of its hits flies through.
fn clips_of_first_hits(routine: Routine, room: Room) -> (Size, Size) {
  claim result.0 < routine.clips.size
  claim any beat in 0..track_throws(routine.clips).size {
    is_first_hit(Setup { routine, room }, beat)
  }

  claim every beat in 0..track_throws(routine.clips).size {
    if is_first_hit(Setup { routine, room }, beat) {
      track_throws(routine.clips[..result.0]).size
        <= beat
        < track_throws(routine.clips[..result.0 + 1]).size
    }
  }

  throws = routine.throws()
  hits = ceiling_hits(room, routine.pace(room), throws)
  first = hits[0]
  prove every beat in hits { first <= beat }
  prove is_first_hit(Setup { routine, room }, first)
  index = routine.clip_at(first) else panic("a throw is in no clip")
  span = routine.span(index)
  var last_beat = first
  for beat in hits {
    if span.has(beat) {
      last_beat = max(last_beat, beat + beats_flown(throws[beat]) - 1)
    }
  }

  (index, routine.clip_at(last_beat) else routine.clips.size - 1)
}

// There's a link that gets her through this clip, and stays under the ceiling once it's in the
// track.
spec fn has_safe_link(setup: Setup, index: Size) -> Bool {
  index < setup.routine.clips.size and any link: List<Height> {
    is_safely_linked(setup.routine.with_link(index, link), index, setup.room)
  }
}

// Each is the least that lets some link into this clip fit.
pub fn offers_for_gap(routine: Routine, index: Size, room: Room) -> List<Offer> {
  claim every offer in result { only_eases(Setup { routine, room }, offer.outcome) }
  claim every offer in result { has_safe_link(offer.outcome, index) }

  need = Need.link(routine.pattern_start(index), lowest_links(routine, index))
  found = offers(Setup { routine, room }, need, now => [
    least_speedup(now, :clips(index, index + 1), need),
    speedup_onward(now, index, need),
    least_speedup(now, :room, need),
  ])

  prove every offer in found { has_safe_link(offer.outcome, index) } by {
    gap_is_mended(Setup { routine, room }, offer.outcome, index, need)
  }

  found
}

// There's no link yet to say which later clips it flies through, so this takes as few as will do.
fn speedup_onward(now: Setup, index: Size, need: Need) -> Offer? {
  claim if result is some(offer) { eases_enough(now, offer.outcome, need) }

  count = now.routine.clips.size
  tempo = try least_tempo(now, :clips(index, count), need)
  var end = index + 1
  while not now.at_tempo(:clips(index, end), tempo).meets(need) { end += 1 }
  offer_at(now, :clips(index, end), tempo)
}

// Each of this clip's throws, link included, has at least 10 cm to spare.
spec fn clip_has_spare(clips: [Clip], index: Size, room: Room) -> Bool {
  require index < clips.size

  start = track_throws(clips[..index]).size
  have_spare(clip_throws(clips[index]), start, room, track_pace(clips, room))
}

// So has every throw, in any clip, that goes higher than it did.
spec fn higher_have_spare(before: [Clip], after: [Clip], room: Room) -> Bool {
  every beat, height in track_throws(after) {
    if goes_higher(track_pace(before, room), track_pace(after, room), beat, height) {
      leaves_margin(room, track_pace(after, room), beat, height, :ten_cm)
    }
  }
}

spec fn retimed(clips: [Clip], index: Size, tempo: Tempo) -> [Clip] {
  require index < clips.size

  clips.with_item_at(index, Clip { ..clips[index], tempo })
}

// The slowest that this clip can go with 10 cm to spare. That also lengthens the flights that come
// into it from earlier clips, so those need the 10 cm too.
pub fn offer_to_slow(routine: Routine, index: Size, room: Room) -> Offer? {
  require index < routine.clips.size

  // It only ever lowers this one clip's tempo.
  claim if result is some(offer) {
    offer.outcome.room == room
      and offer.outcome.routine.balls == routine.balls
      and offer.outcome.routine.clips.get(index)?.tempo is some(tempo)
      and tempo < routine.clips[index].tempo_in(room)
      and offer.outcome.routine.clips == retimed(routine.clips, index, tempo)
  }

  claim if result is some(offer) {
    clip_has_spare(offer.outcome.routine.clips, index, room)
      and nothing_hits(offer.outcome.routine.clips, room)
  }

  // It never uses up the 10 cm of a throw in another clip.
  claim if result is some(offer) {
    higher_have_spare(routine.clips, offer.outcome.routine.clips, room)
  }

  // There's only one while the timing works and no throw hits.
  claim if result is not none {
    is_juggleable(routine.balls, track_throws(routine.clips)) and nothing_hits(routine.clips, room)
  }

  // Then it's the least of the slower tempos that will do, and is only left out if none does.
  claim if is_juggleable(routine.balls, track_throws(routine.clips))
      and nothing_hits(routine.clips, room) {
    every tempo in min_tempo..routine.clips[index].tempo_in(room) {
      slower = retimed(routine.clips, index, tempo)
      if clip_has_spare(slower, index, room) and higher_have_spare(routine.clips, slower, room) {
        result is some(offer) and offer.outcome.routine.clips[index].tempo_in(room) <= tempo
      }
    }
  }

  throws = routine.throws()
  if not can_juggle(routine.balls, throws) { return none }
  if not all_clear(room, routine.pace(room), 0, throws) { return none }

  // The throws in play during the clip are just its own and those that it would send higher.
  need = Need.spare(routine.span(index), throws)
  now = Setup { routine, room }
  prove every tempo in min_tempo..routine.clips[index].tempo_in(room) {
    slower = retimed(routine.clips, index, tempo)
    will_do(now, :slowed_clip(index), tempo, need)
      == (clip_has_spare(slower, index, room) and higher_have_spare(routine.clips, slower, room))
  } by {
    need_is_the_rule(now, index, need, tempo)
  }

  tempo = try least_tempo(now, :slowed_clip(index), need)
  if tempo >= routine.clips[index].tempo_in(room) { return none }
  proof none_hits_after(routine.clips, index, tempo, room)
  offer_at(now, :slowed_clip(index), tempo)
}
