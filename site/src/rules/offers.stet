// What the three kinds of offer in offers/ share.
import ./flight {
  all_clear, beats_flown, clears_ceiling, faster_is_lower, has_margin, leaves_margin,
}
import ./links { link_pace }
import ./pace { Beats, tempo_on }
import ./room { Room, Tempo, max_tempo, min_tempo }
import ./routine { Clip, Routine, Span, track_pace, track_throws }
import ./timing { Height }

part proofs/offers

// A routine and the room that it's juggled in, as they are now or as they might be.
pub data Setup { routine: Routine, room: Room }

// Clips are given by their indexes.
pub type Retiming =
  | raise_room(tempo: Tempo)
  | speed_up(clips: List<Size>, tempo: Tempo)
  | slow_down(clip: Size, tempo: Tempo)

// What she's asked to do, which is to kneel or change a tempo or both, and what would come of it.
pub data Offer { kneels: Bool = false, retiming: Retiming? = none, outcome: Setup }

// What a tempo is tried on.
pub type Scope =
  // The clips from `first` up to, but not including, `end`. Any that's already as fast is left.
  | clips(first: Size, end: Size)
  // The room, unless it's already as fast.
  | room
  // One clip, which is given that tempo even if it's faster now.
  | slowed_clip(index: Size)

// What an offer has to bring about.
pub type Need =
  // The throws from `start` on fit.
  | fit(start: Size, throws: List<Height>)
  // One of the links fits, if it's put in just before `start`.
  | link(start: Size, choices: List<List<Height>>)
  // Those of the routine's throws that are made or in the air during these beats have 10 cm to
  // spare.
  | spare(during: Span, throws: List<Height>)

pub spec fn is_met(need: Need, room: Room, pace: Beats) -> Bool {
  match need {
    :fit(start, throws) => are_low(throws, start, room, pace)
    :link(start, choices) => start <= pace.opening.size
      and any link in choices { are_low(link, 0, room, from_link(pace, start, link.size)) }
    :spare(during, throws) => every beat, height in throws {
      if is_in_play(beat, height, during) { leaves_margin(room, pace, beat, height, :ten_cm) }
    }
  }
}

pub fn is_in_play(beat: Size, height: Height, during: Span) -> Bool {
  during.has(beat) or beat < during.start < beat + beats_flown(height)
}

pub spec fn are_low(throws: [Height], start: Int, room: Room, pace: Beats) -> Bool {
  every at, height in throws { clears_ceiling(room, pace, start + at, height) }
}

// The tempos from the first beat of a link that's put in before `start`.
pub spec fn from_link(pace: Beats, start: Int, size: Int) -> Beats {
  require 0 <= start <= pace.opening.size

  Beats {
    ..pace,
    opening: range_list(0, size).map(_ => tempo_on(pace, start)) + pace.opening[start..],
  }
}

pub fn Setup.meets(self, need: Need) -> Bool {
  claim result == is_met(need, @room, track_pace(@routine.clips, @room))

  pace = @routine.pace(@room)
  match need {
    :fit(start, throws) => all_clear(@room, pace, start, throws)
    :link(start, choices) => {
      ahead = pace.from(start)
      for link in choices {
        onward = link_pace(link.size, ahead)
        prove onward.beats() == from_link(pace.beats(), start, link.size)
        if all_clear(@room, onward, 0, link) { return true }
      }

      false
    }
    :spare(during, throws) => {
      for beat, height in throws {
        if is_in_play(beat, height, during) and not has_margin(@room, pace, beat, height, :ten_cm) {
          return false
        }
      }

      true
    }
  }
}

// Only tempos have changed, or her stance. No clip is slower, and she hasn't stood up.
pub spec fn only_eases(now: Setup, after: Setup) -> Bool {
  after.room == Room { ..now.room, tempo: after.room.tempo, is_kneeling: after.room.is_kneeling }
    and after.room.tempo >= now.room.tempo
    and (after.room.is_kneeling or not now.room.is_kneeling)
    and after.routine.balls == now.routine.balls
    and is_no_slower(now.routine.clips, now.room, after.routine.clips, after.room)
}

// So she has the same throws, and none that fitted hits.
pub proof fn easing_is_harmless(now: Setup, after: Setup) {
  spec pace = track_pace(now.routine.clips, now.room)
  spec faster = track_pace(after.routine.clips, after.room)

  require only_eases(now, after)

  claim track_throws(after.routine.clips) == track_throws(now.routine.clips)
  claim every beat, height in track_throws(now.routine.clips) {
    if clears_ceiling(now.room, pace, beat, height) {
      clears_ceiling(after.room, faster, beat, height)
    }
  } by {
    faster_is_lower(now.room, pace, after.room, faster, beat, height, :any_gap)
  }

  beats_no_slower(now.routine.clips, now.room, after.routine.clips, after.room)
}

spec fn is_no_slower(clips: [Clip], room: Room, others: [Clip], other_room: Room) -> Bool {
  others.size == clips.size and every index, clip in clips {
    other = others[index]
    other == Clip { ..clip, tempo: other.tempo }
      and (other.tempo else other_room.tempo) >= (clip.tempo else room.tempo)
  }
}

pub fn Setup.at_tempo(self, scope: Scope, tempo: Tempo) -> Setup {
  claim result.room == room_at(self, scope, tempo) and result.routine.balls == @routine.balls
  claim result.routine.clips == clips_at(self, scope, tempo)

  match scope {
    :room => Setup { ..self, room: Room { ..@room, tempo: max(tempo, @room.tempo) } }
    :slowed_clip(index) => Setup { ..self, routine: (copy @routine).with_tempo(index, tempo) }
    :clips(first, end) => {
      var routine = @routine
      for index, edit clip in routine.clips {
        if first <= index < end and clip.tempo_in(@room) < tempo { clip.tempo = tempo }
      }

      Setup { ..self, routine }
    }
  }
}

spec fn room_at(now: Setup, scope: Scope, tempo: Tempo) -> Room {
  if scope is :room { Room { ..now.room, tempo: max(tempo, now.room.tempo) } } else { now.room }
}

pub spec fn clips_at(now: Setup, scope: Scope, tempo: Tempo) -> [Clip] {
  range_list(0, now.routine.clips.size).map(index => {
    clip = now.routine.clips[index]
    is_retimed = match scope {
      :room => false
      :slowed_clip(slowed) => index == slowed
      :clips(first, end) => first <= index < end and (clip.tempo else now.room.tempo) < tempo
    }

    if is_retimed { Clip { ..clip, tempo } } else { clip }
  })
}

pub spec fn will_do(now: Setup, scope: Scope, tempo: Tempo, need: Need) -> Bool {
  room = room_at(now, scope, tempo)
  is_met(need, room, track_pace(clips_at(now, scope, tempo), room))
}

// Speeding up never makes a throw go higher, so the least tempo can be found by halving.
pub fn least_tempo(now: Setup, scope: Scope, need: Need) -> Tempo? {
  claim if result is some(least) { will_do(now, scope, least, need) }
  claim every tempo in min_tempo..=max_tempo {
    if will_do(now, scope, tempo, need) { result is some(least) and least <= tempo }
  }

  if not now.at_tempo(scope, max_tempo).meets(need) {
    proof none_slower_will_do(now, scope, max_tempo, need)
    return none
  }

  var low: Tempo = min_tempo, high: Tempo = max_tempo
  while low < high {
    // The answer is always from `low` to `high`.
    invariant low <= high and will_do(now, scope, high, need)

    // Nothing that's been passed over would have done.
    invariant every tempo in min_tempo..low { not will_do(now, scope, tempo, need) }

    middle = (low + high) / 2
    if now.at_tempo(scope, middle).meets(need) {
      high = middle
    } else {
      proof none_slower_will_do(now, scope, middle, need)
      low = middle + 1
    }
  }

  high
}

pub fn offer_at(now: Setup, scope: Scope, tempo: Tempo) -> Offer {
  retiming: Retiming = match scope {
    :room => :raise_room(tempo)
    :slowed_clip(index) => :slow_down(index, tempo)
    :clips(first, end) => {
      in_scope = List.filled_by(end - first, at => Size(first + at))
      :speed_up(
        in_scope.filter(index => now.routine.clips[index].tempo_in(now.room) < tempo),
        tempo,
      )
    }
  }

  Offer { retiming, outcome: now.at_tempo(scope, tempo) }
}

// It meets the need, and only by easing.
pub spec fn eases_enough(now: Setup, after: Setup, need: Need) -> Bool {
  only_eases(now, after) and is_met(need, after.room, track_pace(after.routine.clips, after.room))
}

pub fn least_speedup(now: Setup, scope: Scope, need: Need) -> Offer? {
  proved require scope is not :slowed_clip(_)
  claim if result is some(offer) { eases_enough(now, offer.outcome, need) }

  offer_at(now, scope, try least_tempo(now, scope, need))
}

// Speeding up or kneeling, or both if neither is enough. There's nothing to offer if the need is
// met.
pub fn offers_that_meet(now: Setup, need: Need, speedups: fn(Setup) -> [Offer?; 3]) -> List<Offer> {
  if now.meets(need) { return [] }
  kneeling = Setup { ..now, room: Room { ..now.room, is_kneeling: true } }
  var found = distinct(speedups(now))
  if kneeling.meets(need) { found.push(Offer { kneels: true, outcome: kneeling }) }
  if not found.is_empty() { return found }
  distinct(speedups(kneeling)).map(offer => Offer { ..offer, kneels: true })
}

fn distinct(candidates: [Offer?]) -> List<Offer> {
  claim every offer in result { candidates.has(offer) }

  var found = List<Offer>()
  for candidate in candidates {
    if candidate is some(offer) and not found.has(offer) { found.push(offer) }
  }

  found
}

pub spec fn nothing_hits(clips: [Clip], room: Room) -> Bool {
  are_low(track_throws(clips), 0, room, track_pace(clips, room))
}
