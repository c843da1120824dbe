// The search for the least tempo that will do, which every kind of offer goes by.
import ../flight {
  all_clear, beats_flown, clears_ceiling, faster_is_lower, has_margin, leaves_margin,
}
import ../links { link_pace }
import ../pace { Beats, tempo_on }
import ../room { Room, Tempo, max_tempo, min_tempo }
import ../routine { Clip, Span, track_pace }
import ../timing { Height }
import ./setup { Setup, are_low, beats_no_slower, keeps_up }

part proofs/tempo_search

// What a tempo is tried on.
pub type Scope =
  // The clips from `first` up to, but not including, `end`. Any that's already as fast is left.
  | clips(first: Size, end: Size)
  // The room, unless it's already as fast.
  | room
  // One clip, which is given that tempo even if it's faster now.
  | slowed_clip(index: Size)

// What an offer has to bring about.
pub type Need =
  // The throws from `start` on fit.
  | fit(start: Size, throws: List<Height>)
  // One of the links fits, if it's put in just before `start`.
  | link(start: Size, choices: List<List<Height>>)
  // Those of the routine's throws that are made or in the air during these beats have 10 cm to
  // spare.
  | spare(during: Span, throws: List<Height>)

pub spec fn is_met(need: Need, room: Room, pace: Beats) -> Bool {
  match need {
    :fit(start, throws) => are_low(throws, start, room, pace)
    :link(start, choices) => start <= pace.opening.size
      and any link in choices { are_low(link, 0, room, from_link(pace, start, link.size)) }
    :spare(during, throws) => every beat, height in throws {
      if is_in_play(beat, height, during) { leaves_margin(room, pace, beat, height, :ten_cm) }
    }
  }
}

pub fn is_in_play(beat: Size, height: Height, during: Span) -> Bool {
  during.has(beat) or beat < during.start < beat + beats_flown(height)
}

// The tempos from the first beat of a link that's put in before `start`.
pub spec fn from_link(pace: Beats, start: Int, size: Int) -> Beats {
  require 0 <= start <= pace.opening.size

  Beats {
    ..pace,
    opening: range_list(0, size).map(_ => tempo_on(pace, start)) + pace.opening[start..],
  }
}

pub fn meets(setup: Setup, need: Need) -> Bool {
  claim result == is_met(need, setup.room, track_pace(setup.routine.clips, setup.room))

  Setup { routine, room } = setup
  pace = routine.pace(room)
  match need {
    :fit(start, throws) => all_clear(room, pace, start, throws)
    :link(start, choices) => {
      ahead = pace.from(start)
      for link in choices {
        onward = link_pace(link.size, ahead)
        prove onward.beats() == from_link(pace.beats(), start, link.size)
        if all_clear(room, onward, 0, link) { return true }
      }

      false
    }
    :spare(during, throws) => {
      for beat, height in throws {
        if is_in_play(beat, height, during) and not has_margin(room, pace, beat, height, :ten_cm) {
          return false
        }
      }

      true
    }
  }
}

pub fn at_tempo(now: Setup, scope: Scope, tempo: Tempo) -> Setup {
  claim result.room == room_at(now, scope, tempo) and result.routine.balls == now.routine.balls
  claim result.routine.clips == clips_at(now, scope, tempo)

  match scope {
    :room => Setup { ..now, room: Room { ..now.room, tempo: max(tempo, now.room.tempo) } }
    :slowed_clip(index) => Setup { ..now, routine: (copy now.routine).with_tempo(index, tempo) }
    :clips(first, end) => {
      var routine = now.routine
      for index, edit clip in routine.clips {
        if first <= index < end and clip.tempo_in(now.room) < tempo { clip.tempo = tempo }
      }

      Setup { ..now, routine }
    }
  }
}

spec fn room_at(now: Setup, scope: Scope, tempo: Tempo) -> Room {
  if scope is :room { Room { ..now.room, tempo: max(tempo, now.room.tempo) } } else { now.room }
}

pub spec fn clips_at(now: Setup, scope: Scope, tempo: Tempo) -> [Clip] {
  range_list(0, now.routine.clips.size).map(index => {
    clip = now.routine.clips[index]
    is_retimed = match scope {
      :room => false
      :slowed_clip(slowed) => index == slowed
      :clips(first, end) => first <= index < end and (clip.tempo else now.room.tempo) < tempo
    }

    if is_retimed { Clip { ..clip, tempo } } else { clip }
  })
}

pub spec fn will_do(now: Setup, scope: Scope, tempo: Tempo, need: Need) -> Bool {
  room = room_at(now, scope, tempo)
  is_met(need, room, track_pace(clips_at(now, scope, tempo), room))
}

// Speeding up never makes a throw go higher, so the least tempo can be found by halving.
pub fn least_tempo(now: Setup, scope: Scope, need: Need) -> Tempo? {
  claim if result is some(least) { will_do(now, scope, least, need) }
  claim every tempo in min_tempo..=max_tempo {
    if will_do(now, scope, tempo, need) { result is some(least) and least <= tempo }
  }

  if not meets(at_tempo(now, scope, max_tempo), need) {
    proof none_slower_will_do(now, scope, max_tempo, need)
    return none
  }

  var low: Tempo = min_tempo, high: Tempo = max_tempo
  while low < high {
    // The answer is always from `low` to `high`.
    invariant low <= high and will_do(now, scope, high, need)

    // Nothing that's been passed over would have done.
    invariant every tempo in min_tempo..low { not will_do(now, scope, tempo, need) }

    middle = (low + high) / 2
    if meets(at_tempo(now, scope, middle), need) {
      high = middle
    } else {
      proof none_slower_will_do(now, scope, middle, need)
      low = middle + 1
    }
  }

  high
}
