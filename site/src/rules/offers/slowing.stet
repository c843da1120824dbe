// The offer to slow a pattern down, so that she can learn it.
import ../flight {
  all_clear, clears_ceiling, goes_higher, leaves_margin, slower_is_higher, still_clears,
}
import ../pace { Beats, tempo_on }
import ../room { Room, Tempo, min_tempo }
import ../routine {
  Clip, Routine, Span, clip_throws, splits_at, tempos_around, track_pace, track_throws,
}
import ../timing { Height, can_juggle, is_juggleable }
import ./offer { Offer, offer_at }
import ./setup { Setup, beats_no_slower, keeps_up, nothing_hits }
import ./tempo_search { Need, clips_at, is_in_play, least_tempo, will_do }

part proofs/slowing

spec fn have_spare(throws: [Height], start: Int, room: Room, pace: Beats) -> Bool {
  every at, height in throws { leaves_margin(room, pace, start + at, height, :ten_cm) }
}

// Each of this clip's throws, link included, has at least 10 cm to spare.
spec fn clip_has_spare(clips: [Clip], index: Size, room: Room) -> Bool {
  require index < clips.size

  start = track_throws(clips[..index]).size
  have_spare(clip_throws(clips[index]), start, room, track_pace(clips, room))
}

// So has every throw, in any clip, that goes higher than it did.
spec fn higher_have_spare(before: [Clip], after: [Clip], room: Room) -> Bool {
  every beat, height in track_throws(after) {
    if goes_higher(track_pace(before, room), track_pace(after, room), beat, height) {
      leaves_margin(room, track_pace(after, room), beat, height, :ten_cm)
    }
  }
}

spec fn retimed(clips: [Clip], index: Size, tempo: Tempo) -> [Clip] {
  require index < clips.size

  clips.with_item_at(index, Clip { ..clips[index], tempo })
}

// The slowest that this clip can go with 10 cm to spare. That also lengthens the flights that come
// into it from earlier clips, so those need the 10 cm too.
pub fn offer_to_slow(routine: Routine, index: Size, room: Room) -> Offer? {
  require index < routine.clips.size

  // It only ever lowers this one clip's tempo.
  claim if result is some(offer) {
    offer.outcome.room == room
      and offer.outcome.routine.balls == routine.balls
      and offer.outcome.routine.clips.get(index)?.tempo is some(tempo)
      and tempo < routine.clips[index].tempo_in(room)
      and offer.outcome.routine.clips == retimed(routine.clips, index, tempo)
  }

  claim if result is some(offer) {
    clip_has_spare(offer.outcome.routine.clips, index, room)
      and nothing_hits(offer.outcome.routine.clips, room)
  }

  // It never uses up the 10 cm of a throw in another clip.
  claim if result is some(offer) {
    higher_have_spare(routine.clips, offer.outcome.routine.clips, room)
  }

  // There's only one while the timing works and no throw hits.
  claim if result is not none {
    is_juggleable(routine.balls, track_throws(routine.clips)) and nothing_hits(routine.clips, room)
  }

  // Then it's the least of the slower tempos that will do, and is only left out if none does.
  claim if is_juggleable(routine.balls, track_throws(routine.clips))
      and nothing_hits(routine.clips, room) {
    every tempo in min_tempo..routine.clips[index].tempo_in(room) {
      slower = retimed(routine.clips, index, tempo)
      if clip_has_spare(slower, index, room) and higher_have_spare(routine.clips, slower, room) {
        result is some(offer) and offer.outcome.routine.clips[index].tempo_in(room) <= tempo
      }
    }
  }

  throws = routine.throws()
  if not can_juggle(routine.balls, throws) { return none }
  if not all_clear(room, routine.pace(room), 0, throws) { return none }

  // The throws in play during the clip are just its own and those that it would send higher.
  need = Need.spare(routine.span(index), throws)
  now = Setup { routine, room }
  prove every tempo in min_tempo..routine.clips[index].tempo_in(room) {
    slower = retimed(routine.clips, index, tempo)
    will_do(now, :slowed_clip(index), tempo, need)
      == (clip_has_spare(slower, index, room) and higher_have_spare(routine.clips, slower, room))
  } by {
    need_is_the_rule(now, index, need, tempo)
  }

  tempo = try least_tempo(now, :slowed_clip(index), need)
  if tempo >= routine.clips[index].tempo_in(room) { return none }
  proof none_hits_after(routine.clips, index, tempo, room)
  offer_at(now, :slowed_clip(index), tempo)
}
