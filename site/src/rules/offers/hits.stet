// The changes of tempo or stance that would bring throws under the ceiling.
import ../flight { beats_flown, ceiling_hits, clears_ceiling }
import ../room { Room }
import ../routine { Routine, track_pace, track_throws }
import ./offer { Offer, least_speedup, offers_that_meet }
import ./setup { Setup, easing_is_harmless, nothing_hits, only_eases }
import ./tempo_search { Need }

part proofs/hits

spec fn fits_on(setup: Setup, beat: Int) -> Bool {
  throws = track_throws(setup.routine.clips)
  0 <= beat < throws.size
    and clears_ceiling(setup.room, track_pace(setup.routine.clips, setup.room), beat, throws[beat])
}

spec fn is_first_hit(now: Setup, beat: Int) -> Bool {
  0 <= beat < track_throws(now.routine.clips).size
    and not fits_on(now, beat)
    and every earlier in 0..beat { fits_on(now, earlier) }
}

spec fn mends_first_hit(now: Setup, after: Setup) -> Bool {
  only_eases(now, after) and every beat in 0..track_throws(now.routine.clips).size {
    if is_first_hit(now, beat) { fits_on(after, beat) }
  }
}

// She's shown it as "Raise the tempo", "Kneel, and raise the tempo" or "Kneel down", or else it
// does what one of those would.
spec fn is_for_the_room(now: Setup, offer: Offer) -> Bool {
  offer.retiming is not some(:speed_up(_, _))
    or offer.outcome.room.tempo != now.room.tempo
    or offer.outcome.routine.clips == now.routine.clips
}

pub fn offers_for_hits(routine: Routine, room: Room) -> List<Offer> {
  claim every offer in result { mends_first_hit(Setup { routine, room }, offer.outcome) }
  claim every offer in result {
    if is_for_the_room(Setup { routine, room }, offer) {
      nothing_hits(offer.outcome.routine.clips, offer.outcome.room)
    }
  }

  spec standing = Setup { routine, room }
  spec kneeling = Setup { routine, room: Room { ..room, is_kneeling: true } }
  found = offers_that_meet(
    Setup { routine, room },
    :fit(0, routine.throws()),
    now => speedups_for_hits(now),
  )

  prove every offer in found { mends_first_hit(standing, offer.outcome) } by {
    if mends_first_hit(kneeling, offer.outcome) {
      mending_carries(standing, kneeling, offer.outcome)
    }
  }

  found
}

// A change to the room has to make every throw fit, but one to the clips only has to mend the clip
// with the first hit.
fn speedups_for_hits(now: Setup) -> [Offer?; 3] {
  claim every candidate in result {
    if candidate is some(offer) { mends_first_hit(now, offer.outcome) }
  }

  claim every candidate in result {
    if candidate is some(offer) and is_for_the_room(now, offer) {
      nothing_hits(offer.outcome.routine.clips, offer.outcome.room)
    }
  }

  (index, last) = clips_of_first_hits(now.routine, now.room)
  need = Need.fit(now.routine.span(index).start, now.routine.clips[index].throws())
  everything = Need.fit(0, now.routine.throws())
  speedups = [
    least_speedup(now, :clips(index, index + 1), need),
    least_speedup(now, :clips(index, last + 1), need),
    least_speedup(now, :room, everything),
  ]
  prove every candidate in speedups {
    if candidate is some(offer) { mends_first_hit(now, offer.outcome) }
  } by {
    if candidate is some(offer) { easing_is_harmless(now, offer.outcome) }
  }

  proof if speedups[2] is some(offer) { easing_is_harmless(now, offer.outcome) }

  speedups
}

// The clip with the first hit, and the last one that any of its hits flies through.
fn clips_of_first_hits(routine: Routine, room: Room) -> (Size, Size) {
  claim result.0 < routine.clips.size
  claim any beat in 0..track_throws(routine.clips).size {
    is_first_hit(Setup { routine, room }, beat)
  }

  claim every beat in 0..track_throws(routine.clips).size {
    if is_first_hit(Setup { routine, room }, beat) {
      track_throws(routine.clips[..result.0]).size
        <= beat
        < track_throws(routine.clips[..result.0 + 1]).size
    }
  }

  throws = routine.throws()
  hits = ceiling_hits(room, routine.pace(room), throws)
  first = hits[0]
  prove every beat in hits { first <= beat }
  prove is_first_hit(Setup { routine, room }, first)
  index = routine.clip_at(first) else panic("a throw is in no clip")
  span = routine.span(index)
  var last_beat = first
  for beat in hits {
    if span.has(beat) {
      last_beat = max(last_beat, beat + beats_flown(throws[beat]) - 1)
    }
  }

  (index, routine.clip_at(last_beat) else routine.clips.size - 1)
}
