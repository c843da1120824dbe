// The changes of tempo or stance that would let a gap have a link.
import ../advice { has_low_link, is_safely_linked, keeps_balls, lowest_links }
import ../flight { clears_ceiling, same_flight }
import ../room { Room }
import ../routine { Routine, tempos_around, track_pace, track_throws }
import ../timing { Height }
import ./offer { Offer, eases_enough, least_speedup, offer_at, offers_that_meet }
import ./setup { Setup, are_low, beats_no_slower, only_eases }
import ./tempo_search { Need, at_tempo, from_link, is_met, least_tempo, meets }

part proofs/gaps

// There's a link that gets her through this clip, and stays under the ceiling once it's in the
// track.
spec fn has_safe_link(setup: Setup, index: Size) -> Bool {
  index < setup.routine.clips.size and any link: List<Height> {
    is_safely_linked(setup.routine.with_link(index, link), index, setup.room)
  }
}

// Each is the least that lets some link into this clip fit.
pub fn offers_for_gap(routine: Routine, index: Size, room: Room) -> List<Offer> {
  claim every offer in result { only_eases(Setup { routine, room }, offer.outcome) }
  claim every offer in result { has_safe_link(offer.outcome, index) }

  need = Need.link(routine.pattern_start(index), lowest_links(routine, index))
  found = offers_that_meet(Setup { routine, room }, need, now => [
    least_speedup(now, :clips(index, index + 1), need),
    speedup_onward(now, index, need),
    least_speedup(now, :room, need),
  ])

  prove every offer in found { has_safe_link(offer.outcome, index) } by {
    gap_is_mended(Setup { routine, room }, offer.outcome, index, need)
  }

  found
}

// There's no link yet to say which later clips it flies through, so this takes as few as will do.
fn speedup_onward(now: Setup, index: Size, need: Need) -> Offer? {
  claim if result is some(offer) { eases_enough(now, offer.outcome, need) }

  count = now.routine.clips.size
  tempo = try least_tempo(now, :clips(index, count), need)
  var end = index + 1
  while not meets(at_tempo(now, :clips(index, end), tempo), need) { end += 1 }
  offer_at(now, :clips(index, end), tempo)
}
