// What an offer is, and how one is made from a tempo. The three kinds are in hits.stet, gaps.stet
// and slowing.stet.
import ../room { Room, Tempo }
import ../routine { track_pace }
import ./setup { Setup, only_eases }
import ./tempo_search { Need, Scope, at_tempo, is_met, least_tempo, meets }

// What she's asked to do, which is to kneel or change a tempo or both, and what would come of it.
pub data Offer { kneels: Bool = false, retiming: Retiming? = none, outcome: Setup }

// Clips are given by their indexes.
pub type Retiming =
  | raise_room(tempo: Tempo)
  | speed_up(clips: List<Size>, tempo: Tempo)
  | slow_down(clip: Size, tempo: Tempo)

pub fn offer_at(now: Setup, scope: Scope, tempo: Tempo) -> Offer {
  retiming: Retiming = match scope {
    :room => :raise_room(tempo)
    :slowed_clip(index) => :slow_down(index, tempo)
    :clips(first, end) => {
      in_scope = List.filled_by(end - first, at => Size(first + at))
      :speed_up(
        in_scope.filter(index => now.routine.clips[index].tempo_in(now.room) < tempo),
        tempo,
      )
    }
  }

  Offer { retiming, outcome: at_tempo(now, scope, tempo) }
}

// It meets the need, and only by easing.
pub spec fn eases_enough(now: Setup, after: Setup, need: Need) -> Bool {
  only_eases(now, after) and is_met(need, after.room, track_pace(after.routine.clips, after.room))
}

pub fn least_speedup(now: Setup, scope: Scope, need: Need) -> Offer? {
  proved require scope is not :slowed_clip(_)
  claim if result is some(offer) { eases_enough(now, offer.outcome, need) }

  offer_at(now, scope, try least_tempo(now, scope, need))
}

// Speeding up or kneeling, or both if neither is enough. There's nothing to offer if the need is
// met.
pub fn offers_that_meet(now: Setup, need: Need, speedups: fn(Setup) -> [Offer?; 3]) -> List<Offer> {
  if meets(now, need) { return [] }
  kneeling = Setup { ..now, room: Room { ..now.room, is_kneeling: true } }
  var found = distinct(speedups(now))
  if meets(kneeling, need) { found.push(Offer { kneels: true, outcome: kneeling }) }
  if not found.is_empty() { return found }
  distinct(speedups(kneeling)).map(offer => Offer { ..offer, kneels: true })
}

fn distinct(candidates: [Offer?]) -> List<Offer> {
  claim every offer in result { candidates.has(offer) }

  var found = List<Offer>()
  for candidate in candidates {
    if candidate is some(offer) and not found.has(offer) { found.push(offer) }
  }

  found
}
