// The changes of tempo or stance that a report offers.
import ../rules/library { name_of }
import ../rules/offers/offer { Offer }
import ../rules/routine { Routine }
import ../state/edits

pub view OfferButtons(offers: [Offer]) {
  for place, offer in offers key place {
    <button class="small" on.click={edits.take_offer(offer)}>{describe(offer)}</button>
  }
}

fn describe(offer: Offer) -> Text {
  routine = offer.outcome.routine
  retiming = offer.retiming else return "Kneel down"
  match retiming {
    :raise_room(tempo) if offer.kneels => "Kneel, and raise the tempo to {tempo}"
    :raise_room(tempo) => "Raise the tempo to {tempo}"
    :speed_up(clips, tempo) if offer.kneels =>
      "Kneel, and speed up {name(routine, clips)} to {tempo}"
    :speed_up(clips, tempo) => "Speed up {name(routine, clips)} to {tempo}"
    :slow_down(clip, tempo) => "Slow {name(routine, [clip])} to {tempo}"
  }
}

fn name(routine: Routine, clips: [Size]) -> Text {
  [only] = clips else return "{clips.size} patterns"
  name_of(routine.balls, routine.clips[only].pattern)
}
