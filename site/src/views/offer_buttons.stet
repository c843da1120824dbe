// The changes of tempo or stance that a report offers.
import ../rules/library { name_of }
import ../rules/offers { Offer }
import ../state/editor
import ../state/settings

pub view OfferButtons(offers: [Offer]) {
  for place, offer in offers key place {
    <button class="small" on.click={editor.take_offer(offer)}>{describe(offer)}</button>
  }
}

fn describe(offer: Offer) -> Text {
  kneels = offer.room.is_kneeling != settings.current.is_kneeling
  if offer.room.tempo != settings.current.tempo {
    return "{if kneels { "Kneel, and raise" } else { "Raise" }} the tempo to {offer.room.tempo}"
  }

  faster = offer.routine.clips.filter(clip => not editor.current.clips.has(clip))
  first = faster.first() else return "Kneel down"
  what = if faster.size > 1 {
    "{faster.size} patterns"
  } else {
    name_of(offer.routine.balls, first.pattern)
  }

  "{if kneels { "Kneel, and speed" } else { "Speed" }} up {what} to {first.tempo_in(offer.room)}"
}
