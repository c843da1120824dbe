// The changes of tempo or stance that a report offers.
import ../rules/library { name_of }
import ../rules/offers { Offer }
import ../state/editor
import ../state/edits
import ../state/settings

pub view OfferButtons(offers: [Offer]) {
  for place, offer in offers key place {
    <button class="small" on.click={edits.take_offer(offer)}>{describe(offer)}</button>
  }
}

fn describe(offer: Offer) -> Text {
  kneels = offer.room.is_kneeling != settings.current.is_kneeling
  if offer.room.tempo != settings.current.tempo {
    return "{if kneels { "Kneel, and raise" } else { "Raise" }} the tempo to {offer.room.tempo}"
  }

  now = editor.current.clips
  changed = offer.routine.clips.filter(clip => not now.has(clip))
  first = changed.first() else return "Kneel down"
  what = if changed.size > 1 {
    "{changed.size} patterns"
  } else {
    name_of(offer.routine.balls, first.pattern)
  }

  tempo = first.tempo_in(offer.room)
  if now.any(clip => clip.id == first.id and tempo < clip.tempo_in(offer.room)) {
    return "Slow {what} to {tempo}"
  }

  "{if kneels { "Kneel, and speed" } else { "Speed" }} up {what} to {tempo}"
}
