// The changes of tempo or stance that would bring throws under the ceiling, or bring a gap a link.
import ./advice { lowest_links, pace_ahead }
import ./flight { all_clear, beats_flown, ceiling_hits }
import ./links { link_pace }
import ./room { Room, Tempo, max_tempo, min_tempo }
import ./routine { Routine, Span }
import ./timing { Height }

// How things would be if she took it.
pub data Offer { routine: Routine, room: Room }

// What's sped up: the clips from `first` up to, but not including, `end`, or the room's tempo.
type Scope = clips(first: Size, end: Size) | room

// What an offer has to bring about: that these beats' throws fit, or that one of these links does.
type Need = fit(Span) | link(index: Size, choices: List<List<Height>>)

// A clip that's already as fast is left as it is.
fn Offer.sped_up(self, scope: Scope, tempo: Tempo) -> Offer {
  :clips(first, end) = scope else return Offer { ..self, room: Room { ..@room, tempo } }
  var routine = @routine
  for index in first..end {
    if routine.clips[index].tempo_in(@room) < tempo { routine.clips[index].tempo = tempo }
  }

  Offer { ..self, routine }
}

fn Offer.meets(self, need: Need) -> Bool {
  match need {
    :fit(span) =>
      all_clear(@room, @routine.pace(@room), span.start, @routine.throws()[span.start..span.end])
    :link(index, choices) => {
      ahead = pace_ahead(@routine, index, @room)
      choices.any(link => all_clear(@room, link_pace(link.size, ahead), 0, link))
    }
  }
}

// Speeding up never makes a throw go higher, so the least tempo can be found by halving.
fn least_tempo(now: Offer, scope: Scope, need: Need) -> Tempo? {
  if not now.sped_up(scope, max_tempo).meets(need) { return none }
  var low: Tempo = min_tempo, high: Tempo = max_tempo
  while low < high {
    middle = (low + high) / 2
    if now.sped_up(scope, middle).meets(need) { high = middle } else { low = middle + 1 }
  }

  high
}

fn least_speedup(now: Offer, scope: Scope, need: Need) -> Offer? {
  now.sped_up(scope, try least_tempo(now, scope, need))
}

// Speeding up or kneeling, or both if neither is enough. There's nothing to offer if the need is
// met.
fn offers(now: Offer, need: Need, speedups: fn(Offer) -> [Offer?; 3]) -> List<Offer> {
  if now.meets(need) { return [] }
  kneeling = Offer { ..now, room: Room { ..now.room, is_kneeling: true } }
  var found = distinct(speedups(now))
  if kneeling.meets(need) { found.push(kneeling) }
  if found.is_empty() { distinct(speedups(kneeling)) } else { found }
}

fn distinct(candidates: [Offer?]) -> List<Offer> {
  var found = List<Offer>()
  for candidate in candidates {
    if candidate is some(offer) and not found.has(offer) { found.push(offer) }
  }

  found
}

// A change to the room has to make every throw fit, but one to the clips only has to mend the clip
// with the first hit.
pub fn offers_for_hits(routine: Routine, room: Room) -> List<Offer> {
  everything = Need.fit(Span { start: 0, end: routine.size() })
  offers(Offer { routine, room }, everything, now => {
    (index, last) = clips_of_first_hits(routine, now.room)
    need = Need.fit(routine.span(index))
    [
      least_speedup(now, :clips(index, index + 1), need),
      least_speedup(now, :clips(index, last + 1), need),
      least_speedup(now, :room, everything),
    ]
  })
}

// The clip with the first hit, and the last one that any of its hits flies through.
fn clips_of_first_hits(routine: Routine, room: Room) -> (Size, Size) {
  throws = routine.throws()
  hits = ceiling_hits(room, routine.pace(room), throws)
  index = routine.clip_at(hits[0]) else panic("a throw is in no clip")
  span = routine.span(index)
  var last_beat = hits[0]
  for beat in hits {
    if span.has(beat) {
      last_beat = max(last_beat, beat + beats_flown(throws[beat]) - 1)
    }
  }

  (index, routine.clip_at(last_beat) else routine.clips.size - 1)
}

// Each is the least that lets some link into this clip fit.
pub fn offers_for_gap(routine: Routine, index: Size, room: Room) -> List<Offer> {
  need = Need.link(index, lowest_links(routine, index))
  offers(Offer { routine, room }, need, now => [
    least_speedup(now, :clips(index, index + 1), need),
    speedup_onward(now, index, need),
    least_speedup(now, :room, need),
  ])
}

// There's no link yet to say which later clips it flies through, so this takes as few as will do.
fn speedup_onward(now: Offer, index: Size, need: Need) -> Offer? {
  count = now.routine.clips.size
  tempo = try least_tempo(now, :clips(index, count), need)
  var end = index + 1
  while not now.sped_up(:clips(index, end), tempo).meets(need) { end += 1 }
  now.sped_up(:clips(index, end), tempo)
}
