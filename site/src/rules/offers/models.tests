// What the offers' tests share, which is mostly a plain model that tries every tempo in turn.
import random
import ../notation { write_routine }
import ../plain { plain_fits, plain_tempos }
import ../room { Room, Tempo }
import ./offer { Offer, Retiming }
import ./setup { Setup }

pub fn summary(offer: Offer) -> Text {
  Setup { routine, room } = offer.outcome
  "{write_routine(routine)}, {room.tempo}{if room.is_kneeling { ", kneeling" } else { "" }}"
}

pub fn plain_hits(setup: Setup) -> List<Int> {
  (throws, tempos) = (setup.routine.throws(), plain_tempos(setup.routine, setup.room))
  List
    .filled_by(throws.size, beat => beat)
    .filter(beat => not plain_fits(setup.room, tempos[beat..], throws[beat]))
}

// With no clips given, it's the room's tempo that changes.
pub fn plain_speedup(now: Setup, clips: [Int], tempo: Tempo) -> Setup {
  var faster = now
  if clips.is_empty() { faster.room.tempo = tempo }
  for index, edit clip in faster.routine.clips {
    if clips.has(index) and (clip.tempo else now.room.tempo) < tempo { clip.tempo = tempo }
  }

  faster
}

// Tries every tempo in turn. It has the one offer, or none.
pub fn plain_least(now: Setup, clips: [Int], will_do: fn(Setup) -> Bool) -> List<Setup> {
  for tempo in 120..=400 {
    faster = plain_speedup(now, clips, tempo)
    if will_do(faster) { return [faster] }
  }

  []
}

// The offer that leads to this outcome. What it does is found by comparing the two.
pub fn plain_offer(now: Setup, outcome: Setup) -> Offer {
  var retiming: Retiming? = none, faster = List<Size>()
  if outcome.room.tempo != now.room.tempo { retiming = :raise_room(outcome.room.tempo) }
  for index, clip in outcome.routine.clips {
    if clip == now.routine.clips[index] { continue }
    tempo = clip.tempo_in(now.room)
    if tempo < now.routine.clips[index].tempo_in(now.room) {
      retiming = :slow_down(index, tempo)
    } else {
      faster.push(index)
      retiming = :speed_up(faster, tempo)
    }
  }

  Offer { kneels: outcome.room.is_kneeling != now.room.is_kneeling, retiming, outcome }
}

pub fn any_room(edit rng: random.Rng) -> Room {
  Room {
    ceiling_cm: 200 + rng.below(100),
    is_kneeling: rng.below(4) == 0,
    tempo: 120 + rng.below(281),
  }
}
