import random
import ../flight { is_out_of_reach }
import ../samples { any_routine, bedroom, written }
import ./models { any_room, plain_hits, plain_least, plain_offer, summary }

fn for_hits(text: Str) -> List<Text> { offers_for_hits(written(text), bedroom).map(summary) }

// A 6 has 1.395 m to rise in, which takes 1.0666 s. That's 4.7 beats at 264.4 a minute.
expect for_hits("6x1") == ["6x1@265, 230", "6x1, 265"]
expect for_hits("9x1") == ["9x1@391, 230, kneeling", "9x1, 391, kneeling"]
expect for_hits("") == [] and for_hits("3x4") == [] and for_hits("ax1") == []

// The beat at 400 takes 0.15 s, which leaves 0.9166 s for 3.7 beats. That's 242.2 a minute.
test "a pattern that's already as fast is left, and so is one that no hit flies through" {
  expect for_hits("6x1 0x1@400 0x3@120 3x1@120") == ["6x1@243 0x1@400 0x3@243 3x1@120, 230"]
}

test "the first hit is mended even if a later one can't be" {
  expect for_hits("6x1 0x5@265 ax1") == ["6x1@263 0x5@265 ax1, 230"]
}

// She has to kneel for the 9, and then the first hit is the 6.
test "with kneeling, the offers are for the first hit that she'd have then" {
  expect for_hits("9x1@400 0x7@400 6x1@200") == ["9x1@400 0x7@400 6x1@239, 230, kneeling"]
}

// The pattern with the first hit is sped up alone, or with those that its hits fly through, or else
// the room's tempo is raised until nothing hits.
fn plain_speedups(now: Setup) -> List<Setup> {
  throws = now.routine.throws()
  clip_of = List
    .filled_by(now.routine.clips.size, index => index)
    .flat_map(index => List.filled(now.routine.clips[index].size(), index))
  hits = plain_hits(now)
  first = clip_of[hits[0]]
  flown = hits
    .filter(beat => clip_of[beat] == first)
    .flat_map(beat => clip_of[beat..min(beat + throws[beat] - 1, throws.size)].map(it => it))
  alone = plain_least(now, [first], it => plain_hits(it).all(beat => clip_of[beat] != first))
  together = plain_least(now, flown, it => plain_hits(it).all(beat => clip_of[beat] != first))
  alone
    + (if together == alone { [] } else { together })
    + plain_least(now, [], it => plain_hits(it).is_empty())
}

test "the offers for a hit are those that trying every tempo finds" (seed: u32) {
  set_time_limit(120s)
  var rng = random.new(seed)
  now = Setup { routine: any_routine(2 + rng.below(5), edit rng), room: any_room(edit rng) }
  found = offers_for_hits(now.routine, now.room)
  if plain_hits(now).is_empty() {
    expect found == []
    return
  }

  kneeling = Setup { ..now, room: Room { ..now.room, is_kneeling: true } }
  var expected = plain_speedups(now)
  if plain_hits(kneeling).is_empty() { expected.push(kneeling) }
  if expected.is_empty() { expected = plain_speedups(kneeling) }
  expect found == expected.map(outcome => plain_offer(now, outcome))

  // She always has an offer, or else is told why not.
  expect not found.is_empty() or now.routine.throws().any(it => is_out_of_reach(now.room, it))
}
