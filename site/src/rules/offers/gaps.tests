import random
import ../advice { height_needed, links_into }
import ../flight { is_out_of_reach }
import ../samples { any_routine, bedroom, written }
import ./models { any_room, plain_least, plain_offer, plain_speedup, summary }

fn for_gap(text: Str) -> List<Text> { offers_for_gap(written(text), 1, bedroom).map(summary) }

// The 5 of 45 flies for three beats of its own pattern, and 0.7 of the next.
test "a gap's link may need a later pattern to speed up too" {
  expect for_gap("3x6 60x1@200 12_3x1@120 3x4@120")
    == ["3x6 60x1@252 12_3x1@120 3x4@120, 230", "3x6 60x1@209 12_3x1@209 3x4@120, 230"]
}

fn has_link(setup: Setup, index: Size) -> Bool {
  not links_into(setup.routine, index, setup.room).is_empty()
}

fn plain_gap_speedups(now: Setup, index: Size) -> List<Setup> {
  onward = List.filled_by(now.routine.clips.size - index, at => index + at)
  var found = plain_least(now, [index], it => has_link(it, index))
  for tempo in 120..=400 {
    if not has_link(plain_speedup(now, onward, tempo), index) { continue }
    fewest = List
      .filled_by(onward.size, at => plain_speedup(now, onward[..=at], tempo))
      .filter(it => has_link(it, index))[0]
    if not found.has(fewest) { found.push(fewest) }
    break
  }

  found + plain_least(now, [], it => has_link(it, index))
}

test "the offers for a gap are those that trying every tempo finds" (seed: u32) {
  set_time_limit(120s)
  var rng = random.new(seed)
  var routine = any_routine(3 + rng.below(4), edit rng)
  index = rng.below(routine.clips.size - 3)
  routine.clips.remove_range(index, index + 2)
  now = Setup { routine, room: any_room(edit rng) }
  needed = height_needed(routine, index) else return
  if has_link(now, index) { return }

  kneeling = Setup { ..now, room: Room { ..now.room, is_kneeling: true } }
  var expected = plain_gap_speedups(now, index)
  if has_link(kneeling, index) { expected.push(kneeling) }
  found = offers_for_gap(routine, index, now.room)
  if expected.is_empty() { expected = plain_gap_speedups(kneeling, index) }
  expect found == expected.map(outcome => plain_offer(now, outcome))
  expect found.is_empty() == is_out_of_reach(now.room, needed)
}
