import random
import ./advice { height_needed, links_into }
import ./flight { is_out_of_reach }
import ./notation { write_routine }
import ./plain { plain_fits, plain_has_spare, plain_peak_mm, plain_tempos }
import ./samples { any_routine, bedroom, written }

fn summary(offer: Offer) -> Text {
  Setup { routine, room } = offer.outcome
  "{write_routine(routine)}, {room.tempo}{if room.is_kneeling { ", kneeling" } else { "" }}"
}

fn for_hits(text: Str) -> List<Text> { offers_for_hits(written(text), bedroom).map(summary) }
fn for_gap(text: Str) -> List<Text> { offers_for_gap(written(text), 1, bedroom).map(summary) }

// A 6 has 1.395 m to rise in, which takes 1.0666 s. That's 4.7 beats at 264.4 a minute.
expect for_hits("6x1") == ["6x1@265, 230", "6x1, 265"]
expect for_hits("9x1") == ["9x1@391, 230, kneeling", "9x1, 391, kneeling"]
expect for_hits("") == [] and for_hits("3x4") == [] and for_hits("ax1") == []

// The beat at 400 takes 0.15 s, which leaves 0.9166 s for 3.7 beats. That's 242.2 a minute.
test "a pattern that's already as fast is left, and so is one that no hit flies through" {
  expect for_hits("6x1 0x1@400 0x3@120 3x1@120") == ["6x1@243 0x1@400 0x3@243 3x1@120, 230"]
}

test "the first hit is mended even if a later one can't be" {
  expect for_hits("6x1 0x5@265 ax1") == ["6x1@263 0x5@265 ax1, 230"]
}

// She has to kneel for the 9, and then the first hit is the 6.
test "with kneeling, the offers are for the first hit that she'd have then" {
  expect for_hits("9x1@400 0x7@400 6x1@200") == ["9x1@400 0x7@400 6x1@239, 230, kneeling"]
}

// The 5 of 45 flies for three beats of its own pattern, and 0.7 of the next.
test "a gap's link may need a later pattern to speed up too" {
  expect for_gap("3x6 60x1@200 12_3x1@120 3x4@120")
    == ["3x6 60x1@252 12_3x1@120 3x4@120, 230", "3x6 60x1@209 12_3x1@209 3x4@120, 230"]
}

fn slowed(text: Str, index: Size, room: Room = bedroom) -> Text? {
  offer_to_slow(written(text), index, room).map(summary)
}

// With 10 cm to spare a 4 has 1.295 m to rise in, which takes 1.0277 s. That's 2.7 beats at 157.6.
expect slowed("3x6 441x2", 1) == "3x6 441x2@158, 230"
expect slowed("3x6 441x2", 0) == "3x6@120 441x2, 230"
expect slowed("3x6 441_3x4", 1) == "3x6 441_3x4@158, 230"
expect slowed("3x6 441x2@158", 1) is none and slowed("3x6@120", 0) is none
expect slowed("3x6 441x2", 1, room: Room { tempo: 158 }) is none
expect slowed("3x6 51x3", 0) is none and slowed("3x6 4_612x2 2_3x4", 0) is none

// The second 5 has three beats at 230, and 0.245 s left for 0.7 of one. That's 171.4 a minute.
test "slowing a pattern stops short of leaving an earlier throw less than 10 cm" {
  expect slowed("531x2 3x4", 1) == "531x2 3x4@172, 230"
  expect slowed("531x2 3x4@172", 1) is none and slowed("531x2 3x4@148", 1) is none
  expect slowed("5x1 3x1 1x1 3x4", 3) == "5x1 3x1 1x1 3x4@172, 230"
}

// The second 5 is caught 0.7 of the way through beat 7.
test "a throw whose height doesn't change needn't have 10 cm to spare" {
  expect slowed("531x2@209 3x2 3x2", 2) == "531x2@209 3x2 3x2@120, 230"
  expect slowed("531x2@209 3x1 3x2", 2) == "531x2@209 3x1 3x2@120, 230"
  expect slowed("3x2 531x2@209", 0) == "3x2@120 531x2@209, 230"
}

fn plain_hits(setup: Setup) -> List<Int> {
  (throws, tempos) = (setup.routine.throws(), plain_tempos(setup.routine, setup.room))
  List
    .filled_by(throws.size, beat => beat)
    .filter(beat => not plain_fits(setup.room, tempos[beat..], throws[beat]))
}

// With no clips given, it's the room's tempo that changes.
fn plain_speedup(now: Setup, clips: [Int], tempo: Tempo) -> Setup {
  var faster = now
  if clips.is_empty() { faster.room.tempo = tempo }
  for index, edit clip in faster.routine.clips {
    if clips.has(index) and (clip.tempo else now.room.tempo) < tempo { clip.tempo = tempo }
  }

  faster
}

// Tries every tempo in turn. It has the one offer, or none.
fn plain_least(now: Setup, clips: [Int], will_do: fn(Setup) -> Bool) -> List<Setup> {
  for tempo in 120..=400 {
    faster = plain_speedup(now, clips, tempo)
    if will_do(faster) { return [faster] }
  }

  []
}

// The pattern with the first hit is sped up alone, or with those that its hits fly through, or else
// the room's tempo is raised until nothing hits.
fn plain_speedups(now: Setup) -> List<Setup> {
  throws = now.routine.throws()
  clip_of = List
    .filled_by(now.routine.clips.size, index => index)
    .flat_map(index => List.filled(now.routine.clips[index].size(), index))
  hits = plain_hits(now)
  first = clip_of[hits[0]]
  flown = hits
    .filter(beat => clip_of[beat] == first)
    .flat_map(beat => clip_of[beat..min(beat + throws[beat] - 1, throws.size)].map(it => it))
  alone = plain_least(now, [first], it => plain_hits(it).all(beat => clip_of[beat] != first))
  together = plain_least(now, flown, it => plain_hits(it).all(beat => clip_of[beat] != first))
  alone
    + (if together == alone { [] } else { together })
    + plain_least(now, [], it => plain_hits(it).is_empty())
}

// The offer that leads to this outcome. What it does is found by comparing the two.
fn plain_offer(now: Setup, outcome: Setup) -> Offer {
  var retiming: Retiming? = none, faster = List<Size>()
  if outcome.room.tempo != now.room.tempo { retiming = :raise_room(outcome.room.tempo) }
  for index, clip in outcome.routine.clips {
    if clip == now.routine.clips[index] { continue }
    tempo = clip.tempo_in(now.room)
    if tempo < now.routine.clips[index].tempo_in(now.room) {
      retiming = :slow_down(index, tempo)
    } else {
      faster.push(index)
      retiming = :speed_up(faster, tempo)
    }
  }

  Offer { kneels: outcome.room.is_kneeling != now.room.is_kneeling, retiming, outcome }
}

fn any_room(edit rng: random.Rng) -> Room {
  Room {
    ceiling_cm: 200 + rng.below(100),
    is_kneeling: rng.below(4) == 0,
    tempo: 120 + rng.below(281),
  }
}

test "the offers for a hit are those that trying every tempo finds" (seed: u32) {
  set_time_limit(120s)
  var rng = random.new(seed)
  now = Setup { routine: any_routine(2 + rng.below(5), edit rng), room: any_room(edit rng) }
  found = offers_for_hits(now.routine, now.room)
  if plain_hits(now).is_empty() {
    expect found == []
    return
  }

  kneeling = Setup { ..now, room: Room { ..now.room, is_kneeling: true } }
  var expected = plain_speedups(now)
  if plain_hits(kneeling).is_empty() { expected.push(kneeling) }
  if expected.is_empty() { expected = plain_speedups(kneeling) }
  expect found == expected.map(outcome => plain_offer(now, outcome))

  // She always has an offer, or else is told why not.
  expect not found.is_empty() or now.routine.throws().any(it => is_out_of_reach(now.room, it))
}

fn has_link(setup: Setup, index: Size) -> Bool {
  not links_into(setup.routine, index, setup.room).is_empty()
}

fn plain_gap_speedups(now: Setup, index: Size) -> List<Setup> {
  onward = List.filled_by(now.routine.clips.size - index, at => index + at)
  var found = plain_least(now, [index], it => has_link(it, index))
  for tempo in 120..=400 {
    if not has_link(plain_speedup(now, onward, tempo), index) { continue }
    fewest = List
      .filled_by(onward.size, at => plain_speedup(now, onward[..=at], tempo))
      .filter(it => has_link(it, index))[0]
    if not found.has(fewest) { found.push(fewest) }
    break
  }

  found + plain_least(now, [], it => has_link(it, index))
}

test "the offers for a gap are those that trying every tempo finds" (seed: u32) {
  set_time_limit(120s)
  var rng = random.new(seed)
  var routine = any_routine(3 + rng.below(4), edit rng)
  index = rng.below(routine.clips.size - 3)
  routine.clips.remove_range(index, index + 2)
  now = Setup { routine, room: any_room(edit rng) }
  needed = height_needed(routine, index) else return
  if has_link(now, index) { return }

  kneeling = Setup { ..now, room: Room { ..now.room, is_kneeling: true } }
  var expected = plain_gap_speedups(now, index)
  if has_link(kneeling, index) { expected.push(kneeling) }
  found = offers_for_gap(routine, index, now.room)
  if expected.is_empty() { expected = plain_gap_speedups(kneeling, index) }
  expect found == expected.map(outcome => plain_offer(now, outcome))
  expect found.is_empty() == is_out_of_reach(now.room, needed)
}

// It tries every slower tempo in turn.
fn plain_slowest(now: Setup, index: Size) -> Setup? {
  if not plain_hits(now).is_empty() { return none }
  start = now.routine.clips[..index].sum(clip => clip.size())
  clip = now.routine.clips[index]
  (throws, before) = (now.routine.throws(), plain_tempos(now.routine, now.room))
  for tempo in 120..(clip.tempo else now.room.tempo) {
    var slower = now
    slower.routine.clips[index].tempo = tempo
    after = plain_tempos(slower.routine, now.room)
    will_do = List.filled_by(throws.size, beat => beat).all(beat => {
      is_higher = plain_peak_mm(now.room, after[beat..], throws[beat])
        > plain_peak_mm(now.room, before[beat..], throws[beat])
      needs_spare = is_higher or start <= beat < start + clip.size()
      not needs_spare or plain_has_spare(now.room, after[beat..], throws[beat])
    })

    if will_do { return slower }
  }

  none
}

test "the offer to slow down is the one that trying every tempo finds" (seed: u32) {
  set_time_limit(120s)
  var rng = random.new(seed)
  routine = any_routine(2 + rng.below(3), edit rng)

  // The ceiling goes up by as little as it takes, so that most routines fit with little to spare.
  var now = Setup { routine, room: any_room(edit rng) }
  while not plain_hits(now).is_empty() and now.room.ceiling_cm <= 580 { now.room.ceiling_cm += 20 }
  for index in 0..routine.clips.size {
    expect offer_to_slow(routine, index, now.room)
      == plain_slowest(now, index).map(outcome => plain_offer(now, outcome))
  }
}
