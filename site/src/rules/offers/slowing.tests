import random
import ../plain { plain_has_spare, plain_peak_mm, plain_tempos }
import ../samples { any_routine, bedroom, written }
import ./models { any_room, plain_hits, plain_offer, summary }

fn slowed(text: Str, index: Size, room: Room = bedroom) -> Text? {
  offer_to_slow(written(text), index, room).map(summary)
}

// With 10 cm to spare a 4 has 1.295 m to rise in, which takes 1.0277 s. That's 2.7 beats at 157.6.
expect slowed("3x6 441x2", 1) == "3x6 441x2@158, 230"
expect slowed("3x6 441x2", 0) == "3x6@120 441x2, 230"
expect slowed("3x6 441_3x4", 1) == "3x6 441_3x4@158, 230"
expect slowed("3x6 441x2@158", 1) is none and slowed("3x6@120", 0) is none
expect slowed("3x6 441x2", 1, room: Room { tempo: 158 }) is none
expect slowed("3x6 51x3", 0) is none and slowed("3x6 4_612x2 2_3x4", 0) is none

// The second 5 has three beats at 230, and 0.245 s left for 0.7 of one. That's 171.4 a minute.
test "slowing a pattern stops short of leaving an earlier throw less than 10 cm" {
  expect slowed("531x2 3x4", 1) == "531x2 3x4@172, 230"
  expect slowed("531x2 3x4@172", 1) is none and slowed("531x2 3x4@148", 1) is none
  expect slowed("5x1 3x1 1x1 3x4", 3) == "5x1 3x1 1x1 3x4@172, 230"
}

// The second 5 is caught 0.7 of the way through beat 7.
test "a throw whose height doesn't change needn't have 10 cm to spare" {
  expect slowed("531x2@209 3x2 3x2", 2) == "531x2@209 3x2 3x2@120, 230"
  expect slowed("531x2@209 3x1 3x2", 2) == "531x2@209 3x1 3x2@120, 230"
  expect slowed("3x2 531x2@209", 0) == "3x2@120 531x2@209, 230"
}

// It tries every slower tempo in turn.
fn plain_slowest(now: Setup, index: Size) -> Setup? {
  if not plain_hits(now).is_empty() { return none }
  start = now.routine.clips[..index].sum(clip => clip.size())
  clip = now.routine.clips[index]
  (throws, before) = (now.routine.throws(), plain_tempos(now.routine, now.room))
  for tempo in 120..(clip.tempo else now.room.tempo) {
    var slower = now
    slower.routine.clips[index].tempo = tempo
    after = plain_tempos(slower.routine, now.room)
    will_do = List.filled_by(throws.size, beat => beat).all(beat => {
      is_higher = plain_peak_mm(now.room, after[beat..], throws[beat])
        > plain_peak_mm(now.room, before[beat..], throws[beat])
      needs_spare = is_higher or start <= beat < start + clip.size()
      not needs_spare or plain_has_spare(now.room, after[beat..], throws[beat])
    })

    if will_do { return slower }
  }

  none
}

test "the offer to slow down is the one that trying every tempo finds" (seed: u32) {
  set_time_limit(120s)
  var rng = random.new(seed)
  routine = any_routine(2 + rng.below(3), edit rng)

  // The ceiling goes up by as little as it takes, so that most routines fit with little to spare.
  var now = Setup { routine, room: any_room(edit rng) }
  while not plain_hits(now).is_empty() and now.room.ceiling_cm <= 580 { now.room.ceiling_cm += 20 }
  for index in 0..routine.clips.size {
    expect offer_to_slow(routine, index, now.room)
      == plain_slowest(now, index).map(outcome => plain_offer(now, outcome))
  }
}
