// A proof that throws which can be juggled never gain or lose a ball.
import ./timing { Height, is_juggleable }

// The balls that have yet to be thrown for the first time, and those that were thrown before this
// beat and land on it or later.
pub spec fn balls_in_play(balls: Int, throws: [Height], beat: Int) -> Int {
  max(balls - beat, 0) + range_list(0, beat).count(from => from + throws[from] >= beat)
}

pub proof fn keeps_every_ball(balls: Int, throws: [Height], beat: Int) {
  require balls >= 0 and 0 <= beat <= throws.size and is_juggleable(balls, throws)
  claim balls_in_play(balls, throws, beat) == balls
  decreases beat

  if beat == 0 { return }
  last = beat - 1
  keeps_every_ball(balls, throws, last)
  counts_one_less(balls, throws, last, last)
}

// Of the first `count` throws, one stops being in the air after this beat if any lands on it.
proof fn counts_one_less(balls: Int, throws: [Height], beat: Int, count: Int) {
  require 0 <= count <= beat < throws.size and is_juggleable(balls, throws)
  claim range_list(0, count).count(from => from + throws[from] >= beat)
    == range_list(0, count).count(from => from + throws[from] >= beat + 1)
      + Int(any from in 0..count { from + throws[from] == beat })
  decreases count

  if count > 0 { counts_one_less(balls, throws, beat, count - 1) }
}
