// Moving a throw's landing to another beat, which swaps it with the landing that was there.
import ./timing { Balls, Height, is_juggleable, max_height, thrower }

// The throw on `beat` now lands on `landing`, and every other throw is as it was, except that one
// which landed there takes the beat that was left. If several did, it's the first.
pub spec fn is_moved(throws: [Height], moved: [Height], beat: Int, landing: Int) -> Bool {
  left = beat + throws[beat]
  moved.size == throws.size and beat + moved[beat] == landing and every other in 0..throws.size {
    other == beat
      or if is_first_on(throws, other, landing) {
        other + moved[other] == left
      } else {
        moved[other] == throws[other]
      }
  }
}

spec fn is_first_on(throws: [Height], from: Int, landing: Int) -> Bool {
  from + throws[from] == landing
    and every earlier in 0..from { earlier + throws[earlier] != landing }
}

// The move asks for no throw that doesn't exist, and if there's no landing to swap with, the ball
// isn't one that's thrown again.
pub spec fn can_move(balls: Int, throws: [Height], beat: Int, landing: Int) -> Bool {
  left = beat + throws[beat]
  landing >= balls
    and 0 <= landing - beat <= max_height
    and (every other, height in throws {
      if other + height == landing { 0 <= left - other <= max_height }
    })
    and (left >= throws.size or any other, height in throws { other + height == landing })
}

// The throws after the one on `beat` has been made to land on `landing`. The ball that landed there
// takes the beat that this one left. It's none if that would need a throw that doesn't exist, or
// would leave a hand without its ball.
pub fn move_landing(balls: Balls, throws: [Height], beat: Size, landing: Int) -> List<Height>? {
  require beat < throws.size
  claim if result is some(moved) { is_moved(throws, moved, beat, landing) }
  claim if is_juggleable(balls, throws) {
    (result is not none) == can_move(balls, throws, beat, landing)
  }

  // A move never spoils throws that could be juggled.
  claim if result is some(moved) and is_juggleable(balls, throws) { is_juggleable(balls, moved) }

  if landing < max(beat, balls) { return none }
  left = beat + throws[beat]
  if landing == left { return throws }

  var moved: List<Height> = throws
  moved[beat] = try Height.of(landing - beat)
  if thrower(throws, landing, throws.size) is some(other) {
    moved[other] = try Height.of(left - other)
  } else if is_needed(balls, throws, beat) {
    return none
  }

  moved
}

// Whether this throw is the only source of the ball for a later one.
fn is_needed(balls: Balls, throws: [Height], beat: Size) -> Bool {
  require beat < throws.size

  landing = beat + throws[beat]
  if landing < balls or landing >= throws.size { return false }
  for other, height in throws {
    if other != beat and other + height == landing { return false }
  }

  true
}

// The closest beat to which this throw's landing can move, going later if `step` is 1 and earlier
// if it's -1.
pub fn next_landing(balls: Balls, throws: [Height], beat: Size, step: Int) -> Int? {
  require beat < throws.size and (step == 1 or step == -1)
  claim if result is some(landing) and is_juggleable(balls, throws) {
    (landing - beat - throws[beat]) * step > 0 and can_move(balls, throws, beat, landing)
  }

  claim if is_juggleable(balls, throws) {
    every landing in beat..=beat + max_height {
      if (landing - beat - throws[beat]) * step > 0 and can_move(balls, throws, beat, landing) {
        result is some(closest) and (landing - closest) * step >= 0
      }
    }
  }

  for distance in 1..=max_height {
    landing = beat + throws[beat] + step * distance
    if move_landing(balls, throws, beat, landing) is not none { return landing }
  }

  none
}
