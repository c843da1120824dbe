// Moving a throw's landing to another beat, which swaps it with the landing that was there.
import ./timing { Balls, Height, is_juggleable, thrower }

// The throws after the one on `beat` has been made to land on `landing`. The ball that landed there
// takes the beat that this one left. It's none if that would need a throw that doesn't exist, or
// would leave a hand without its ball.
pub fn move_landing(balls: Balls, throws: [Height], beat: Size, landing: Int) -> List<Height>? {
  require beat < throws.size
  claim if result is some(moved) {
    moved.size == throws.size and beat + moved[beat] == landing and every other in 0..throws.size {
      other == beat
        or moved[other] == throws[other]
        or (other + throws[other] == landing and other + moved[other] == beat + throws[beat])
    }
  }

  // A move never spoils throws that could be juggled.
  claim if result is some(moved) and is_juggleable(balls, throws) { is_juggleable(balls, moved) }

  if landing < max(beat, balls) { return none }
  left = beat + throws[beat]
  if landing == left { return throws }

  var moved: List<Height> = throws
  moved[beat] = try Height.of(landing - beat)
  if thrower(throws, landing, throws.size) is some(other) {
    moved[other] = try Height.of(left - other)
  } else if is_needed(balls, throws, beat) {
    return none
  }

  moved
}

// Whether this throw is the only source of the ball for a later one.
fn is_needed(balls: Balls, throws: [Height], beat: Size) -> Bool {
  require beat < throws.size

  landing = beat + throws[beat]
  if landing < balls or landing >= throws.size { return false }
  for other, height in throws {
    if other != beat and other + height == landing { return false }
  }

  true
}

// The closest beat to which this throw's landing can move, going later if `step` is 1 and earlier
// if it's -1.
pub fn next_landing(balls: Balls, throws: [Height], beat: Size, step: Int) -> Int? {
  for distance in 1..=timing.max_height {
    landing = beat + throws[beat] + step * distance
    if move_landing(balls, throws, beat, landing) is not none { return landing }
  }

  none
}
