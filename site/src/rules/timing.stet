// What makes a run of throws possible to juggle.
//
// The hands take turns, one on each beat, and beats count from 0. A throw's height is the number of
// beats until that ball is thrown again, which is the beat that it's said to land on. A height of 0
// is a beat with an empty hand. The juggler starts with a ball ready for each of the first beats.

pub const max_height = 15

pub type Height = Int where 0 <= it <= max_height
pub type Balls = Int where 2 <= it <= 7

// The hand whose turn it is has a ball: one that it started with, or one that was thrown to it.
pub spec fn has_ball(balls: Int, throws: [Height], beat: Int) -> Bool {
  beat < balls or any from in 0..beat { from + throws[from] == beat }
}

// No two balls land on the same beat, and none lands on the beat of a ball that's yet to be thrown.
pub spec fn lands_apart(balls: Int, throws: [Height]) -> Bool {
  every beat in 0..throws.size {
    if throws[beat] > 0 {
      beat + throws[beat] >= balls
        and every other in 0..beat { other + throws[other] != beat + throws[beat] }
    }
  }
}

// No hand throws a ball that it doesn't have, or sits out a beat when it has one.
pub spec fn throws_what_it_has(balls: Int, throws: [Height]) -> Bool {
  every beat in 0..throws.size { (throws[beat] > 0) == has_ball(balls, throws, beat) }
}

pub spec fn is_juggleable(balls: Int, throws: [Height]) -> Bool {
  lands_apart(balls, throws) and throws_what_it_has(balls, throws)
}

pub type Fault =
  | empty_hand             // There's a throw to make, and no ball to make it with.
  | full_hand              // The throw is a 0, but the hand has a ball.
  | collision(other: Int)  // The ball would land with the one that was thrown on that earlier beat.
  | lands_too_soon         // The ball would land on the beat of one that's yet to be thrown.

// The first throw that lands on this beat, of those that come before `before`.
pub fn thrower(throws: [Height], landing: Int, before: Size) -> Size? {
  require before <= throws.size
  claim (result is none) == every from in 0..before { from + throws[from] != landing }
  claim if result is some(from) { from < before and from + throws[from] == landing }
  claim if result is some(from) {
    every earlier in 0..from { earlier + throws[earlier] != landing }
  }

  for from in max(landing, max_height) - max_height..before {
    if from + throws[from] == landing { return from }
  }

  none
}

// What's wrong with the throw on this beat, given the throws before it.
pub fn fault_at(balls: Balls, throws: [Height], beat: Size) -> Fault? {
  require beat < throws.size

  // The reason that's given is true.
  claim if result is some(fault) {
    match fault {
      :empty_hand => throws[beat] > 0 and not has_ball(balls, throws, beat)
      :full_hand => throws[beat] == 0 and has_ball(balls, throws, beat)
      :collision(other) => 0 <= other < beat and other + throws[other] == beat + throws[beat]
      :lands_too_soon => throws[beat] > 0 and beat + throws[beat] < balls
    }
  }

  height = throws[beat]
  is_holding = beat < balls or thrower(throws, beat, beat) is not none
  if height == 0 {
    return if is_holding { :full_hand } else { none }
  }

  if not is_holding { return :empty_hand }
  if beat + height < balls { return :lands_too_soon }
  :collision(try thrower(throws, beat + height, beat))
}

// Throws that can be juggled. These are the only kind that the figure is ever given.
pub type Accepted { pub readonly balls: Balls, pub readonly throws: List<Height> }
  claim is_juggleable(@balls, @throws)

// Accepts the throws up to the first that's at fault, which is all of them if they can be juggled.
pub fn accept(balls: Balls, throws: [Height]) -> Accepted {
  claim result.balls == balls and result.throws == throws[..result.throws.size]
  claim (result.throws.size == throws.size) == is_juggleable(balls, throws)
  claim every size in 0..=throws.size {
    is_juggleable(balls, throws[..size]) == (size <= result.throws.size)
  }

  var count: Size = 0
  while count < throws.size and fault_at(balls, throws, count) is none { count += 1 }
  Accepted { balls, throws: throws[..count] }
}

pub fn can_juggle(balls: Balls, throws: [Height]) -> Bool {
  claim result == is_juggleable(balls, throws)

  accept(balls, throws).throws.size == throws.size
}
