// A proof that a lap which can be juggled for a while can be juggled forever. No ball is in the air
// for longer than the highest throw, so after that many beats each one is just like an earlier one.
import ./timing { Balls, Height, has_ball, is_juggleable, max_height }

pub proof fn repeating_is_safe(balls: Balls, throws: [Height], start: Int, lap: Int) {
  require 0 <= start and 0 < lap and start + lap + max_height <= throws.size
  require every beat in start + lap..throws.size { throws[beat] == throws[beat - lap] }
  require is_juggleable(balls, throws[..start + lap + max_height])
  claim is_juggleable(balls, throws)
  decreases throws.size

  if throws.size == start + lap + max_height { return }
  last = throws.size - 1
  repeating_is_safe(balls, throws[..last], start, lap)

  // The last throw's ball comes from the same throws as it did a lap earlier.
  prove has_ball(balls, throws, last) == has_ball(balls, throws, last - lap)
}
