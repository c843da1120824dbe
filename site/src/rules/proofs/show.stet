part of show

// A ball that lands is thrown again, and no other throw lands where that one does.
proof fn carries_on(show: Show, toss: Toss, height: Height) {
  spec beat = toss.beat + toss.height

  require 0 <= toss.beat and beat < last_beat and show.throw_at(beat) == height
  require if toss.height == 0 {
    toss.beat < show.balls
  } else {
    show.throw_at(toss.beat) == toss.height
  }

  claim height > 0 and ball_due(show, beat + height) == ball_due(show, beat)

  // The show's throws up to this one can be juggled, so it isn't a 0.
  throws = range_list(0, beat + 1).map(from => nth_throw(show.opening, show.lap, from))
  prove begins_show(throws, show.opening, show.lap)

  // So can those up to the last that lands with it, which must then be this same throw.
  from = last_thrower(show, beat + height, beat + height)
  later = range_list(0, from + 1).map(it => nth_throw(show.opening, show.lap, it))
  prove begins_show(later, show.opening, show.lap)
}
