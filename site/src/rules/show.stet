// What the figure performs: some opening throws, and then perhaps a lap that's repeated forever.
import ./flight { all_clear, clears_ceiling }
import ./pace { Beats, Pace, tempo_on }
import ./repetition { repeating_is_safe }
import ./room { Room }
import ./routine { Span }
import ./search
import ./timing { Accepted, Balls, Height, accept, can_juggle, is_juggleable, max_height }

part proofs/show

// A show is followed this far, which is thousands of years at any tempo.
const last_beat = 1 << 44

pub type Show {
  pub readonly balls: Balls,
  pub readonly opening: List<Height>,
  pub readonly lap: List<Height>,
}
  claim never_drops(@balls, @opening, @lap)

// However long the show goes on, its throws can be juggled.
spec fn never_drops(balls: Balls, opening: [Height], lap: [Height]) -> Bool {
  every throws: [Height] {
    if begins_show(throws, opening, lap) { is_juggleable(balls, throws) }
  }
}

spec fn begins_show(throws: [Height], opening: [Height], lap: [Height]) -> Bool {
  (throws.size <= opening.size or lap.size > 0)
    and every beat in 0..throws.size { throws[beat] == nth_throw(opening, lap, beat) }
}

fn nth_throw(opening: [Height], lap: [Height], beat: Int) -> Height {
  require 0 <= beat and (beat < opening.size or lap.size > 0)

  if beat < opening.size { opening[beat] } else { lap[(beat - opening.size) % lap.size] }
}

// It's none before the start, and after the end of a show that has no lap.
pub fn Show.throw_at(self, beat: Int) -> Height? {
  claim (result is none) == (beat < 0 or (beat >= @opening.size and @lap.size == 0))
  claim if 0 <= beat < @opening.size { result == @opening[beat] }
  claim if beat >= @opening.size and @lap.size > 0 {
    result == @lap[(beat - @opening.size) % @lap.size]
  }

  if beat < 0 or (beat >= @opening.size and @lap.is_empty()) { return none }
  nth_throw(@opening, @lap, beat)
}

// Whatever the figure reads from a show, for however many beats, can be juggled.
pub proof fn reads_no_drop(show: Show, throws: [Height]) {
  require every beat, height in throws { show.throw_at(beat) == height }
  claim is_juggleable(show.balls, throws)
}

fn can_loop(balls: Balls, opening: [Height], lap: [Height]) -> Bool {
  require lap.size > 0
  claim if result { never_drops(balls, opening, lap) }

  beats = opening.size + lap.size + max_height
  checked = List.filled_by(beats, beat => nth_throw(opening, lap, beat))
  if not can_juggle(balls, checked) { return false }

  prove every throws: [Height] {
    if begins_show(throws, opening, lap) { is_juggleable(balls, throws) }
  } by {
    if begins_show(throws, opening, lap) and throws.size > beats {
      repeating_is_safe(balls, throws, opening.size, lap.size)
    }
  }

  true
}

pub fn once_through(accepted: Accepted) -> Show {
  claim result.balls == accepted.balls and result.opening == accepted.throws
  claim result.lap.is_empty()

  Show { balls: accepted.balls, opening: accepted.throws, lap: [] }
}

// A show whose lap is these beats, and then the linking throws that lead back to the first of them.
// It's none if the beats aren't all accepted, or if no way back fits in the room.
pub fn looped(accepted: Accepted, span: Span, room: Room, pace: Pace) -> Show? {
  claim if result is some(show) {
    show.balls == accepted.balls
      and show.opening == accepted.throws[..span.start]
      and show.lap.starts_with(accepted.throws[span.start..span.end])
      and every at, height in show.lap[span.end - span.start..] {
        way_back = show.lap.size - (span.end - span.start)
        clears_ceiling(room, loop_beats(pace, span, way_back), span.end + at, height)
      }
  }

  if not (0 <= span.start < span.end <= accepted.throws.size) { return none }
  opening = accepted.throws[..span.start]
  part = accepted.throws[span.start..span.end]
  home = search.air_after(accept(accepted.balls, opening))
  away = search.air_after(accept(accepted.balls, opening + part))
  tempos = List.filled_by(span.size(), at => pace.at(span.start + at))
  way_back = try search
    .shortest_paths(away, :returns_to(home), room, size => Pace {
      lap: List.filled(size, tempos[0]) + tempos,
    })
    .first()

  lap = part + way_back
  is_safe = all_clear(room, loop_pace(pace, span, way_back.size), span.end, way_back)
    and can_loop(accepted.balls, opening, lap)
  if is_safe { Show { balls: accepted.balls, opening, lap } } else { none }
}

// The tempos of a loop whose way back has this many throws, which go at its first beat's tempo.
spec fn loop_beats(pace: Pace, span: Span, way_back: Int) -> Beats {
  require 0 <= span.start < span.end

  tempos = range_list(0, span.end).map(beat => tempo_on(pace.beats(), beat))
  Beats {
    opening: tempos[..span.start],
    lap: tempos[span.start..]
      + range_list(0, way_back).map(_ => tempo_on(pace.beats(), span.start)),
  }
}

pub fn loop_pace(pace: Pace, span: Span, way_back: Size) -> Pace {
  require 0 <= span.start < span.end
  claim result.beats() == loop_beats(pace, span, way_back)

  tempos = List.filled_by(span.end, beat => pace.at(beat))
  Pace {
    opening: tempos[..span.start],
    lap: tempos[span.start..] + List.filled(way_back, tempos[span.start]),
  }
}

// A ball's latest throw. A ball that's yet to be thrown has a height of 0, and the beat of its
// first.
pub data Toss { beat: Int, height: Height }

pub fn Toss.landing(self) -> Int { @beat + @height }

// The latest throw of each ball, up to and including this beat.
pub fn Show.tosses(self, beat: Int) -> List<Toss> {
  require beat < last_beat
  claim result.size == @balls
  claim every ball, toss in result { is_latest(self, ball, toss, beat) }

  // No two of the balls that are drawn are ever due on the same beat.
  claim every ball, toss in result {
    every other in 0..ball { result[other].landing() != toss.landing() }
  }

  List.filled_by(@balls, ball => @latest_toss(ball, beat))
}

fn Show.latest_toss(self, ball: Int, beat: Int) -> Toss {
  require 0 <= ball < @balls and beat < last_beat
  claim is_latest(self, ball, result, beat)
  claim terminates

  var toss = Toss { beat: ball, height: 0 }
  while toss.landing() <= beat and @throw_at(toss.landing()) is some(height) {
    decreases beat - toss.beat - toss.height

    proof carries_on(self, toss, height)
    toss = Toss { beat: toss.landing(), height }
  }

  toss
}

// The ball hasn't been thrown since this toss, either because it's not yet due or the show is over.
spec fn is_latest(show: Show, ball: Int, toss: Toss, beat: Int) -> Bool {
  landing = toss.beat + toss.height
  is_toss_of(show, ball, toss, beat)
    and (landing > beat or (show.lap.size == 0 and landing >= show.opening.size))
}

// It's one of the show's throws of this ball, made by this beat, or else the ball's place in line.
spec fn is_toss_of(show: Show, ball: Int, toss: Toss, beat: Int) -> Bool {
  ball_due(show, toss.beat + toss.height) == ball
    and if toss.height == 0 {
      toss.beat == ball
    } else {
      0 <= toss.beat <= beat and show.throw_at(toss.beat) == toss.height
    }
}

// The ball that's due on a beat is found by following its throws back to the start.
spec fn ball_due(show: Show, landing: Int) -> Int {
  decreases max(landing, 0)

  if landing < show.balls { return landing }
  ball_due(show, last_thrower(show, landing, landing))
}

// The last beat before `before` whose throw lands on this one, or -1.
spec fn last_thrower(show: Show, landing: Int, before: Int) -> Int {
  claim -1 <= result < max(before, 0)
  claim result == -1 or lands_on(show, result, landing)
  claim every from in result + 1..before { not lands_on(show, from, landing) }
  decreases max(before, 0)

  if before <= 0 { return -1 }
  if lands_on(show, before - 1, landing) {
    before - 1
  } else {
    last_thrower(show, landing, before - 1)
  }
}

spec fn lands_on(show: Show, from: Int, landing: Int) -> Bool {
  (from < show.opening.size or show.lap.size > 0)
    and from >= 0
    and from + nth_throw(show.opening, show.lap, from) == landing
}
