// How high a throw goes in a routine, where each beat of its flight may have its own tempo.
//
// A tenth of a beat lasts 6 / tempo seconds. A flight can take in 14 tempos, whose product is too
// large for an Int, so its time is a fraction of big integers, and no verdict depends on rounding.
//
// The physics comes first, as the claims state it, and then the functions that the page calls.
import big { Integer }
import ./pace { Beats, Pace, tempo_on }
import ./room {
  Room, Tempo, ball_radius_mm, flight_tenths, gravity_mm, max_tempo, stays_under_ceiling,
}
import ./timing { Height, max_height }

part proofs/air_time
part proofs/flight

// Real throws vary, so a pattern is only slowed down until its throws have this much to spare.
pub const spare_cm = 10

// What has to be left between the top of a ball and the ceiling. A throw fits if it leaves any gap
// at all.
pub type Margin = any_gap | ten_cm

// How many beats a throw is in the air for all or part of, starting with its own.
pub fn beats_flown(height: Height) -> Int { flight_tenths(height).ceil_div(10) }

// The first `count` beats of a flight of this many tenths take `numerator / denominator` seconds.
spec fn numerator(pace: Beats, beat: Int, tenths: Int, count: Int) -> Int {
  decreases max(count, 0)

  if count <= 0 { return 0 }
  numerator(pace, beat, tenths, count - 1) * tempo_on(pace, beat + count - 1)
    + denominator(pace, beat, count - 1) * (6 * min(tenths - 10 * (count - 1), 10))
}

spec fn denominator(pace: Beats, beat: Int, count: Int) -> Int {
  claim result > 0
  decreases max(count, 0)

  if count <= 0 {
    1
  } else {
    denominator(pace, beat, count - 1) * tempo_on(pace, beat + count - 1)
  }
}

spec data Seconds { over: Int, under: Int }

spec fn is_at_most(a: Seconds, b: Seconds) -> Bool { a.over * b.under <= b.over * a.under }

// In t seconds of flight a ball rises by g t² / 8. Touching the ceiling leaves no gap, but exactly
// 10 cm is enough.
spec fn rises_within(time: Seconds, space_mm: Int, margin: Margin) -> Bool {
  match margin {
    :any_gap => 9810 * (time.over * time.over) < 8 * space_mm * (time.under * time.under)
    :ten_cm => 9810 * (time.over * time.over) <= 8 * (space_mm - 100) * (time.under * time.under)
  }
}

spec fn air_time(pace: Beats, beat: Int, height: Height) -> Seconds {
  tenths = if height == 1 { 5 } else if height <= 2 { 0 } else { 10 * height - 13 }
  count = (tenths + 9) / 10
  Seconds { over: numerator(pace, beat, tenths, count), under: denominator(pace, beat, count) }
}

// The room's own tempo doesn't come into it.
pub spec fn leaves_margin(
  room: Room,
  pace: Beats,
  beat: Int,
  height: Height,
  margin: Margin,
) -> Bool {
  opaque

  space = 10 * room.ceiling_cm - (if room.is_kneeling { 4 } else { 6 }) * room.stature_cm - 45
  rises_within(air_time(pace, beat, height), space, margin)
}

pub spec fn clears_ceiling(room: Room, pace: Beats, beat: Int, height: Height) -> Bool {
  leaves_margin(room, pace, beat, height, :any_gap)
}

// The ball is longer in the air at the second pace than at the first.
pub spec fn goes_higher(before: Beats, after: Beats, beat: Int, height: Height) -> Bool {
  opaque

  not is_at_most(air_time(after, beat, height), air_time(before, beat, height))
}

// A flight's time in seconds, as the code works it out. It's the same as `air_time`.
type AirTime { over: Integer, under: Integer }

fn time_flown(pace: Pace, beat: Size, height: Height) -> AirTime {
  claim result.over.value() == air_time(pace.beats(), beat, height).over
  claim result.under.value() == air_time(pace.beats(), beat, height).under

  tenths = flight_tenths(height)
  var over = Integer.from_int(0), under = Integer.from_int(1)
  for flown in 0..beats_flown(height) {
    invariant over.value() == numerator(pace.beats(), beat, tenths, flown)
    invariant under.value() == denominator(pace.beats(), beat, flown)

    tempo = pace.at(beat + flown)
    over = over.mul_int(tempo).add(under.mul_int(6 * min(tenths - 10 * flown, 10)))
    under = under.mul_int(tempo)
  }

  AirTime { over, under }
}

// The tempo of the whole flight, if it has just one, as most do.
fn steady_tempo(pace: Pace, beat: Size, height: Height) -> Tempo? {
  claim if result is some(tempo) {
    every flown in 0..beats_flown(height) { tempo_on(pace.beats(), beat + flown) == tempo }
  }

  tempo = pace.at(beat)
  for flown in 1..beats_flown(height) {
    if pace.at(beat + flown) != tempo { return none }
  }

  tempo
}

pub fn has_margin(room: Room, pace: Pace, beat: Size, height: Height, margin: Margin) -> Bool {
  claim result == leaves_margin(room, pace.beats(), beat, height, margin)

  allowed_mm = room.space_mm() - if margin == :ten_cm { 10 * spare_cm } else { 0 }

  // Only its sign matters. It's how much further the ball rises than it's allowed to, scaled up.
  excess = if steady_tempo(pace, beat, height) is some(tempo) {
    proof steady_flight(room, pace.beats(), beat, height, margin, tempo)
    time = 6 * flight_tenths(height)
    gravity_mm * (time * time) - 8 * allowed_mm * (tempo * tempo)
  } else {
    AirTime { over, under } = time_flown(pace, beat, height)
    over.mul(over).mul_int(gravity_mm).compare(under.mul(under).mul_int(8 * allowed_mm))
  }

  excess < 0 or (excess == 0 and margin == :ten_cm)
}

pub fn clears(room: Room, pace: Pace, beat: Size, height: Height) -> Bool {
  claim result == clears_ceiling(room, pace.beats(), beat, height)

  has_margin(room, pace, beat, height, :any_gap)
}

// Whether all of these throws fit, when the first is on beat `start`.
pub fn all_clear(room: Room, pace: Pace, start: Size, throws: [Height]) -> Bool {
  claim result
    == every at, height in throws { clears_ceiling(room, pace.beats(), start + at, height) }

  for at, height in throws {
    if not clears(room, pace, start + at, height) { return false }
  }

  true
}

// No tempos are fast enough for this throw, whether she stands or kneels.
pub fn is_out_of_reach(room: Room, height: Height) -> Bool {
  not (Room { ..room, is_kneeling: true, tempo: max_tempo }).fits(height)
}

// The highest throw that fits on this beat.
pub fn highest_clearing(room: Room, pace: Pace, beat: Size) -> Height {
  var height: Height = 0
  while height < max_height and clears(room, pace, beat, height + 1) { height += 1 }
  height
}

// How far above the floor the top of the ball gets, rounded down.
pub fn peak_mm(room: Room, pace: Pace, beat: Size, height: Height) -> Int {
  AirTime { over, under } = time_flown(pace, beat, height)
  rise = over.mul(over).mul_int(gravity_mm).div_rem_floor(under.mul(under).mul_int(8))
  room.hand_mm() + ball_radius_mm + (rise?.quotient.to_int() else panic("a flight has no end"))
}

pub fn flight_seconds(pace: Pace, beat: Int, height: Height) -> F64 {
  pace.seconds(F64(beat), F64(beat) + F64(flight_tenths(height)) / 10.0)
}

// The beats whose throws would hit the ceiling, once each and in order.
pub fn ceiling_hits(room: Room, pace: Pace, throws: [Height]) -> List<Size> {
  claim every beat in result { beat < throws.size }
  claim every beat, height in throws {
    result.has(beat) != clears_ceiling(room, pace.beats(), beat, height)
  }

  claim every at in 1..result.size { result[at - 1] < result[at] }

  var hits = List<Size>()
  for beat, height in throws {
    if not clears(room, pace, beat, height) { hits.push(beat) }
  }

  hits
}

// The first of these throws that hits the ceiling at the other tempos, but not at the usual ones.
pub fn first_new_hit(room: Room, usual: Pace, other: Pace, throws: [Height]) -> Size? {
  claim if result is some(beat) {
    beat < throws.size
      and clears_ceiling(room, usual.beats(), beat, throws[beat])
      and not clears_ceiling(room, other.beats(), beat, throws[beat])
  }

  claim every beat, height in throws {
    if clears_ceiling(room, usual.beats(), beat, height)
        and not clears_ceiling(room, other.beats(), beat, height) {
      result is some(first) and first <= beat
    }
  }

  for beat, height in throws {
    if not clears(room, other, beat, height) and clears(room, usual, beat, height) { return beat }
  }

  none
}

// The beat whose throw goes highest, and the earliest in a tie.
pub fn highest_beat(pace: Pace, throws: [Height]) -> Size? {
  claim (result is none) == throws.is_empty()
  claim if result is some(highest) {
    highest < throws.size and every beat, height in throws {
      (time, longest) =
        (air_time(pace.beats(), beat, height), air_time(pace.beats(), highest, throws[highest]))
      is_at_most(time, longest) and (beat >= highest or not is_at_most(longest, time))
    }
  }

  var highest: Size = 0, longest = time_flown(pace, 0, try throws.first())
  for beat, height in throws {
    invariant highest <= beat and highest < throws.size
    invariant longest.over.value() == air_time(pace.beats(), highest, throws[highest]).over
    invariant longest.under.value() == air_time(pace.beats(), highest, throws[highest]).under
    invariant every earlier in 0..beat {
      (time, top) = (
        air_time(pace.beats(), earlier, throws[earlier]),
        air_time(pace.beats(), highest, throws[highest]),
      )
      is_at_most(time, top) and (earlier >= highest or not is_at_most(top, time))
    }

    flight = time_flown(pace, beat, height)
    if flight.over.mul(longest.under).compare(longest.over.mul(flight.under)) > 0 {
      highest = beat
      longest = flight
    }
  }

  highest
}
