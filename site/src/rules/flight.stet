// How high a throw goes in a routine, where each beat of its flight may have its own tempo.
//
// A tenth of a beat lasts 6 / tempo seconds. A flight can take in 14 tempos, whose product is too
// large for an Int, so its time is a fraction of big integers, and no verdict depends on rounding.
import big { Integer }
import ./pace { Beats, Pace, tempo_on }
import ./room {
  Room, Tempo, ball_radius_mm, flight_tenths, gravity_mm, max_tempo, stays_under_ceiling,
}
import ./timing { Height, max_height }

part proofs/flight

// Real throws vary, so a pattern is only slowed down until its throws have this much to spare.
pub const spare_cm = 10

// What has to be left between the top of a ball and the ceiling. A throw fits if it leaves any gap
// at all.
pub type Margin = any_gap | ten_cm

// How many beats a throw is in the air for all or part of, starting with its own.
pub fn beats_flown(height: Height) -> Int { flight_tenths(height).ceil_div(10) }

// The first `count` beats of a flight of this many tenths take `numerator / denominator` seconds.
spec fn numerator(pace: Beats, beat: Int, tenths: Int, count: Int) -> Int {
  decreases max(count, 0)

  if count <= 0 { return 0 }
  numerator(pace, beat, tenths, count - 1) * tempo_on(pace, beat + count - 1)
    + denominator(pace, beat, count - 1) * (6 * min(tenths - 10 * (count - 1), 10))
}

spec fn denominator(pace: Beats, beat: Int, count: Int) -> Int {
  claim result > 0
  decreases max(count, 0)

  if count <= 0 {
    1
  } else {
    denominator(pace, beat, count - 1) * tempo_on(pace, beat + count - 1)
  }
}

spec data Seconds { over: Int, under: Int }

spec fn is_at_most(a: Seconds, b: Seconds) -> Bool { a.over * b.under <= b.over * a.under }

// In t seconds of flight a ball rises by g t² / 8. Touching the ceiling leaves no gap, but exactly
// 10 cm is enough.
spec fn rises_within(time: Seconds, space_mm: Int, margin: Margin) -> Bool {
  match margin {
    :any_gap => 9810 * (time.over * time.over) < 8 * space_mm * (time.under * time.under)
    :ten_cm => 9810 * (time.over * time.over) <= 8 * (space_mm - 100) * (time.under * time.under)
  }
}

spec fn air_time(pace: Beats, beat: Int, height: Height) -> Seconds {
  tenths = if height == 1 { 5 } else if height <= 2 { 0 } else { 10 * height - 13 }
  count = (tenths + 9) / 10
  Seconds { over: numerator(pace, beat, tenths, count), under: denominator(pace, beat, count) }
}

// The room's own tempo doesn't come into it.
pub spec fn leaves_margin(
  room: Room,
  pace: Beats,
  beat: Int,
  height: Height,
  margin: Margin,
) -> Bool {
  opaque

  space = 10 * room.ceiling_cm - (if room.is_kneeling { 4 } else { 6 }) * room.stature_cm - 45
  rises_within(air_time(pace, beat, height), space, margin)
}

pub spec fn clears_ceiling(room: Room, pace: Beats, beat: Int, height: Height) -> Bool {
  leaves_margin(room, pace, beat, height, :any_gap)
}

// The ball is longer in the air at the second pace than at the first.
pub spec fn goes_higher(before: Beats, after: Beats, beat: Int, height: Height) -> Bool {
  opaque

  not is_at_most(air_time(after, beat, height), air_time(before, beat, height))
}

// A flight at just one tempo takes its tenths at that tempo. So it fits exactly when it would in a
// room that had that tempo.
pub proof fn steady_flight(
  room: Room,
  pace: Beats,
  beat: Int,
  height: Height,
  margin: Margin,
  tempo: Tempo,
) {
  spec steady = Seconds { over: 6 * flight_tenths(height), under: tempo }

  require every flown in 0..beats_flown(height) { tempo_on(pace, beat + flown) == tempo }

  claim leaves_margin(room, pace, beat, height, margin)
    == rises_within(steady, room.space_mm(), margin)
  claim if margin == :any_gap {
    clears_ceiling(room, pace, beat, height) == stays_under_ceiling(Room { ..room, tempo }, height)
  }

  steady_time(pace, beat, flight_tenths(height), beats_flown(height), tempo)
  (time, space) = (air_time(pace, beat, height), room.space_mm())
  if rises_within(time, space, margin) { shorter_fits(steady, time, space, margin) }
  if rises_within(steady, space, margin) { shorter_fits(time, steady, space, margin) }
}

// Once the laps have begun, a throw fits in any of them exactly when it does in the first.
pub proof fn every_lap_alike(room: Room, pace: Beats, beat: Int, height: Height, laps: Int) {
  require beat >= pace.opening.size and laps >= 0
  claim clears_ceiling(room, pace, beat + laps * pace.lap.size, height)
    == clears_ceiling(room, pace, beat, height)

  same_time(
    pace,
    beat,
    pace,
    beat + laps * pace.lap.size,
    flight_tenths(height),
    beats_flown(height),
  )
}

// All that matters about a throw's beat is the tempos from there on.
pub proof fn same_flight(
  room: Room,
  pace: Beats,
  beat: Int,
  other: Beats,
  at: Int,
  height: Height,
) {
  require every flown in 0..max_height {
    tempo_on(pace, beat + flown) == tempo_on(other, at + flown)
  }

  claim clears_ceiling(room, pace, beat, height) == clears_ceiling(room, other, at, height)

  same_time(pace, beat, other, at, flight_tenths(height), beats_flown(height))
}

// Neither speeding up nor kneeling ever makes a throw hit, or costs it its 10 cm.
pub proof fn faster_is_lower(
  room: Room,
  slow: Beats,
  roomier: Room,
  fast: Beats,
  beat: Int,
  height: Height,
  margin: Margin,
) {
  require room.space_mm() <= roomier.space_mm() and leaves_margin(room, slow, beat, height, margin)
  require every at in beat..beat + max_height { tempo_on(slow, at) <= tempo_on(fast, at) }
  claim leaves_margin(roomier, fast, beat, height, margin)

  faster_time(slow, fast, beat, flight_tenths(height), beats_flown(height))
  shorter_fits(air_time(fast, beat, height), air_time(slow, beat, height), room.space_mm(), margin)
}

// A throw goes higher exactly when a beat that it's in the air for has slowed down.
pub proof fn slower_is_higher(fast: Beats, slow: Beats, beat: Int, height: Height) {
  require every at in beat..beat + max_height { tempo_on(slow, at) <= tempo_on(fast, at) }
  claim goes_higher(fast, slow, beat, height) == any flown in 0..beats_flown(height) {
    tempo_on(slow, beat + flown) < tempo_on(fast, beat + flown)
  }

  if any flown in 0..beats_flown(height) {
    tempo_on(slow, beat + flown) < tempo_on(fast, beat + flown)
  } {
    slower_time(slow, fast, beat, flight_tenths(height), beats_flown(height))
  } else {
    // Every beat of the flight is as it was.
    same_time(slow, beat, fast, beat, flight_tenths(height), beats_flown(height))
  }
}

// A throw that fitted still does if it goes no higher, or has 10 cm to spare.
pub proof fn still_clears(room: Room, before: Beats, after: Beats, beat: Int, height: Height) {
  require clears_ceiling(room, before, beat, height)
  require not goes_higher(before, after, beat, height)
    or leaves_margin(room, after, beat, height, :ten_cm)
  claim clears_ceiling(room, after, beat, height)

  faster_time(after, after, beat, flight_tenths(height), beats_flown(height))
  if not goes_higher(before, after, beat, height) {
    shorter_fits(
      air_time(after, beat, height),
      air_time(before, beat, height),
      room.space_mm(),
      :any_gap,
    )
  }
}

// In seconds.
type Flight { over: Integer, under: Integer }

fn flight_of(pace: Pace, beat: Size, height: Height) -> Flight {
  claim result.over.value() == air_time(pace.beats(), beat, height).over
  claim result.under.value() == air_time(pace.beats(), beat, height).under

  tenths = flight_tenths(height)
  var over = Integer.from_int(0), under = Integer.from_int(1)
  for flown in 0..beats_flown(height) {
    invariant over.value() == numerator(pace.beats(), beat, tenths, flown)
    invariant under.value() == denominator(pace.beats(), beat, flown)

    tempo = pace.at(beat + flown)
    over = over.mul_int(tempo).add(under.mul_int(6 * min(tenths - 10 * flown, 10)))
    under = under.mul_int(tempo)
  }

  Flight { over, under }
}

// The tempo of the whole flight, if it has just one, as most do.
fn steady_tempo(pace: Pace, beat: Size, height: Height) -> Tempo? {
  claim if result is some(tempo) {
    every flown in 0..beats_flown(height) { tempo_on(pace.beats(), beat + flown) == tempo }
  }

  tempo = pace.at(beat)
  for flown in 1..beats_flown(height) {
    if pace.at(beat + flown) != tempo { return none }
  }

  tempo
}

pub fn has_margin(room: Room, pace: Pace, beat: Size, height: Height, margin: Margin) -> Bool {
  claim result == leaves_margin(room, pace.beats(), beat, height, margin)

  allowed_mm = room.space_mm() - if margin == :ten_cm { 10 * spare_cm } else { 0 }

  // Only its sign matters. It's how much further the ball rises than it's allowed to, scaled up.
  excess = if steady_tempo(pace, beat, height) is some(tempo) {
    proof steady_flight(room, pace.beats(), beat, height, margin, tempo)
    time = 6 * flight_tenths(height)
    gravity_mm * (time * time) - 8 * allowed_mm * (tempo * tempo)
  } else {
    Flight { over, under } = flight_of(pace, beat, height)
    over.mul(over).mul_int(gravity_mm).compare(under.mul(under).mul_int(8 * allowed_mm))
  }

  excess < 0 or (excess == 0 and margin == :ten_cm)
}

pub fn clears(room: Room, pace: Pace, beat: Size, height: Height) -> Bool {
  claim result == clears_ceiling(room, pace.beats(), beat, height)

  has_margin(room, pace, beat, height, :any_gap)
}

// Whether all of these throws fit, when the first is on beat `start`.
pub fn all_clear(room: Room, pace: Pace, start: Size, throws: [Height]) -> Bool {
  claim result
    == every at, height in throws { clears_ceiling(room, pace.beats(), start + at, height) }

  for at, height in throws {
    if not clears(room, pace, start + at, height) { return false }
  }

  true
}

// No tempos are fast enough for this throw, whether she stands or kneels.
pub fn is_out_of_reach(room: Room, height: Height) -> Bool {
  not (Room { ..room, is_kneeling: true, tempo: max_tempo }).fits(height)
}

// That's true of every beat in every routine.
pub proof fn reaches_nowhere(
  room: Room,
  is_kneeling: Bool,
  pace: Beats,
  beat: Int,
  height: Height,
) {
  require is_out_of_reach(room, height)
  claim not clears_ceiling(Room { ..room, is_kneeling }, pace, beat, height)

  (kneeling, fastest) =
    (Room { ..room, is_kneeling: true }, Beats { opening: [], lap: [max_tempo] })
  steady_flight(kneeling, fastest, beat, height, :any_gap, max_tempo)
  if clears_ceiling(Room { ..room, is_kneeling }, pace, beat, height) {
    faster_is_lower(Room { ..room, is_kneeling }, pace, kneeling, fastest, beat, height, :any_gap)
  }
}

// The highest throw that fits on this beat.
pub fn highest_clearing(room: Room, pace: Pace, beat: Size) -> Height {
  var height: Height = 0
  while height < max_height and clears(room, pace, beat, height + 1) { height += 1 }
  height
}

// How far above the floor the top of the ball gets, rounded down.
pub fn peak_mm(room: Room, pace: Pace, beat: Size, height: Height) -> Int {
  Flight { over, under } = flight_of(pace, beat, height)
  rise = over.mul(over).mul_int(gravity_mm).div_rem_floor(under.mul(under).mul_int(8))
  room.hand_mm() + ball_radius_mm + (rise?.quotient.to_int() else panic("a flight has no end"))
}

pub fn flight_seconds(pace: Pace, beat: Int, height: Height) -> F64 {
  pace.seconds(F64(beat), F64(beat) + F64(flight_tenths(height)) / 10.0)
}

// The beats whose throws would hit the ceiling, once each and in order.
pub fn ceiling_hits(room: Room, pace: Pace, throws: [Height]) -> List<Size> {
  claim every beat in result { beat < throws.size }
  claim every beat, height in throws {
    result.has(beat) != clears_ceiling(room, pace.beats(), beat, height)
  }

  claim every at in 1..result.size { result[at - 1] < result[at] }

  var hits = List<Size>()
  for beat, height in throws {
    if not clears(room, pace, beat, height) { hits.push(beat) }
  }

  hits
}

// The first of these throws that hits the ceiling at the other tempos, but not at the usual ones.
pub fn first_new_hit(room: Room, usual: Pace, other: Pace, throws: [Height]) -> Size? {
  claim if result is some(beat) {
    beat < throws.size
      and clears_ceiling(room, usual.beats(), beat, throws[beat])
      and not clears_ceiling(room, other.beats(), beat, throws[beat])
  }

  claim every beat, height in throws {
    if clears_ceiling(room, usual.beats(), beat, height)
        and not clears_ceiling(room, other.beats(), beat, height) {
      result is some(first) and first <= beat
    }
  }

  for beat, height in throws {
    if not clears(room, other, beat, height) and clears(room, usual, beat, height) { return beat }
  }

  none
}

// The beat whose throw goes highest, and the earliest in a tie.
pub fn highest_beat(pace: Pace, throws: [Height]) -> Size? {
  claim (result is none) == throws.is_empty()
  claim if result is some(highest) {
    highest < throws.size and every beat, height in throws {
      (time, longest) =
        (air_time(pace.beats(), beat, height), air_time(pace.beats(), highest, throws[highest]))
      is_at_most(time, longest) and (beat >= highest or not is_at_most(longest, time))
    }
  }

  var highest: Size = 0, longest = flight_of(pace, 0, try throws.first())
  for beat, height in throws {
    invariant highest <= beat and highest < throws.size
    invariant longest.over.value() == air_time(pace.beats(), highest, throws[highest]).over
    invariant longest.under.value() == air_time(pace.beats(), highest, throws[highest]).under
    invariant every earlier in 0..beat {
      (time, top) = (
        air_time(pace.beats(), earlier, throws[earlier]),
        air_time(pace.beats(), highest, throws[highest]),
      )
      is_at_most(time, top) and (earlier >= highest or not is_at_most(top, time))
    }

    flight = flight_of(pace, beat, height)
    if flight.over.mul(longest.under).compare(longest.over.mul(flight.under)) > 0 {
      highest = beat
      longest = flight
    }
  }

  highest
}
