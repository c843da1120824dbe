// What follows from the physics, for any throw at any tempos.
part of flight

// A flight at just one tempo takes its tenths at that tempo. So it fits exactly when it would in a
// room that had that tempo.
pub proof fn steady_flight(
  room: Room,
  pace: Beats,
  beat: Int,
  height: Height,
  margin: Margin,
  tempo: Tempo,
) {
  spec steady = Seconds { over: 6 * flight_tenths(height), under: tempo }

  require every flown in 0..beats_flown(height) { tempo_on(pace, beat + flown) == tempo }

  claim leaves_margin(room, pace, beat, height, margin)
    == rises_within(steady, room.space_mm(), margin)
  claim if margin == :any_gap {
    clears_ceiling(room, pace, beat, height) == stays_under_ceiling(Room { ..room, tempo }, height)
  }

  steady_time(pace, beat, flight_tenths(height), beats_flown(height), tempo)
  (time, space) = (air_time(pace, beat, height), room.space_mm())
  if rises_within(time, space, margin) { shorter_fits(steady, time, space, margin) }
  if rises_within(steady, space, margin) { shorter_fits(time, steady, space, margin) }
}

// Once the laps have begun, a throw fits in any of them exactly when it does in the first.
pub proof fn every_lap_alike(room: Room, pace: Beats, beat: Int, height: Height, laps: Int) {
  require beat >= pace.opening.size and laps >= 0
  claim clears_ceiling(room, pace, beat + laps * pace.lap.size, height)
    == clears_ceiling(room, pace, beat, height)

  same_time(
    pace,
    beat,
    pace,
    beat + laps * pace.lap.size,
    flight_tenths(height),
    beats_flown(height),
  )
}

// All that matters about a throw's beat is the tempos from there on.
pub proof fn same_flight(
  room: Room,
  pace: Beats,
  beat: Int,
  other: Beats,
  at: Int,
  height: Height,
) {
  require every flown in 0..max_height {
    tempo_on(pace, beat + flown) == tempo_on(other, at + flown)
  }

  claim clears_ceiling(room, pace, beat, height) == clears_ceiling(room, other, at, height)

  same_time(pace, beat, other, at, flight_tenths(height), beats_flown(height))
}

// Neither speeding up nor kneeling ever makes a throw hit, or costs it its 10 cm.
pub proof fn faster_is_lower(
  room: Room,
  slow: Beats,
  roomier: Room,
  fast: Beats,
  beat: Int,
  height: Height,
  margin: Margin,
) {
  require room.space_mm() <= roomier.space_mm() and leaves_margin(room, slow, beat, height, margin)
  require every at in beat..beat + max_height { tempo_on(slow, at) <= tempo_on(fast, at) }
  claim leaves_margin(roomier, fast, beat, height, margin)

  faster_time(slow, fast, beat, flight_tenths(height), beats_flown(height))
  shorter_fits(air_time(fast, beat, height), air_time(slow, beat, height), room.space_mm(), margin)
}

// A throw goes higher exactly when a beat that it's in the air for has slowed down.
pub proof fn slower_is_higher(fast: Beats, slow: Beats, beat: Int, height: Height) {
  require every at in beat..beat + max_height { tempo_on(slow, at) <= tempo_on(fast, at) }
  claim goes_higher(fast, slow, beat, height) == any flown in 0..beats_flown(height) {
    tempo_on(slow, beat + flown) < tempo_on(fast, beat + flown)
  }

  if any flown in 0..beats_flown(height) {
    tempo_on(slow, beat + flown) < tempo_on(fast, beat + flown)
  } {
    slower_time(slow, fast, beat, flight_tenths(height), beats_flown(height))
  } else {
    // Every beat of the flight is as it was.
    same_time(slow, beat, fast, beat, flight_tenths(height), beats_flown(height))
  }
}

// A throw that fitted still does if it goes no higher, or has 10 cm to spare.
pub proof fn still_clears(room: Room, before: Beats, after: Beats, beat: Int, height: Height) {
  require clears_ceiling(room, before, beat, height)
  require not goes_higher(before, after, beat, height)
    or leaves_margin(room, after, beat, height, :ten_cm)
  claim clears_ceiling(room, after, beat, height)

  faster_time(after, after, beat, flight_tenths(height), beats_flown(height))
  if not goes_higher(before, after, beat, height) {
    shorter_fits(
      air_time(after, beat, height),
      air_time(before, beat, height),
      room.space_mm(),
      :any_gap,
    )
  }
}

// A throw that's out of reach hits on every beat of every routine.
pub proof fn reaches_nowhere(
  room: Room,
  is_kneeling: Bool,
  pace: Beats,
  beat: Int,
  height: Height,
) {
  require is_out_of_reach(room, height)
  claim not clears_ceiling(Room { ..room, is_kneeling }, pace, beat, height)

  (kneeling, fastest) =
    (Room { ..room, is_kneeling: true }, Beats { opening: [], lap: [max_tempo] })
  steady_flight(kneeling, fastest, beat, height, :any_gap, max_tempo)
  if clears_ceiling(Room { ..room, is_kneeling }, pace, beat, height) {
    faster_is_lower(Room { ..room, is_kneeling }, pace, kneeling, fastest, beat, height, :any_gap)
  }
}
