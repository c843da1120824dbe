// Where the hands and the balls are at any moment of a show. Times are in beats, and places are in
// centimeters from the floor between the juggler's feet. She's seen as in a mirror, so the right
// hand, which throws on the even beats, is on the right.
import math { pi }
import ./flight { flight_seconds }
import ./pace { Pace, beat_of }
import ./room { Room, ball_radius_mm, flight_tenths, gravity_mm }
import ./show { Show, Toss }
import ./timing { Height }

pub const ball_radius = F64(ball_radius_mm) / 10.0

// A hand throws from near the middle and catches further out.
const throwing_x = 11.0
const catching_x = 33.0

// In centimeters a second, each second.
const gravity = F64(gravity_mm) / 10.0

const usual_dwell = 1.3
const trail_beats = 0.7

pub data Point { x: F64, y: F64 }

// The last stretch of a ball's path, by its start and its middle.
pub data Trail { height: Height, tail: Point, middle: Point }

pub data Ball { at: Point, trail: Trail? = none }
pub data Pose { right_hand: Point, left_hand: Point, balls: List<Ball>, has_dropped: Bool }

// If `ends_in_drop`, she stops at the end of the show, and lets the balls that are in the air fall.
pub data Performance { show: Show, pace: Pace, room: Room, ends_in_drop: Bool = false }

pub fn Performance.pose(self, time: F64) -> Pose {
  tosses = @show.tosses(beat_of(time))
  Pose {
    right_hand: @hand(0, time),
    left_hand: @hand(1, time),
    balls: tosses.map(toss => @ball(toss, tosses, time)),
    has_dropped: @ends_in_drop and time >= F64(@show.opening.size),
  }
}

// The last beat on which a ball lands, if the show doesn't loop.
pub fn Performance.last_landing(self) -> Int {
  @show.tosses(@show.opening.size).map(toss => toss.landing()).max() else 0
}

// How many whole laps she has done by this time.
pub fn Performance.laps_done(self, time: F64) -> Int {
  if @show.lap.is_empty() { return 0 }
  max(beat_of(time) - @show.opening.size, 0) / @show.lap.size
}

// The same moment in the first lap, if the show loops.
pub fn Performance.first_lap_time(self, time: F64) -> F64 {
  time - F64(@laps_done(time) * @show.lap.size)
}

fn side(beat: Int) -> F64 {
  if beat.floor_mod(2) == 0 { 1.0 } else { -1.0 }
}

fn flight_beats(height: Height) -> F64 { F64(flight_tenths(height)) / 10.0 }

fn Performance.hand_level(self) -> F64 { F64(@room.hand_mm()) / 10.0 }

// The first beat, from this one on, that's the same hand's as `own_beat`.
fn next_turn(own_beat: Int, beat: Int) -> Int { beat + (beat + own_beat).floor_mod(2) }

// The time at which the hand that throws on this beat stops moving.
fn Performance.stops_at(self, own_beat: Int) -> F64? {
  if not @show.lap.is_empty() { return none }
  if @ends_in_drop { return F64(@show.opening.size) }
  F64(next_turn(own_beat, @last_landing())) - usual_dwell
}

// The hand that throws on `own_beat` goes round an oval: out over the top while it's empty, and
// back underneath with the ball.
fn Performance.hand(self, own_beat: Int, time: F64) -> Point {
  starts_at = F64(own_beat.floor_mod(2)) - usual_dwell
  now = min(max(time, starts_at), @stops_at(own_beat) else max(time, starts_at))
  turn = next_turn(own_beat, beat_of(now) + 1)
  dwell = if @show.throw_at(turn - 1) == 1 { 1.0 - flight_beats(1) } else { usual_dwell }
  since_catch = now - (F64(turn) - dwell)
  angle = pi * since_catch / if since_catch < 0.0 { 2.0 - dwell } else { dwell }
  depth = if since_catch < 0.0 { 5.0 } else { 9.0 * dwell }
  reach = (catching_x + throwing_x + (catching_x - throwing_x) * angle.cos()) / 2.0
  Point { x: side(own_beat) * reach, y: @hand_level() - depth * angle.sin() }
}

fn Performance.is_held(self, toss: Toss, time: F64) -> Bool {
  caught_at = F64(toss.beat) + flight_beats(toss.height)
  is_missed = @ends_in_drop and caught_at > F64(@show.opening.size)
  flight_tenths(toss.height) == 0 or (time >= caught_at and not is_missed)
}

fn Performance.ball(self, toss: Toss, tosses: [Toss], time: F64) -> Ball {
  if @is_held(toss, time) { return Ball { at: @in_hand(toss, tosses, time) } }

  // The tempo may change under a ball, so its flight is worked out in seconds.
  thrown = F64(toss.beat)
  elapsed = @pace.seconds(thrown, time)
  to_floor = @seconds_to_floor(toss)
  if elapsed >= to_floor { return Ball { at: @in_air(toss, to_floor) } }

  tail = @pace.seconds(thrown, max(time - trail_beats, thrown))
  Ball {
    at: @in_air(toss, elapsed),
    trail: Trail {
      height: toss.height,
      tail: @in_air(toss, tail),
      middle: @in_air(toss, (tail + elapsed) / 2.0),
    },
  }
}

// At the start and the finish a hand has several balls, and those that wait sit behind the next.
fn Performance.in_hand(self, toss: Toss, tosses: [Toss], time: F64) -> Point {
  turn = toss.landing()
  ahead = tosses.count(
    other => other.landing() < turn
      and side(other.landing()) == side(turn)
      and @is_held(other, time)
  )

  hand = @hand(turn, time)
  Point {
    x: hand.x + side(turn) * 1.5 * ball_radius * F64((ahead + 1) / 2),
    y: hand.y + 1.3 * ball_radius * F64(ahead / 2) + 0.4 * ball_radius * F64(ahead % 2),
  }
}

fn Performance.in_air(self, toss: Toss, elapsed: F64) -> Point {
  flight = flight_seconds(@pace, toss.beat, toss.height)
  from = side(toss.beat) * throwing_x
  to = side(toss.landing()) * catching_x
  Point {
    x: from + (to - from) * elapsed / flight,
    y: @hand_level() + gravity * elapsed * (flight - elapsed) / 2.0,
  }
}

fn Performance.seconds_to_floor(self, toss: Toss) -> F64 {
  rising = flight_seconds(@pace, toss.beat, toss.height) / 2.0
  rising + (rising * rising + 2.0 * (@hand_level() - ball_radius) / gravity).sqrt()
}
