// How high each throw goes at one steady tempo, and whether it fits under the ceiling.
//
// A ball spends 1.3 of its beats in the hand, and the rest in the air. In t seconds of flight it
// rises by g t² / 8. The exceptions are a 1, which is passed across in half a beat, and a 2, which
// is simply held. Lengths are whole millimeters, so that no verdict depends on rounding.
import json { Json }
import ./timing { Height, max_height }

pub const min_tempo = 120
pub const max_tempo = 400
pub const ball_radius_mm = 45
pub const gravity_mm = 9810

// Beats a minute.
pub type Tempo = Int where min_tempo <= it <= max_tempo
pub type CeilingCm = Int where 200 <= it <= 600
pub type StatureCm = Int where 120 <= it <= 195

pub data Room {
  ceiling_cm: CeilingCm = 240,
  stature_cm: StatureCm = 160,
  is_kneeling: Bool = false,
  tempo: Tempo = 230,
}

pub Room is Json

// The height above the floor at which a ball is thrown and caught. That's about the elbow's.
pub fn Room.hand_mm(self) -> Int {
  @stature_cm * if @is_kneeling { 4 } else { 6 }
}

// How long a throw is in the air, in tenths of a beat.
pub table flight_tenths(height: Height) -> Int {
  0 or 2 => 0
  1      => 5
  else   => 10 * height - 13
}

// How far above the floor the top of the ball gets, rounded down.
pub fn Room.peak_mm(self, height: Height) -> Int {
  // The flight takes this many seconds, divided by the tempo.
  time = 6 * flight_tenths(height)
  @hand_mm() + ball_radius_mm + gravity_mm * time * time / (8 * @tempo * @tempo)
}

// This is the physics with nothing rounded: the ball's rise is less than the space that it has.
pub spec fn stays_under_ceiling(room: Room, height: Height) -> Bool {
  tenths = if height == 1 { 5 } else if height <= 2 { 0 } else { 10 * height - 13 }
  space = 10 * room.ceiling_cm - (if room.is_kneeling { 4 } else { 6 }) * room.stature_cm - 45
  9810 * (6 * tenths) * (6 * tenths) < 8 * room.tempo * room.tempo * space
}

pub fn Room.fits(self, height: Height) -> Bool {
  claim result == stays_under_ceiling(self, height)

  @peak_mm(height) < 10 * @ceiling_cm
}

// How far a ball can rise before it touches the ceiling.
pub fn Room.space_mm(self) -> Int { 10 * @ceiling_cm - @hand_mm() - ball_radius_mm }

// The length of a flight that would just touch the ceiling.
pub fn Room.tenths_to_ceiling(self) -> F64 {
  F64(@tempo) / 6.0 * (8.0 * F64(@space_mm()) / F64(gravity_mm)).sqrt()
}

// The highest throw that fits. Every lower one does too.
pub fn Room.highest_throw(self) -> Height {
  claim every height in 0..=result { stays_under_ceiling(self, height) }
  claim every height in result + 1..=max_height { not stays_under_ceiling(self, height) }

  var height: Height = 0
  while height < max_height and @fits(height + 1) { height += 1 }
  height
}
