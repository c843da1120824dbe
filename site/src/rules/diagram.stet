// The timeline's picture of some throws: an arc from each to its landing. Lengths are in pixels.
import ./room { Room, flight_tenths }
import ./timing { Balls, Height, accept, fault_at }

pub const beat_width = 38
pub const sky_height = 104.0

pub fn beat_x(beat: F64) -> F64 { (beat + 0.5) * F64(beat_width) }

pub fn beat_at(x: F64) -> Int { (x / F64(beat_width)).floor().to_int_clamped(-1, 1_000_000) }

pub data Arc {
  key beat: Int,
  height: Height,
  // From the first fault on, there's no telling which ball is which.
  ball: Int?,
  is_faulty: Bool,
  // How many earlier throws land on the same beat.
  stacked_on: Int,
}

pub fn Arc.landing(self) -> Int { @beat + @height }

// There's one for every beat, even if its throw is a 0.
pub fn arcs_of(balls: Balls, throws: [Height]) -> List<Arc> {
  accepted = accept(balls, throws).throws.size
  var due = Map<Int, Int>(), landed = Map<Int, Int>(), arcs = List<Arc>()
  for ball in 0..balls { due[ball] = ball }
  for beat, height in throws {
    ball = if beat < accepted { due.get(beat).map(it => it) } else { none }
    if ball is some(thrown) { due[beat + height] = thrown }
    stacked_on = landed.get(beat + height) else 0
    landed[beat + height] = stacked_on + 1
    is_faulty = fault_at(balls, throws, beat) is not none
    arcs.push(Arc { beat, height, ball, is_faulty, stacked_on })
  }

  arcs
}

// Arcs are as tall as their flights are long, which keeps low throws readable beside high ones.
pub data Scale { top_tenths: Int }

// It leaves room for a throw that's higher than any of these.
pub fn scale_for(throws: [Height]) -> Scale {
  Scale { top_tenths: flight_tenths(max(throws.max() else 0, 5)) + 12 }
}

fn Scale.pixels(self, tenths: F64) -> F64 { tenths * sky_height / F64(@top_tenths) }

// A 2 doesn't fly, but it still needs a low arc to show where it goes.
pub fn Scale.rise(self, height: Height) -> F64 {
  @pixels(if height == 2 { 7.0 } else { F64(flight_tenths(height)) })
}

// Just the arcs of throws that would hit the ceiling reach this. It's none if it's out of sight.
pub fn Scale.ceiling(self, room: Room) -> F64? {
  rise = @pixels(room.tenths_to_ceiling())
  if rise <= sky_height { rise } else { none }
}
