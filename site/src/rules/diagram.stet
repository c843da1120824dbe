// The timeline's picture of some throws: an arc from each to its landing. Lengths are in pixels.
import ./flight { clears, flight_seconds }
import ./pace { Pace }
import ./room { Room, flight_tenths }
import ./timing { Balls, Height, accept, fault_at }

pub const beat_width = 38
pub const sky_height = 104.0

pub fn beat_x(beat: F64) -> F64 { (beat + 0.5) * F64(beat_width) }

pub fn beat_at(x: F64) -> Int { (x / F64(beat_width)).floor().to_int_clamped(-1, 1_000_000) }

pub data Arc {
  key beat: Int,
  height: Height,
  // From the first fault on, there's no telling which ball is which.
  ball: Int?,
  is_faulty: Bool,
  is_too_high: Bool,
  // How long it's in the air, in tenths of a beat at the room's tempo.
  tenths: F64,
  // How many earlier throws land on the same beat.
  stacked_on: Int,
}

pub fn Arc.landing(self) -> Int { @beat + @height }

// There's one for every beat, even if its throw is a 0.
pub fn arcs_of(balls: Balls, throws: [Height], pace: Pace, room: Room) -> List<Arc> {
  accepted = accept(balls, throws).throws.size
  var due = Map<Int, Int>(), landed = Map<Int, Int>(), arcs = List<Arc>()
  for ball in 0..balls { due[ball] = ball }
  for beat, height in throws {
    ball = if beat < accepted { due.get(beat).map(it => it) } else { none }
    if ball is some(thrown) { due[beat + height] = thrown }
    stacked_on = landed.get(beat + height) else 0
    landed[beat + height] = stacked_on + 1
    is_faulty = fault_at(balls, throws, beat) is not none
    is_too_high = not clears(room, pace, beat, height)
    tenths = flight_seconds(pace, beat, height) * F64(room.tempo) / 6.0
    arcs.push(Arc { beat, height, ball, is_faulty, is_too_high, tenths, stacked_on })
  }

  arcs
}

// Arcs are as tall as their flights are long, which keeps low throws readable beside high ones.
pub data Scale { top_tenths: F64 }

// It leaves room for a throw that's higher than any of these.
pub fn scale_for(arcs: [Arc]) -> Scale {
  Scale {
    top_tenths: max(arcs.map(arc => arc.tenths).max() else 0.0, F64(flight_tenths(5))) + 12.0,
  }
}

fn Scale.pixels(self, tenths: F64) -> F64 { tenths * sky_height / @top_tenths }

// A 2 doesn't fly, but it still needs a low arc to show where it goes.
pub fn Scale.rise(self, arc: Arc) -> F64 {
  @pixels(if arc.height == 2 { 7.0 } else { arc.tenths })
}

// Just the arcs of throws that would hit the ceiling reach this. It's none if it's out of sight.
pub fn Scale.ceiling(self, room: Room) -> F64? {
  rise = @pixels(room.tenths_to_ceiling())
  if rise <= sky_height { rise } else { none }
}
