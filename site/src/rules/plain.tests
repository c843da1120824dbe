// Slow, plain models that several modules' tests compare with. Each repeats a rule on purpose, so
// never merge one with the code that it checks.
import ./room { Room, Tempo }
import ./routine { Routine }
import ./timing { Accepted, Balls, Height, can_juggle }

// How high the top of the ball gets, by README.md's physics, in floats and a tenth of a beat at a
// time.
pub fn plain_peak_mm(room: Room, tempos: [Tempo], height: Height) -> F64 {
  var seconds = 0.0
  for tenth in 0..if height == 1 { 5 } else if height >= 3 { 10 * height - 13 } else { 0 } {
    seconds += 6.0 / F64(tempos[min(tenth / 10, tempos.size - 1)])
  }

  hands = F64(room.stature_cm) * if room.is_kneeling { 4.0 } else { 6.0 }
  hands + 45.0 + 9810.0 * seconds * seconds / 8.0
}

// A float can fall just short of a ceiling that the ball exactly touches.
pub fn plain_fits(room: Room, tempos: [Tempo], height: Height) -> Bool {
  plain_peak_mm(room, tempos, height) < F64(10 * room.ceiling_cm) - 1e-9
}

pub fn plain_has_spare(room: Room, tempos: [Tempo], height: Height) -> Bool {
  F64(10 * room.ceiling_cm) - plain_peak_mm(room, tempos, height) >= 100.0 - 1e-9
}

// The tempo of each of a routine's beats.
pub fn plain_tempos(routine: Routine, room: Room) -> List<Tempo> {
  routine.clips.flat_map(clip => clip.throws().map(_ => clip.tempo else room.tempo))
}

// How many beats from now each ball is due, in order.
pub type Due = List<Int>

pub fn plain_throw(due: Due, height: Int) -> Due? {
  if due.has(0) != (height > 0) or (height > 0 and due.has(height)) { return none }
  due.map(beat => if beat == 0 { height - 1 } else { beat - 1 }).sorted()
}

pub fn plain_throws(start: Due, throws: [Height]) -> Due? {
  var due = start
  for height in throws { due = try plain_throw(due, height) }
  due
}

pub fn due_after(balls: Balls, throws: [Height]) -> Due {
  plain_throws(List.filled_by(balls, ball => ball), throws) else panic("that can't be juggled")
}

pub const low_heights: List<Height> = [0, 1, 2, 3, 4, 5, 6]

// Tries every run of throws that can be juggled, a beat longer each time.
pub fn plain_runs(
  before: Accepted,
  room: Room,
  will_do: fn([Height]) -> Bool,
) -> List<List<Height>> {
  var runs: List<List<Height>> = [[]]
  for _ in 0..=6 {
    links = runs.filter(run => will_do(run))
    if not links.is_empty() { return links }
    runs = runs
      .flat_map(run => low_heights.map(height => run + [height]))
      .filter(run => run.all(height => room.fits(height)))
      .filter(run => can_juggle(before.balls, before.throws + run))
  }

  []
}

pub fn effort(link: [Height]) -> Int { link.sum(height => height * height) }
