// The tempo of every beat, and so how long things take. Times are in beats from the first throw.
import ./room { Tempo }

pub type Tempos = List<Tempo> where it.size >= 1

// The tempos of the opening beats, and then those that are repeated forever.
pub data Pace { opening: List<Tempo> = [], lap: Tempos }

// A pace as claims see it, with no limit on its length.
pub spec data Beats { opening: [Tempo], lap: [Tempo] } where lap.size >= 1

pub spec fn Pace.beats(self) -> Beats { Beats { opening: @opening, lap: @lap } }

// She gets ready at the first beat's tempo.
pub spec fn tempo_on(pace: Beats, beat: Int) -> Tempo {
  if max(beat, 0) < pace.opening.size {
    pace.opening[max(beat, 0)]
  } else {
    pace.lap[(max(beat, 0) - pace.opening.size) % pace.lap.size]
  }
}

pub fn Pace.at(self, beat: Int) -> Tempo {
  claim result == tempo_on(@beats(), beat)

  from_start = max(beat, 0)
  if from_start < @opening.size { return @opening[from_start] }
  @lap[(from_start - @opening.size) % @lap.size]
}

// The tempos from one of the opening beats on.
pub fn Pace.from(self, beat: Size) -> Pace { Pace { ..self, opening: @opening[beat..] } }

pub fn beat_of(time: F64) -> Int { time.floor().to_int() else panic("the time isn't a number") }

// Beats at one tempo are timed together, so that rounding doesn't build up over them.
pub fn Pace.seconds(self, from: F64, to: F64) -> F64 {
  var total = 0.0, start = from, tempo = @at(beat_of(from))
  for beat in beat_of(from) + 1..=beat_of(to) {
    if @at(beat) == tempo { continue }
    total += 60.0 * (F64(beat) - start) / F64(tempo)
    start = F64(beat)
    tempo = @at(beat)
  }

  total + 60.0 * (to - start) / F64(tempo)
}

// The time that it is this many seconds later.
pub fn Pace.later(self, time: F64, seconds: F64) -> F64 {
  var now = time, left = seconds
  loop {
    beat = beat_of(now)
    beat_length = 60.0 / F64(@at(beat))
    rest_of_beat = (F64(beat + 1) - now) * beat_length
    if left < rest_of_beat { return now + left / beat_length }
    now = F64(beat + 1)
    left -= rest_of_beat
  }
}
