// How numbers are put to the reader.
import ../rules/pattern { spell }
import ../rules/routine { Clip }

// Such as "441 × 2", or "441 × 2 at 150" if it has its own tempo.
pub fn repeats_and_tempo(clip: Clip) -> Text {
  tempo = if clip.tempo is some(own) { " at {own}" } else { "" }
  "{spell(clip.pattern)} × {clip.repeats}{tempo}"
}

pub fn meters(cm: Int) -> Text { "{cm / 100}.{(cm % 100).zero_pad(2)} m" }

pub fn seconds(time: F64) -> Text { "{time.to_fixed(1)} s" }

// The code counts beats from 0, and people count them from 1.
pub fn beat_number(beat: Int) -> Int { beat + 1 }

pub table Hand | initial: Str {
  right        | "R"
  left         | "L"
}

pub fn hand_of(beat: Int) -> Hand {
  if beat % 2 == 0 { :right } else { :left }
}

expect meters(205) == "2.05 m"
