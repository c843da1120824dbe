// Patterns to pick from, and a first routine for each number of balls.
import ./notation { read_routine }
import ./pattern { is_pattern, read_throws }
import ./routine { Routine, Throws }
import ./timing { Balls, Height }

pub data Trick { key pattern: Throws, name: Text }

fn trick(spelling: Str, name: Str) -> Trick {
  Trick { pattern: read_throws(spelling) else panic("{spelling} is misspelled"), name }
}

const tricks: List<Trick> = [
  trick("31", "Little shower"),
  trick("40", "Two in one hand"),
  trick("330", "Throw, throw, gap"),
  trick("312", "Throw, pass, hold"),
  trick("411", "Up and shuffle"),
  trick("501", "High and across"),
  trick("3", "Cascade"),
  trick("423", "The W"),
  trick("441", "Half box"),
  trick("531", "Tower"),
  trick("51", "Shower"),
  trick("42", "Two and hold"),
  trick("522", "Slow cascade"),
  trick("55500", "Flash"),
  trick("50505", "Snake"),
  trick("4440", "Fountain with a gap"),
  trick("612", "See-saw"),
  trick("60", "Three in one hand"),
  trick("711", "Rocket"),
  trick("4", "Fountain"),
  trick("53", "Half shower"),
  trick("534", "Weave"),
  trick("552", "Throw, throw, hold"),
  trick("5551", "Three and a pass"),
  trick("633", "One up"),
  trick("71", "Shower"),
  trick("7531", "Tower"),
  trick("5", "Cascade"),
  trick("64", "Three and two"),
  trick("645", "Weave"),
  trick("744", "One up"),
  trick("66661", "Four and a pass"),
  trick("91", "Shower"),
  trick("97531", "Tower"),
  trick("6", "Fountain"),
  trick("75", "Half shower"),
  trick("756", "Weave"),
  trick("b1", "Shower"),
  trick("b97531", "Tower"),
  trick("7", "Cascade"),
  trick("86", "Four and three"),
  trick("867", "Weave"),
  trick("966", "One up"),
  trick("db97531", "Tower"),
]

pub fn tricks_for(balls: Balls) -> List<Trick> {
  tricks.filter(known => is_pattern(balls, known.pattern))
}

pub fn name_of(balls: Balls, throws: [Height]) -> Text {
  if not is_pattern(balls, throws) { return "One-off" }
  tricks.first_where(known => known.pattern == throws)?.name else "Your pattern"
}

table starter_text(balls: Balls) -> Str {
  2    => "330x2 31x4 312x2 3_40x3"
  3    => "3x6 441x2 4_51x3 2_531x2 3x4"
  4    => "4x8 53x3 534x2 552x2 4x4"
  5    => "5x10 645x3 5x6"
  6    => "6x12 75x4 6x6"
  else => "7x14 867x2 7x7"
}

pub fn starter(balls: Balls) -> Routine {
  read_routine(balls, starter_text(balls)) else panic("a starter is misspelled")
}
