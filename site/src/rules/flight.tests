import ./plain { plain_has_spare, plain_peak_mm }
import ./room { min_tempo }
import ./samples { bedroom, written }

fn hits_in(text: Str, room: Room = bedroom) -> List<Size> {
  ceiling_hits(room, written(text).pace(room), written(text).throws())
}

fn highest_in(text: Str) -> Size? {
  highest_beat(written(text).pace(bedroom), written(text).throws())
}

expect ceiling_hits(bedroom, Pace { lap: [240] }, [6, 3, 0, 5, 7]) == [0, 4]
expect hits_in("3x4@120 531x2") == []
expect hits_in("531x2 3x4@120") == [3]
expect hits_in("3x6 4_612x2@288 2_3x4") == [10]
expect hits_in("3x6 4_612x2@289 2_3x4") == []

test "a link has its pattern's tempo, and the last tempo goes on after the end" {
  expect hits_in("3x2 4_51x1@151") == [2, 3]
  expect hits_in("6x1@265") == [] and hits_in("6x1@265 3x1") == [0]
}

// Three beats at 230 and 0.7 of one at 120 are 1.1326 s, in which a ball rises 1.573 m.
expect peak_mm(bedroom, written("531x2 3x4@120").pace(bedroom), 3, 5) == 960 + 1573 + 45

// A 1 is in the air for 0.25 s of its own beat, however fast the next is.
expect peak_mm(bedroom, Pace { opening: [120], lap: [400] }, 0, 1) == 960 + 76 + 45

// Three beats at 120 and 1.7 at 204 are exactly 2 s, which is a rise of 4.905 m.
test "a ball that only just touches the ceiling is a hit, through several tempos too" {
  pace = Pace { opening: [120, 120, 120], lap: [204] }
  expect not clears(Room { ceiling_cm: 585, stature_cm: 150 }, pace, 0, 6)
  expect clears(Room { ceiling_cm: 584, stature_cm: 148 }, pace, 0, 6)
}

// A 6 at 141 is in the air for exactly 2 s too. The lower room has 2 mm less.
test "exactly 10 cm is enough to spare, at one tempo or through several" {
  pace = each(Pace { lap: [141] }, Pace { opening: [120, 120, 120], lap: [204] })
  expect has_margin(Room { ceiling_cm: 595, stature_cm: 150 }, pace, 0, 6, :ten_cm)
  expect not has_margin(Room { ceiling_cm: 596, stature_cm: 152 }, pace, 0, 6, :ten_cm)
}

test "the highest throw is the one that's longest in the air, and the earliest in a tie" {
  expect highest_in("") is none
  expect highest_in("6x1@400 3x4@400 4x1@120") == 5
  expect highest_in("3x2 531x2") == 2 and highest_in("20x2") == 0

  // 1 / 120 + 1 / 360 is the same as 2 / 180.
  expect highest_in("4x1@120 0x1@360 0x1 4x1@180 0x1@180 0x1") == 0
  expect highest_in("4x1@180 0x1@180 0x1 4x1@120 0x1@360 0x1") == 0
}

test "heights agree with plain physics, whatever the tempos" (
  room: Room,
  tempos: [Tempo; 15],
  height: Height,
) {
  pace = Pace { opening: [min_tempo] + tempos[..14], lap: [tempos[14]] }
  expected = plain_peak_mm(room, tempos, height)
  expect -0.001 < expected - F64(peak_mm(room, pace, 1, height)) < 1.001
  expect clears(room, pace, 1, height) == (peak_mm(room, pace, 1, height) < 10 * room.ceiling_cm)
  expect has_margin(room, pace, 1, height, :ten_cm) == plain_has_spare(room, tempos, height)
}
