// At 240 beats a minute a 5 flies for 3.7 beats, or 0.925 s, and so rises 9.81 × 0.925² / 8 = 1.049
// m.
const brisk = Room { tempo: 240 }

expect brisk.peak_mm(5) == 960 + 1049 + 45
expect (Room { ..brisk, is_kneeling: true }).peak_mm(5) == 640 + 1049 + 45
expect brisk.peak_mm(2) == 960 + 45
expect brisk.highest_throw() == 5

test "a ball that only just touches the ceiling is a hit" {
  expect (Room { ..brisk, ceiling_cm: 206 }).fits(5)
  expect not (Room { ..brisk, ceiling_cm: 206, stature_cm: 161 }).fits(5)
}

expect (Room { ceiling_cm: 200, stature_cm: 195, tempo: 120 }).highest_throw() == 2
expect (Room { ceiling_cm: 600, is_kneeling: true, tempo: 400 }).highest_throw() == max_height
