const hurrying = Pace { opening: [120, 120, 240], lap: [300, 400] }

expect [-2, 0, 2, 3, 4, 5].map(beat => hurrying.at(beat)) == [120, 120, 240, 300, 400, 300]
expect (hurrying.seconds(-1.0, 4.5) - (1.5 + 0.25 + 0.2 + 0.075)).abs() < 1e-9
expect hurrying.later(1.5, 0.375) == 2.5

test "the clock takes just as long to get anywhere as the beats do" (
  pace: Pace,
  start: u8,
  milliseconds: u16,
) {
  (time, seconds) = (F64(start) / 10.0 - 2.0, F64(milliseconds) / 1000.0)
  expect (pace.seconds(time, pace.later(time, seconds)) - seconds).abs() < 1e-6
}
