// The arithmetic of flights' times, which the lemmas in flight.stet beside this rest on.
part of flight

// At one tempo, the beats' times add up to the flight's tenths at that tempo.
proof fn steady_time(pace: Beats, beat: Int, tenths: Int, count: Int, tempo: Tempo) {
  require 0 <= count and 0 <= tenths and 10 * (count - 1) < tenths
  require every flown in 0..count { tempo_on(pace, beat + flown) == tempo }
  claim numerator(pace, beat, tenths, count) * tempo
    == 6 * min(tenths, 10 * count) * denominator(pace, beat, count)
  decreases count

  if count == 0 { return }
  steady_time(pace, beat, tenths, count - 1, tempo)
  prove tempo_on(pace, beat + count - 1) == tempo
  multiply_both_sides(
    numerator(pace, beat, tenths, count - 1) * tempo,
    60 * (count - 1) * denominator(pace, beat, count - 1),
    tempo,
  )
}

// Beat by beat, faster tempos give a flight that's no longer.
proof fn faster_time(slow: Beats, fast: Beats, beat: Int, tenths: Int, count: Int) {
  require 0 <= count and 10 * (count - 1) < tenths
  require every flown in 0..count { tempo_on(slow, beat + flown) <= tempo_on(fast, beat + flown) }
  claim numerator(fast, beat, tenths, count) >= 0
  claim numerator(fast, beat, tenths, count) * denominator(slow, beat, count)
    <= numerator(slow, beat, tenths, count) * denominator(fast, beat, count)
  decreases count

  if count == 0 { return }
  last = count - 1
  faster_time(slow, fast, beat, tenths, last)
  sum_keeps_order(
    Seconds { over: numerator(fast, beat, tenths, last), under: denominator(fast, beat, last) },
    Seconds { over: numerator(slow, beat, tenths, last), under: denominator(slow, beat, last) },
    6 * min(tenths - 10 * last, 10),
    tempo_on(fast, beat + last),
    tempo_on(slow, beat + last),
  )
}

// If a is at most b, then a + part / fast is at most b + part / slow.
proof fn sum_keeps_order(a: Seconds, b: Seconds, part: Int, fast: Int, slow: Int) {
  require a.under > 0 and b.under > 0 and is_at_most(a, b) and part >= 0 and 0 < slow <= fast
  claim (a.over * fast + a.under * part) * (b.under * slow)
    <= (b.over * slow + b.under * part) * (a.under * fast)
}

// If any of those beats is really slower, the flight is really longer.
proof fn slower_time(slow: Beats, fast: Beats, beat: Int, tenths: Int, count: Int) {
  require 0 <= count and 10 * (count - 1) < tenths
  require every flown in 0..count { tempo_on(slow, beat + flown) <= tempo_on(fast, beat + flown) }
  require any flown in 0..count { tempo_on(slow, beat + flown) < tempo_on(fast, beat + flown) }
  claim numerator(fast, beat, tenths, count) * denominator(slow, beat, count)
    < numerator(slow, beat, tenths, count) * denominator(fast, beat, count)
  decreases count

  last = count - 1
  if tempo_on(slow, beat + last) < tempo_on(fast, beat + last) {
    faster_time(slow, fast, beat, tenths, last)
  } else {
    slower_time(slow, fast, beat, tenths, last)
  }

  sum_is_less(
    Seconds { over: numerator(fast, beat, tenths, last), under: denominator(fast, beat, last) },
    Seconds { over: numerator(slow, beat, tenths, last), under: denominator(slow, beat, last) },
    6 * min(tenths - 10 * last, 10),
    tempo_on(fast, beat + last),
    tempo_on(slow, beat + last),
  )
}

proof fn sum_is_less(a: Seconds, b: Seconds, part: Int, fast: Int, slow: Int) {
  require a.under > 0 and b.under > 0 and is_at_most(a, b) and part > 0 and 0 < slow <= fast
  require slow < fast or not is_at_most(b, a)
  claim (a.over * fast + a.under * part) * (b.under * slow)
    < (b.over * slow + b.under * part) * (a.under * fast)
}

// A flight that's no longer than one which leaves the margin leaves it too.
proof fn shorter_fits(a: Seconds, b: Seconds, space: Int, margin: Margin) {
  require a.over >= 0 and a.under > 0 and b.under > 0 and is_at_most(a, b)
  require rises_within(b, space, margin)
  claim rises_within(a, space, margin)

  (left, right) = (a.over * b.under, b.over * a.under)
  product_grows(left, left, right, right)
  allowed = if margin == :ten_cm { space - 100 } else { space }
  scaling_keeps_order(
    9810 * (b.over * b.over),
    8 * allowed * (b.under * b.under),
    a.under * a.under,
  )
}

proof fn same_time(pace: Beats, beat: Int, other: Beats, at: Int, tenths: Int, count: Int) {
  require every flown in 0..count { tempo_on(pace, beat + flown) == tempo_on(other, at + flown) }
  claim numerator(pace, beat, tenths, count) == numerator(other, at, tenths, count)
  claim denominator(pace, beat, count) == denominator(other, at, count)
  decreases max(count, 0)

  if count > 0 { same_time(pace, beat, other, at, tenths, count - 1) }
}
