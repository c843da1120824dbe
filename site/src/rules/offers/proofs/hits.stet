part of hits

// Kneeling either mends the first hit or leaves it the first.
proof fn mending_carries(now: Setup, kneeling: Setup, after: Setup) {
  require only_eases(now, kneeling) and mends_first_hit(kneeling, after)
  claim mends_first_hit(now, after)

  easing_is_harmless(now, kneeling)
  easing_is_harmless(kneeling, after)
  prove every beat in 0..track_throws(now.routine.clips).size {
    if fits_on(now, beat) { fits_on(kneeling, beat) }
  }

  prove every beat in 0..track_throws(now.routine.clips).size {
    if fits_on(kneeling, beat) { fits_on(after, beat) }
  }
}
