part of looping

// Each clip starts after those before it, so no two share a beat.
proof fn starts_in_order(routine: Routine) {
  claim every later in 0..=routine.clips.size {
    every index in 0..later { start_of(routine, index) < start_of(routine, later) }
  }
}
