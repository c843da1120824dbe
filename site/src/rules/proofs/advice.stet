part of advice

// The track up to the clip's end is the start of the throws that the link was checked with.
proof fn linking_is_safe(linked: Routine, index: Size, next: [Height], room: Room) {
  require index < linked.clips.size

  spec clip = linked.clips[index]
  spec before = track_throws(linked.clips[..index])

  require leads_with(next, clip)
  require is_safe_link(linked.balls, before, clip.link, next)
  require has_low_link(linked, index, room)

  claim is_safely_linked(linked, index, room)

  throws = track_throws(linked.clips[..index + 1])
  prove throws == (before + clip.link + next)[..throws.size]
  prove is_juggleable(linked.balls, throws)
}

proof fn gets_through_fewer(routine: Routine, fewer: Int, count: Int) {
  require 0 <= fewer <= count <= routine.clips.size
  claim if gets_through(routine, count) { gets_through(routine, fewer) }

  if fewer < count { splits_at(routine.clips[..count], fewer) }
}
