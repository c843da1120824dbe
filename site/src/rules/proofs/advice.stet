part of advice

// The track up to the clip's end is the start of the throws that the link was checked with.
proof fn linking_keeps_balls(linked: Routine, index: Size, next: [Height]) {
  require index < linked.clips.size

  spec clip = linked.clips[index]
  spec before = track_throws(linked.clips[..index])

  require leads_with(next, clip)
  require is_safe_link(linked.balls, before, clip.link, next)

  claim keeps_balls(linked.balls, track_throws(linked.clips[..index + 1]))

  throws = track_throws(linked.clips[..index + 1])
  prove throws == (before + clip.link + next)[..throws.size]
}

proof fn gets_through_fewer(routine: Routine, fewer: Int, count: Int) {
  require 0 <= fewer <= count <= routine.clips.size
  claim if gets_through(routine, count) { gets_through(routine, fewer) }

  if fewer < count { splits_at(routine.clips[..count], fewer) }
}

// Every new link is in a clip that she gets through, and so comes before the one that's at fault.
proof fn relinking_goes_on(
  routine: Routine,
  linked: Routine,
  next: Routine,
  index: Size,
  room: Room,
) {
  require is_relinked(routine, linked, room) and index < linked.clips.size
  require not gets_through(linked, index + 1) and next.balls == linked.balls
  require next.clips.size == linked.clips.size
  require next.clips == linked.clips.with_item_at(index, Clip {
    ..linked.clips[index],
    link: next.clips[index].link,
  })

  require is_safely_linked(next, index, room)
  require every at, clip in next.clips {
    clip.link == routine.clips[at].link or has_low_link(next, at, room)
  }

  claim is_relinked(routine, next, room)

  prove every at, clip in next.clips {
    clip.link == routine.clips[at].link or is_safely_linked(next, at, room)
  } by {
    if at != index and clip.link != routine.clips[at].link {
      if at > index { gets_through_fewer(linked, index + 1, at + 1) }
    }
  }
}
