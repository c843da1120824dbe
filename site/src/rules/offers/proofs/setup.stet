part of setup

// These are the paces of two routines that are just as long.
pub spec fn keeps_up(slow: Beats, fast: Beats) -> Bool {
  slow.opening.size == fast.opening.size
    and slow.lap.size == 1
    and fast.lap.size == 1
    and slow.lap[0] <= fast.lap[0]
    and every beat, tempo in slow.opening { tempo <= fast.opening[beat] }
}

// Clips that are no slower have the same throws, and no beat of theirs is slower.
pub proof fn beats_no_slower(clips: [Clip], room: Room, others: [Clip], other_room: Room) {
  require is_no_slower(clips, room, others, other_room) and room.tempo <= other_room.tempo
  claim track_throws(others) == track_throws(clips)
  claim keeps_up(track_pace(clips, room), track_pace(others, other_room))
  decreases clips.size

  if clips.is_empty() { return }
  last = clips.size - 1
  beats_no_slower(clips[..last], room, others[..last], other_room)
}
