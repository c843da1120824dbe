part of slowing

// Slowing a clip slows its own beats. Any other that it slows comes after the end of the routine.
proof fn beats_slowed(clips: [Clip], index: Size, tempo: Tempo, room: Room) {
  require index < clips.size and tempo < clips[index].tempo_in(room)

  spec start = track_throws(clips[..index]).size
  spec end = start + clip_throws(clips[index]).size
  spec fast = track_pace(clips, room)
  spec slow = track_pace(retimed(clips, index, tempo), room)

  claim keeps_up(slow, fast) and fast.opening.size == track_throws(clips).size
  claim end <= fast.opening.size
  claim every beat in 0..fast.opening.size {
    (slow.opening[beat] < fast.opening[beat]) == (start <= beat < end)
  }

  claim slow.lap[0] == fast.lap[0] or end == fast.opening.size

  slower = retimed(clips, index, tempo)
  beats_no_slower(slower, room, clips, room)
  tempos_around(clips, index)
  tempos_around(slower, index)
  prove slower[..index] == clips[..index] and slower[index + 1..] == clips[index + 1..]
}

// When just these beats slow down, the throws in play are their own and those that go higher.
proof fn in_play_if_higher(fast: Beats, slow: Beats, during: Span, beat: Size, height: Height) {
  require keeps_up(slow, fast) and 0 <= during.start < during.end <= fast.opening.size
  require every at in 0..fast.opening.size {
    (slow.opening[at] < fast.opening[at]) == (during.start <= at < during.end)
  }

  require slow.lap[0] == fast.lap[0] or during.end == fast.opening.size
  require beat < fast.opening.size
  claim is_in_play(beat, height, during)
    == (during.has(beat) or goes_higher(fast, slow, beat, height))

  slower_is_higher(fast, slow, beat, height)
  prove tempo_on(slow, during.start) < tempo_on(fast, during.start)
}

// At any slower tempo, the need is met exactly when the clip's throws and those that go higher have
// their 10 cm.
proof fn need_is_the_rule(now: Setup, index: Size, need: Need, tempo: Tempo) {
  spec clips = now.routine.clips
  spec room = now.room

  require index < clips.size and tempo < clips[index].tempo_in(room)
  require need is :spare(during, throws)
    and during.start == track_throws(clips[..index]).size
    and during.end == during.start + clip_throws(clips[index]).size
    and throws == track_throws(clips)

  spec slower = retimed(clips, index, tempo)

  claim will_do(now, :slowed_clip(index), tempo, need)
    == (clip_has_spare(slower, index, room) and higher_have_spare(clips, slower, room))

  :spare(during, throws) = need else return
  (fast, slow) = (track_pace(clips, room), track_pace(slower, room))
  prove clips_at(now, :slowed_clip(index), tempo) == slower
  splits_at(clips, index)
  beats_slowed(clips, index, tempo, room)
  prove every beat, height in throws {
    is_in_play(beat, height, during) == (during.has(beat) or goes_higher(fast, slow, beat, height))
  } by {
    in_play_if_higher(fast, slow, during, beat, height)
  }
}

// Each throw is as high as it was, or has 10 cm to spare.
proof fn none_hits_after(clips: [Clip], index: Size, tempo: Tempo, room: Room) {
  require index < clips.size and nothing_hits(clips, room)

  spec slower = retimed(clips, index, tempo)

  require higher_have_spare(clips, slower, room)

  claim nothing_hits(slower, room)

  prove every beat, height in track_throws(clips) {
    clears_ceiling(room, track_pace(slower, room), beat, height)
  } by {
    still_clears(room, track_pace(clips, room), track_pace(slower, room), beat, height)
  }
}
