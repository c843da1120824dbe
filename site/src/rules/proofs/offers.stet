part of offers

// These are the paces of two routines that are just as long.
spec fn keeps_up(slow: Beats, fast: Beats) -> Bool {
  slow.opening.size == fast.opening.size
    and slow.lap.size == 1
    and fast.lap.size == 1
    and slow.lap[0] <= fast.lap[0]
    and every beat, tempo in slow.opening { tempo <= fast.opening[beat] }
}

// Clips that are no slower have the same throws, and no beat of theirs is slower.
proof fn beats_no_slower(clips: [Clip], room: Room, others: [Clip], other_room: Room) {
  require is_no_slower(clips, room, others, other_room) and room.tempo <= other_room.tempo
  claim track_throws(others) == track_throws(clips)
  claim keeps_up(track_pace(clips, room), track_pace(others, other_room))
  decreases clips.size

  if clips.is_empty() { return }
  last = clips.size - 1
  beats_no_slower(clips[..last], room, others[..last], other_room)
}

proof fn still_low(
  throws: [Height],
  start: Int,
  room: Room,
  slow: Beats,
  roomier: Room,
  fast: Beats,
) {
  require keeps_up(slow, fast) and room.space_mm() <= roomier.space_mm()
  require are_low(throws, start, room, slow)
  claim every at, height in throws { clears_ceiling(roomier, fast, start + at, height) } by {
    faster_is_lower(room, slow, roomier, fast, start + at, height, :any_gap)
  }
}

proof fn still_met(need: Need, room: Room, slow: Beats, roomier: Room, fast: Beats) {
  require keeps_up(slow, fast)
    and room.space_mm() <= roomier.space_mm()
    and is_met(need, room, slow)
  claim is_met(need, roomier, fast)

  match need {
    :fit(start, throws) => still_low(throws, start, room, slow, roomier, fast)
    :spare(during, throws) => {
      prove every beat, height in throws {
        if is_in_play(beat, height, during) { leaves_margin(roomier, fast, beat, height, :ten_cm) }
      } by {
        if is_in_play(beat, height, during) {
          faster_is_lower(room, slow, roomier, fast, beat, height, :ten_cm)
        }
      }
    }
    :link(start, choices) => {
      prove every link in choices {
        if are_low(link, 0, room, from_link(slow, start, link.size)) {
          are_low(link, 0, roomier, from_link(fast, start, link.size))
        }
      } by {
        still_low(
          link,
          0,
          room,
          from_link(slow, start, link.size),
          roomier,
          from_link(fast, start, link.size),
        )
      }
    }
  }
}

proof fn none_slower_will_do(now: Setup, scope: Scope, tempo: Tempo, need: Need) {
  require not will_do(now, scope, tempo, need)
  claim every slower in min_tempo..=tempo { not will_do(now, scope, slower, need) } by {
    if will_do(now, scope, slower, need) {
      (clips, room) = (clips_at(now, scope, slower), room_at(now, scope, slower))
      (others, other_room) = (clips_at(now, scope, tempo), room_at(now, scope, tempo))
      beats_no_slower(clips, room, others, other_room)
      still_met(need, room, track_pace(clips, room), other_room, track_pace(others, other_room))
    }
  }
}

// Kneeling either mends the first hit or leaves it the first.
proof fn mending_carries(now: Setup, kneeling: Setup, after: Setup) {
  require only_eases(now, kneeling) and mends_first_hit(kneeling, after)
  claim mends_first_hit(now, after)

  easing_is_harmless(now, kneeling)
  easing_is_harmless(kneeling, after)
  prove every beat in 0..track_throws(now.routine.clips).size {
    if fits_on(now, beat) { fits_on(kneeling, beat) }
  }

  prove every beat in 0..track_throws(now.routine.clips).size {
    if fits_on(kneeling, beat) { fits_on(after, beat) }
  }
}

// A clip's beats have its tempo, and the other clips' come before and after them.
proof fn tempos_around(clips: [Clip], index: Int) {
  require 0 <= index < clips.size
  claim track_tempos(clips)
    == track_tempos(clips[..index]) + clip_tempos(clips[index]) + track_tempos(clips[index + 1..])
  claim track_tempos(clips[..index]).size == track_throws(clips[..index]).size
}

// A link is tried just before its pattern, and flies through the same tempos in place of the old
// one.
proof fn link_fits_in_track(routine: Routine, index: Size, link: List<Height>, room: Room) {
  require index < routine.clips.size

  spec first = track_throws(routine.clips[..index]).size
  spec start = first + routine.clips[index].link.size
  spec pace = track_pace(routine.clips, room)

  require start <= pace.opening.size and are_low(link, 0, room, from_link(pace, start, link.size))

  claim has_low_link(routine.with_link(index, link), index, room)

  linked = routine.with_link(index, link)
  (tried, taken) = (from_link(pace, start, link.size), track_pace(linked.clips, room))
  tempos_around(routine.clips, index)
  tempos_around(linked.clips, index)
  prove linked.clips[index + 1..] == routine.clips[index + 1..]
  prove taken.opening[first..] == tried.opening and taken.lap == tried.lap
  prove every at, height in link { clears_ceiling(room, taken, first + at, height) } by {
    same_flight(room, tried, at, taken, first + at, height)
  }
}

// An offer changes no throw, so whichever of the gap's links fits is still a link.
proof fn gap_is_mended(now: Setup, after: Setup, index: Size, need: Need) {
  spec pace = track_pace(after.routine.clips, after.room)

  require index < now.routine.clips.size and only_eases(now, after)
  require is_met(need, after.room, pace)
  require need is :link(start, choices)
    and start == track_throws(now.routine.clips[..index]).size + now.routine.clips[index].link.size
    and every link in choices {
      keeps_balls(
        now.routine.balls,
        track_throws(now.routine.with_link(index, link).clips[..index + 1]),
      )
    }

  claim has_safe_link(after, index)

  :link(start, choices) = need else return
  link = choices.first_where(it => are_low(it, 0, after.room, from_link(pace, start, it.size)))
    else return
  (linked, eased) = (now.routine.with_link(index, link), after.routine.with_link(index, link))
  beats_no_slower(now.routine.clips[..index], now.room, after.routine.clips[..index], after.room)
  beats_no_slower(linked.clips[..index + 1], now.room, eased.clips[..index + 1], after.room)
  link_fits_in_track(after.routine, index, link, after.room)
}

// Slowing a clip slows its own beats. Any other that it slows comes after the end of the routine.
proof fn beats_slowed(clips: [Clip], index: Size, tempo: Tempo, room: Room) {
  require index < clips.size and tempo < clips[index].tempo_in(room)

  spec start = track_throws(clips[..index]).size
  spec end = start + clip_throws(clips[index]).size
  spec fast = track_pace(clips, room)
  spec slow = track_pace(retimed(clips, index, tempo), room)

  claim keeps_up(slow, fast) and fast.opening.size == track_throws(clips).size
  claim end <= fast.opening.size
  claim every beat in 0..fast.opening.size {
    (slow.opening[beat] < fast.opening[beat]) == (start <= beat < end)
  }

  claim slow.lap[0] == fast.lap[0] or end == fast.opening.size

  slower = retimed(clips, index, tempo)
  beats_no_slower(slower, room, clips, room)
  tempos_around(clips, index)
  tempos_around(slower, index)
  prove slower[..index] == clips[..index] and slower[index + 1..] == clips[index + 1..]
}

// When just these beats slow down, the throws in play are their own and those that go higher.
proof fn in_play_if_higher(fast: Beats, slow: Beats, during: Span, beat: Size, height: Height) {
  require keeps_up(slow, fast) and 0 <= during.start < during.end <= fast.opening.size
  require every at in 0..fast.opening.size {
    (slow.opening[at] < fast.opening[at]) == (during.start <= at < during.end)
  }

  require slow.lap[0] == fast.lap[0] or during.end == fast.opening.size
  require beat < fast.opening.size
  claim is_in_play(beat, height, during)
    == (during.has(beat) or goes_higher(fast, slow, beat, height))

  slower_is_higher(fast, slow, beat, height)
  prove tempo_on(slow, during.start) < tempo_on(fast, during.start)
}

// At any slower tempo, the need is met exactly when the clip's throws and those that go higher have
// their 10 cm.
proof fn need_is_the_rule(now: Setup, index: Size, need: Need, tempo: Tempo) {
  spec clips = now.routine.clips
  spec room = now.room

  require index < clips.size and tempo < clips[index].tempo_in(room)
  require need is :spare(during, throws)
    and during.start == track_throws(clips[..index]).size
    and during.end == during.start + clip_throws(clips[index]).size
    and throws == track_throws(clips)

  spec slower = retimed(clips, index, tempo)

  claim will_do(now, :slowed_clip(index), tempo, need)
    == (clip_has_spare(slower, index, room) and higher_have_spare(clips, slower, room))

  :spare(during, throws) = need else return
  (fast, slow) = (track_pace(clips, room), track_pace(slower, room))
  prove clips_at(now, :slowed_clip(index), tempo) == slower
  prove slower[..index] == clips[..index]
  prove track_throws(slower) == track_throws(clips)
  splits_at(clips, index)
  beats_slowed(clips, index, tempo, room)
  prove every beat, height in throws {
    is_in_play(beat, height, during) == (during.has(beat) or goes_higher(fast, slow, beat, height))
  } by {
    in_play_if_higher(fast, slow, during, beat, height)
  }
}

// Each throw is as high as it was, or has 10 cm to spare.
proof fn none_hits_after(clips: [Clip], index: Size, tempo: Tempo, room: Room) {
  require index < clips.size and nothing_hits(clips, room)

  spec slower = retimed(clips, index, tempo)

  require higher_have_spare(clips, slower, room)

  claim nothing_hits(slower, room)

  prove every beat, height in track_throws(clips) {
    clears_ceiling(room, track_pace(slower, room), beat, height)
  } by {
    still_clears(room, track_pace(clips, room), track_pace(slower, room), beat, height)
  }
}
