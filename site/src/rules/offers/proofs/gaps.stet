part of gaps

// A link is tried just before its pattern, and flies through the same tempos in place of the old
// one.
proof fn link_fits_in_track(routine: Routine, index: Size, link: List<Height>, room: Room) {
  require index < routine.clips.size

  spec first = track_throws(routine.clips[..index]).size
  spec start = first + routine.clips[index].link.size
  spec pace = track_pace(routine.clips, room)

  require start <= pace.opening.size and are_low(link, 0, room, from_link(pace, start, link.size))

  claim has_low_link(routine.with_link(index, link), index, room)

  linked = routine.with_link(index, link)
  (tried, taken) = (from_link(pace, start, link.size), track_pace(linked.clips, room))
  tempos_around(routine.clips, index)
  tempos_around(linked.clips, index)
  prove linked.clips[index + 1..] == routine.clips[index + 1..]
  prove taken.opening[first..] == tried.opening and taken.lap == tried.lap
  prove every at, height in link { clears_ceiling(room, taken, first + at, height) } by {
    same_flight(room, tried, at, taken, first + at, height)
  }
}

// An offer changes no throw, so whichever of the gap's links fits is still a link.
proof fn gap_is_mended(now: Setup, after: Setup, index: Size, need: Need) {
  spec pace = track_pace(after.routine.clips, after.room)

  require index < now.routine.clips.size and only_eases(now, after)
  require is_met(need, after.room, pace)
  require need is :link(start, choices)
    and start == track_throws(now.routine.clips[..index]).size + now.routine.clips[index].link.size
    and every link in choices {
      keeps_balls(
        now.routine.balls,
        track_throws(now.routine.with_link(index, link).clips[..index + 1]),
      )
    }

  claim has_safe_link(after, index)

  :link(start, choices) = need else return
  link = choices.first_where(it => are_low(it, 0, after.room, from_link(pace, start, it.size)))
    else return
  (linked, eased) = (now.routine.with_link(index, link), after.routine.with_link(index, link))
  beats_no_slower(now.routine.clips[..index], now.room, after.routine.clips[..index], after.room)
  beats_no_slower(linked.clips[..index + 1], now.room, eased.clips[..index + 1], after.room)
  link_fits_in_track(after.routine, index, link, after.room)
}
