part of tempo_search

proof fn still_low(
  throws: [Height],
  start: Int,
  room: Room,
  slow: Beats,
  roomier: Room,
  fast: Beats,
) {
  require keeps_up(slow, fast) and room.space_mm() <= roomier.space_mm()
  require are_low(throws, start, room, slow)
  claim every at, height in throws { clears_ceiling(roomier, fast, start + at, height) } by {
    faster_is_lower(room, slow, roomier, fast, start + at, height, :any_gap)
  }
}

proof fn still_met(need: Need, room: Room, slow: Beats, roomier: Room, fast: Beats) {
  require keeps_up(slow, fast)
    and room.space_mm() <= roomier.space_mm()
    and is_met(need, room, slow)
  claim is_met(need, roomier, fast)

  match need {
    :fit(start, throws) => still_low(throws, start, room, slow, roomier, fast)
    :spare(during, throws) => {
      prove every beat, height in throws {
        if is_in_play(beat, height, during) { leaves_margin(roomier, fast, beat, height, :ten_cm) }
      } by {
        if is_in_play(beat, height, during) {
          faster_is_lower(room, slow, roomier, fast, beat, height, :ten_cm)
        }
      }
    }
    :link(start, choices) => {
      prove every link in choices {
        if are_low(link, 0, room, from_link(slow, start, link.size)) {
          are_low(link, 0, roomier, from_link(fast, start, link.size))
        }
      } by {
        still_low(
          link,
          0,
          room,
          from_link(slow, start, link.size),
          roomier,
          from_link(fast, start, link.size),
        )
      }
    }
  }
}

proof fn none_slower_will_do(now: Setup, scope: Scope, tempo: Tempo, need: Need) {
  require not will_do(now, scope, tempo, need)
  claim every slower in min_tempo..=tempo { not will_do(now, scope, slower, need) } by {
    if will_do(now, scope, slower, need) {
      (clips, room) = (clips_at(now, scope, slower), room_at(now, scope, slower))
      (others, other_room) = (clips_at(now, scope, tempo), room_at(now, scope, tempo))
      beats_no_slower(clips, room, others, other_room)
      still_met(need, room, track_pace(clips, room), other_room, track_pace(others, other_room))
    }
  }
}
