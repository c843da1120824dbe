// What an offer starts from and leads to, and why speeding up or kneeling can do no harm.
import ../flight { clears_ceiling, faster_is_lower }
import ../pace { Beats }
import ../room { Room }
import ../routine { Clip, Routine, track_pace, track_throws }
import ../timing { Height }

part proofs/setup

// A routine and the room that it's juggled in, as they are now or as they might be.
pub data Setup { routine: Routine, room: Room }

pub spec fn are_low(throws: [Height], start: Int, room: Room, pace: Beats) -> Bool {
  every at, height in throws { clears_ceiling(room, pace, start + at, height) }
}

pub spec fn nothing_hits(clips: [Clip], room: Room) -> Bool {
  are_low(track_throws(clips), 0, room, track_pace(clips, room))
}

// Only tempos have changed, or her stance. No clip is slower, and she hasn't stood up.
pub spec fn only_eases(now: Setup, after: Setup) -> Bool {
  after.room == Room { ..now.room, tempo: after.room.tempo, is_kneeling: after.room.is_kneeling }
    and after.room.tempo >= now.room.tempo
    and (after.room.is_kneeling or not now.room.is_kneeling)
    and after.routine.balls == now.routine.balls
    and is_no_slower(now.routine.clips, now.room, after.routine.clips, after.room)
}

spec fn is_no_slower(clips: [Clip], room: Room, others: [Clip], other_room: Room) -> Bool {
  others.size == clips.size and every index, clip in clips {
    other = others[index]
    other == Clip { ..clip, tempo: other.tempo }
      and (other.tempo else other_room.tempo) >= (clip.tempo else room.tempo)
  }
}

// So she has the same throws, and none that fitted hits.
pub proof fn easing_is_harmless(now: Setup, after: Setup) {
  spec pace = track_pace(now.routine.clips, now.room)
  spec faster = track_pace(after.routine.clips, after.room)

  require only_eases(now, after)

  claim track_throws(after.routine.clips) == track_throws(now.routine.clips)
  claim every beat, height in track_throws(now.routine.clips) {
    if clears_ceiling(now.room, pace, beat, height) {
      clears_ceiling(after.room, faster, beat, height)
    }
  } by {
    faster_is_lower(now.room, pace, after.room, faster, beat, height, :any_gap)
  }

  beats_no_slower(now.routine.clips, now.room, after.routine.clips, after.room)
}
