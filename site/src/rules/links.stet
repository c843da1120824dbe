// The linking throws that get from what's been juggled so far into what comes next.
import ./ball_count { balls_in_play, keeps_every_ball }
import ./pace { Pace }
import ./room { Room }
import ./search
import ./timing { Accepted, Height, can_juggle, is_juggleable }

// The shortest links that fit in the room, with the gentlest first. If no link is needed, there's
// just one, which has no throws. `ahead` has the tempos from the first of `next` on.
pub fn find_links(before: Accepted, next: [Height], room: Room, ahead: Pace) -> List<List<Height>> {
  claim every link in result { is_safe_link(before.balls, before.throws, link, next) }

  search
    .shortest_paths(
      search.air_after(before),
      :leads_into(next),
      room,
      size => link_pace(size, ahead),
    )
    .filter(link => check_link(before, link, next))
}

// The tempos from a link's first beat on. It has the tempo of what it leads into.
pub fn link_pace(size: Int, ahead: Pace) -> Pace {
  Pace { ..ahead, opening: List.filled(size, ahead.at(0)) + ahead.opening }
}

// The whole can be juggled, and there are exactly as many balls on every beat as there were to
// start with.
pub spec fn is_safe_link(balls: Int, before: [Height], link: [Height], next: [Height]) -> Bool {
  whole = before + link + next
  is_juggleable(balls, whole)
    and every beat in 0..=whole.size { balls_in_play(balls, whole, beat) == balls }
}

pub fn check_link(before: Accepted, link: [Height], next: [Height]) -> Bool {
  claim result == is_safe_link(before.balls, before.throws, link, next)

  whole = before.throws + link + next
  if not can_juggle(before.balls, whole) { return false }
  prove every beat in 0..=whole.size {
    balls_in_play(before.balls, whole, beat) == before.balls
  } by {
    keeps_every_ball(before.balls, whole, beat)
  }

  true
}
