// The linking throws that get from what's been juggled so far into what comes next.
import ./ball_count { balls_in_play, keeps_every_ball }
import ./room { Room, stays_under_ceiling }
import ./search
import ./timing { Accepted, Height, can_juggle, is_juggleable }

// The shortest links that fit in the room, with the gentlest first. If no link is needed, there's
// just one, which has no throws.
pub fn find_links(before: Accepted, next: [Height], room: Room) -> List<List<Height>> {
  claim every link in result { is_safe_link(before.balls, before.throws, link, next, room) }

  start = search.air_after(before)
  search
    .shortest_paths(start, room.highest_throw(), air => search.after_all(air, next) is not none)
    .filter(link => check_link(before, link, next, room))
}

// The whole can be juggled, there are exactly as many balls on every beat as there were to start
// with, and none of the link's throws touches the ceiling.
pub spec fn is_safe_link(
  balls: Int,
  before: [Height],
  link: [Height],
  next: [Height],
  room: Room,
) -> Bool {
  whole = before + link + next
  is_juggleable(balls, whole)
    and (every beat in 0..=whole.size { balls_in_play(balls, whole, beat) == balls })
    and every height in link { stays_under_ceiling(room, height) }
}

fn check_link(before: Accepted, link: [Height], next: [Height], room: Room) -> Bool {
  claim result == is_safe_link(before.balls, before.throws, link, next, room)

  whole = before.throws + link + next
  if not can_juggle(before.balls, whole) { return false }
  prove every beat in 0..=whole.size {
    balls_in_play(before.balls, whole, beat) == before.balls
  } by {
    keeps_every_ball(before.balls, whole, beat)
  }

  link.all(height => room.fits(height))
}
