// The rooms, throws and routines that tests start from.
import random
import ./links { find_links }
import ./notation { read_routine }
import ./pace { Pace }
import ./plain { due_after, low_heights, plain_throw }
import ./room { Room }
import ./routine { Routine }
import ./timing { Accepted, Balls, Height, can_juggle, max_height }

// The highest throw that fits in here is a 5.
pub const bedroom = Room {}

pub const hall = Room { ceiling_cm: 600, tempo: 400 }

// The routine that's written here, for tests to start from.
pub fn written(text: Str, balls: Balls = 3) -> Routine {
  read_routine(balls, text) else panic("{text} isn't a routine")
}

pub fn steady(room: Room) -> Pace { Pace { lap: [room.tempo] } }

// The links when everything goes at the room's tempo.
pub fn steady_links(before: Accepted, next: [Height], room: Room) -> List<List<Height>> {
  find_links(before, next, room, steady(room))
}

// Throws that can be juggled, each picked from those that are possible by one of the choices.
pub fn wander(before: Accepted, choices: [u8]) -> List<Height> {
  var throws = copy before.throws
  for choice in choices {
    possible = low_heights.filter(height => can_juggle(before.balls, throws + [height]))
    throws.push(possible[Int(choice) % possible.size])
  }

  throws
}

// Sixteen throws that can be juggled. Most routines fit the room, and the rest may go to any
// height.
pub fn any_throws(balls: Balls, highest: Int, edit rng: random.Rng) -> List<Height> {
  reach = if rng.below(3) == 0 { max_height } else { max(highest, balls) }
  var throws = List<Height>()
  while throws.size < 16 {
    height = Height(rng.below(reach + 1))
    if plain_throw(due_after(balls, throws), height) is not none { throws.push(height) }
  }

  throws
}

// Throws that can be juggled, cut into short clips, most of which have their own tempo.
pub fn any_routine(balls: Balls, edit rng: random.Rng) -> Routine {
  throws = any_throws(balls, balls + 3, edit rng)
  var routine = Routine { balls }
  while routine.size() < throws.size {
    start = routine.size()
    routine.add(throws[start..min(start + 1 + rng.below(3), throws.size)], 1)
    if rng.below(4) > 0 {
      routine.clips[routine.clips.size - 1].tempo = 120 + rng.below(281)
    }
  }

  routine
}
