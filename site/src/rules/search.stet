// A search for the fewest throws that get from one arrangement of the balls to another. Nothing
// here is proved, so what it finds is checked before anyone sees it.
import ./flight { all_clear, highest_clearing }
import ./pace { Pace }
import ./room { Room }
import ./timing { Accepted, Height, max_height }

const paths_kept = 3

// The lowest path has settled into a plain cascade or fountain after `max_height` beats, and only
// its last `max_height` throws can fly beyond its end. So if any path fits, one this short does.
const longest_path = 2 * max_height

// Which beats have a ball due on them. The lowest bit is the next beat.
pub type Air = Int

pub fn air_after(accepted: Accepted) -> Air {
  after_all((1 << accepted.balls) - 1, accepted.throws) else panic("an accepted throw was refused")
}

// It's none if the throw can't be made.
fn after(air: Air, height: Height) -> Air? {
  has_ball = air & 1 == 1
  if height == 0 {
    return if has_ball { none } else { air >> 1 }
  }

  landing = 1 << height
  if has_ball and air & landing == 0 { (air | landing) >> 1 } else { none }
}

fn after_all(start: Air, throws: [Height]) -> Air? {
  var air = start
  for height in throws { air = try after(air, height) }
  air
}

pub type Goal = leads_into(List<Height>) | returns_to(Air)

fn Goal.is_met(self, air: Air) -> Bool {
  match self {
    :leads_into(next) => after_all(air, next) is not none
    :returns_to(home) => air == home
  }
}

// The beats after a path's end on which none of its balls may land.
fn Goal.taken(self) -> Air {
  match self {
    :leads_into(next) => {
      var taken = 0
      for beat, height in next[..min(next.size, max_height)] { taken |= 1 << (beat + height) }
      taken
    }
    :returns_to(home) => ((1 << max_height) - 1) & ~home
  }
}

// A path of each length that has any, with the shortest first. Each sends every ball to the first
// beat that's free, so it fits under the ceiling if any path of its length does.
pub fn lowest_paths(start: Air, goal: Goal) -> List<List<Height>> {
  var paths = List<List<Height>>()
  for size in 0..=longest_path { paths.push(lowest_path(start, goal, size) else continue) }

  paths
}

fn lowest_path(start: Air, goal: Goal, size: Int) -> List<Height>? {
  taken = goal.taken()
  var air = start, path = List<Height>()
  for left in reverse 1..=size {
    var height: Height = 0
    while after(air, height) is none or ((taken << left) >> height) & 1 == 1 {
      height = try Height.of(height + 1)
    }

    air = try after(air, height)
    path.push(height)
  }

  if goal.is_met(air) { path } else { none }
}

// Up to three of the shortest ways to a goal that fit in the room, with the gentlest first. What a
// throw flies through depends on how long its path is, so `pace_for` gives the tempos for a path of
// each length, from its first beat on. A longer one may fit where a shorter one doesn't.
pub fn shortest_paths(
  start: Air,
  goal: Goal,
  room: Room,
  pace_for: fn(Int) -> Pace,
) -> List<List<Height>> {
  for size in 0..=longest_path {
    lowest = lowest_path(start, goal, size) else continue
    pace = pace_for(size)
    if all_clear(room, pace, 0, lowest) {
      return paths_within(
        start,
        goal,
        List.filled_by(size, beat => highest_clearing(room, pace, beat)),
      )
    }
  }

  []
}

// The gentlest paths that have a throw for each of these limits, and keep to them.
fn paths_within(start: Air, goal: Goal, limits: [Height]) -> List<List<Height>> {
  taken = goal.taken()
  var frontier = Map<Air, List<List<Height>>>()
  frontier[start] = [[]]
  for beat, highest in limits {
    frontier = one_beat_on(frontier, highest, taken << (limits.size - beat - 1))
  }

  var found = List<List<Height>>()
  for air, paths in frontier {
    if goal.is_met(air) { found.extend(paths) }
  }

  keep_gentlest(edit found)
  found
}

fn one_beat_on(
  frontier: Map<Air, List<List<Height>>>,
  highest: Height,
  taken: Air,
) -> Map<Air, List<List<Height>>> {
  var reached = Map<Air, List<List<Height>>>()
  for air, paths in frontier {
    for height in 0..=highest {
      next = after(air, height) else continue
      if next & taken != 0 { continue }
      for path in paths { reached.get_or_insert(next, []).push(path + [height]) }
    }
  }

  for _, edit paths in reached { keep_gentlest(edit paths) }
  reached
}

// Squaring the heights favors throws that are low and even.
fn keep_gentlest(edit paths: List<List<Height>>) {
  paths.sort_by(path => path.sum(height => height * height))
  paths.truncate(paths_kept)
}
