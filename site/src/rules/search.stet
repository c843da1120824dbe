// A search for the fewest throws that get from one arrangement of the balls to another. Nothing
// here is proved, so what it finds is checked before anyone sees it.
import ./timing { Accepted, Height }

const paths_kept = 3

// Which beats have a ball due on them. The lowest bit is the next beat.
pub type Air = Int

pub fn air_after(accepted: Accepted) -> Air {
  after_all((1 << accepted.balls) - 1, accepted.throws) else panic("an accepted throw was refused")
}

// It's none if the throw can't be made.
fn after(air: Air, height: Height) -> Air? {
  has_ball = air & 1 == 1
  if height == 0 {
    return if has_ball { none } else { air >> 1 }
  }

  landing = 1 << height
  if has_ball and air & landing == 0 { (air | landing) >> 1 } else { none }
}

pub fn after_all(start: Air, throws: [Height]) -> Air? {
  var air = start
  for height in throws { air = try after(air, height) }
  air
}

// Up to three of the shortest ways to a goal, with the gentlest first. It's empty if there's no way
// that keeps to `highest` and below.
pub fn shortest_paths(start: Air, highest: Height, is_goal: fn(Air) -> Bool) -> List<List<Height>> {
  var seen = Set<Air>(), frontier = Map<Air, List<List<Height>>>()
  frontier[start] = [[]]
  while frontier.size > 0 {
    var found = List<List<Height>>()
    for air, paths in frontier {
      seen.add(air)
      if is_goal(air) { found.extend(paths) }
    }

    keep_gentlest(edit found)
    if not found.is_empty() { return found }
    frontier = one_beat_on(frontier, highest, seen)
  }

  []
}

fn one_beat_on(
  frontier: Map<Air, List<List<Height>>>,
  highest: Height,
  seen: Set<Air>,
) -> Map<Air, List<List<Height>>> {
  var reached = Map<Air, List<List<Height>>>()
  for air, paths in frontier {
    for height in 0..=highest {
      next = after(air, height) else continue
      if seen.has(next) { continue }
      for path in paths { reached.get_or_insert(next, []).push(path + [height]) }
    }
  }

  for _, edit paths in reached { keep_gentlest(edit paths) }
  reached
}

// Squaring the heights favors throws that are low and even.
fn keep_gentlest(edit paths: List<List<Height>>) {
  paths.sort_by(path => path.sum(height => height * height))
  paths.truncate(paths_kept)
}
