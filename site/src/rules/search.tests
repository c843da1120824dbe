// The search, beside a plain one that shares none of its code, for every number of balls and every
// height of ceiling.
import random
import ./advice { height_needed, links_into, lower_links }
import ./pattern { is_pattern }
import ./plain { Due, due_after, plain_fits, plain_tempos, plain_throw, plain_throws }
import ./room { Tempo }
import ./routine { Routine, Span }
import ./samples { any_routine, any_throws, steady, steady_links }
import ./show { looped }
import ./timing { Balls, accept }

// The length of a run of throws, and the sum of their squares.
data Cost { beats: Int, effort: Int }

fn cost(run: [Height]) -> Cost {
  Cost { beats: run.size, effort: run.sum(height => height * height) }
}

// The costs of the three gentlest of the shortest runs that reach a goal. It tries every throw from
// every arrangement, until one more beat leads to just the same arrangements.
fn plain_costs(start: Due, highest: Int, is_goal: fn(Due) -> Bool) -> List<Cost> {
  var efforts = Map<Due, List<Int>>(), beats = 0
  efforts[start] = [0]
  loop {
    var found = List<Int>(), later = Map<Due, List<Int>>()
    for due, so_far in efforts {
      if is_goal(due) { found.extend(so_far) }
    }

    if not found.is_empty() { return lowest(found).map(effort => Cost { beats, effort }) }
    for due, so_far in efforts {
      kept = lowest(so_far)
      for height in 0..=highest {
        next = plain_throw(due, height) else continue
        later.get_or_insert(next, []).extend(kept.map(effort => effort + height * height))
      }
    }

    if later.size == efforts.size and later.all((due, _) => efforts.has(due)) { return [] }
    efforts = later
    beats += 1
  }
}

fn lowest(efforts: [Int]) -> List<Int> { efforts.sorted()[..min(3, efforts.size)] }

fn room_up_to(highest: Int) -> Room {
  for base in [
    Room { ceiling_cm: 200, stature_cm: 195 },
    Room { ceiling_cm: 600, is_kneeling: true },
  ] {
    for tempo in 120..=400 {
      room = Room { ..base, tempo }
      if room.highest_throw() == highest { return room }
    }
  }

  panic("no room stops at {highest}")
}

test "the links are the gentlest of the shortest, with any balls under any ceiling" (seed: u32) {
  set_time_limit(120s)
  var rng = random.new(seed)
  for balls in 2..=7 {
    for highest in 2..=max_height {
      before = any_throws(balls, highest, edit rng)
      next = any_throws(balls, highest, edit rng)[4..5 + rng.below(12)]
      links = steady_links(accept(balls, before), next, room_up_to(highest))
      expect links.map(link => cost(link)) == plain_costs(
        due_after(balls, before),
        highest,
        due => plain_throws(due, next) is not none,
      )
      expect Set.of(links).size == links.size
    }
  }
}

test "a loop's way back is the gentlest of the shortest, with any balls under any ceiling" (
  seed: u32,
) {
  set_time_limit(120s)
  var rng = random.new(seed)
  for balls in 2..=7 {
    for highest in 2..=max_height {
      throws = any_throws(balls, highest, edit rng)
      start = rng.below(16)
      span = Span { start, end: start + 1 + rng.below(16 - start) }
      room = room_up_to(highest)
      show = looped(accept(balls, throws), span, room, steady(room))
      home = due_after(balls, throws[..start])
      expected = plain_costs(due_after(balls, throws[..span.end]), highest, due => due == home)
      expect show.map(it => cost(it.lap[span.size()..])) == expected.first()
    }
  }
}

test "the throw that a link is said to need is the least that will do" (seed: u32) {
  set_time_limit(120s)
  var rng = random.new(seed)
  for balls in 2..=7 {
    before = any_throws(balls, balls + 3, edit rng)
    next = any_throws(balls, balls + 3, edit rng)[4..]

    // A true pattern needs more of a link, since it has to last for any number of repeats.
    if is_pattern(balls, next) { continue }
    var routine = Routine { balls }
    routine.add(before, 1)
    routine.add(next, 1)
    needed = height_needed(routine, 1) else panic("there's always a link between these")
    for highest in max(needed - 1, 0)..=needed {
      costs =
        plain_costs(due_after(balls, before), highest, due => plain_throws(due, next) is not none)
      expect costs.is_empty() == (highest < needed)
    }
  }
}

// The throws are cut into clips anywhere, as drags can leave them, and may end in a drop.
test "a link that's too high is offered a lower one whenever any would do" (seed: u32) {
  set_time_limit(120s)
  var rng = random.new(seed)
  for balls in 2..=7 {
    highest = balls + rng.below(3)
    throws = any_throws(balls, highest + 2, edit rng)
    start = 1 + rng.below(6)
    link_end = start + 1 + rng.below(4)
    clip_end = link_end + 1 + rng.below(2)
    end = clip_end + 1 + rng.below(4)
    var routine = Routine { balls }
    routine.add(throws[..start], 1)
    routine.add(throws[link_end..clip_end], 1)
    routine.add(throws[clip_end..end], 1)
    routine.clips[1].link = throws[start..link_end]
    if rng.below(2) == 0 { routine.add([2, 1], 1) }

    costs = plain_costs(
      due_after(balls, throws[..start]),
      highest,
      due => plain_throws(due, throws[link_end..end]) is not none,
    )
    is_too_high = throws[start..link_end].any(height => height > highest)
    expect (lower_links(routine, room_up_to(highest)) is not none)
      == (is_too_high and not costs.is_empty())
  }
}

// Like `plain_costs`, but it tries each length in turn, well past the longest that the search does.
// `tempos_for` gives the tempos from the first throw of a run that's so long.
fn plain_costs_through(
  start: Due,
  room: Room,
  tempos_for: fn(Int) -> List<Tempo>,
  is_goal: fn(Due) -> Bool,
) -> List<Cost> {
  for beats in 0..=34 {
    tempos = tempos_for(beats)
    var efforts = Map<Due, List<Int>>(), found = List<Int>()
    efforts[start] = [0]
    for beat in 0..beats {
      var later = Map<Due, List<Int>>()
      for height in 0..=max_height {
        if not plain_fits(room, tempos[beat..], height) { continue }
        for due, so_far in efforts {
          next = plain_throw(due, height) else continue
          later.get_or_insert(next, []).extend(lowest(so_far).map(it => it + height * height))
        }
      }

      efforts = later
    }

    for due, so_far in efforts {
      if is_goal(due) { found.extend(so_far) }
    }

    if not found.is_empty() { return lowest(found).map(effort => Cost { beats, effort }) }
  }

  []
}

test "through any tempos, the links are the gentlest of the shortest that fit in the track" (
  seed: u32,
) {
  set_time_limit(120s)
  var rng = random.new(seed)
  room = Room { tempo: 120 + rng.below(281), is_kneeling: rng.below(2) == 0 }
  for balls in 2..=4 {
    var routine = any_routine(balls, edit rng)
    index = rng.below(routine.clips.size - 3)
    routine.clips.remove_range(index, index + 1 + rng.below(2))
    next = routine.clips[index].pattern
    if is_pattern(balls, next) { continue }
    start = routine.span(index).start
    expect links_into(routine, index, room).map(link => cost(link)) == plain_costs_through(
      due_after(balls, routine.throws()[..start]),
      room,
      beats => plain_tempos((copy routine).with_link(index, List.filled(beats, 0)), room)[start..],
      due => plain_throws(due, next) is not none,
    )
  }
}

test "through any tempos, the way back is the gentlest of the shortest that fit lap after lap" (
  seed: u32,
) {
  set_time_limit(120s)
  var rng = random.new(seed)
  room = Room { tempo: 120 + rng.below(281), is_kneeling: rng.below(2) == 0 }
  for balls in 2..=4 {
    routine = any_routine(balls, edit rng)
    throws = routine.throws()
    start = rng.below(16)
    span = Span { start, end: start + 1 + rng.below(min(16 - start, 5)) }
    part = plain_tempos(routine, room)[start..span.end]
    home = due_after(balls, throws[..start])
    expected = plain_costs_through(
      due_after(balls, throws[..span.end]),
      room,
      beats => List.filled(16, List.filled(beats, part[0]) + part).flat_map(lap => lap),
      due => due == home,
    )
    show = looped(accept(balls, throws), span, room, routine.pace(room))
    expect show.map(it => cost(it.lap[span.size()..])) == expected.first()
  }
}
