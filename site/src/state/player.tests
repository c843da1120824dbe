import random
import test_tabs { BrowserTab, css }
import ../rules/notation { write_routine }
import ../testing {
  entry, loop_beats, notebook, open_entry, open_shared, open_with, position, throw_on,
}

with test_tabs

// The first and last beats of the loop, counted from 1.
fn loop_shown(tab: BrowserTab) -> (Int, Int)? {
  note = try tab.texts(css(".loop-note")).first()
  numbers = note.cut(',').0.words().list().filter_map(word => word.to_int())
  (numbers[0], numbers[numbers.size - 1])
}

// The model tells patterns apart by tags of its own, and never reads the clips' ids.
data Tagged { tags: List<Int>, sizes: List<Int>, text: Text }

fn tagged(tab: BrowserTab, tags: [Int]) -> Tagged {
  routine = notebook(tab).routine_for(3)
  sizes = routine.clips.map(clip => clip.link.size + clip.pattern.size * clip.repeats)
  Tagged { tags: tags[..sizes.size], sizes, text: write_routine(routine) }
}

fn Tagged.beats(self, at: Int) -> (Int, Int) { (@sizes[..at].sum() + 1, @sizes[..at + 1].sum()) }

type Outcome = follows | stays | ends

// What README.md says becomes of a loop. The Bool is true if she has to start again.
fn expected_loop(
  looped: (Int, Int),
  before: Tagged,
  after: Tagged,
  outcome: Outcome,
) -> ((Int, Int)?, Bool) {
  if outcome == :stays { return (looped, false) }
  if outcome == :ends { return (none, false) }
  for at, tag in before.tags {
    if before.beats(at) == looped {
      return (after.tags.find(tag).map(it => after.beats(it)), true)
    }
  }

  (if before.tags == after.tags and before.sizes == after.sizes { looped } else { none }, false)
}

// Makes an edit at random, and returns what it does to a loop. `tags` may be left with some to
// spare.
fn try_an_edit(
  tab: BrowserTab,
  track: Tagged,
  edit tags: List<Int>,
  edit rng: random.Rng,
) -> Outcome {
  at = rng.below(track.sizes.size)
  first_beat = throw_on(track.beats(at).0)
  unused = 1000 * (1 + rng.below(1_000_000))
  tab.click(first_beat)
  match rng.below(11) {
    0 | 1 | 2 => {
      to = if at == 0 { min(1, track.sizes.size - 1) } else { at - 1 }
      tab.press_in(css(".track li:nth-child({at + 1}) button"), "space")
      tab.press(if at == 0 { "right" } else { "left" })
      tab.press("space")
      tags.swap(at, to)
    }
    3 => {
      tab.click("Duplicate")
      tags.insert(at + 1, unused)
    }
    4 if track.sizes.size > 1 => {
      tab.click("Remove")
      _ = tags.remove(at)
    }
    5 => tab.click(if tab.is_enabled("Fewer repeats") { "Fewer repeats" } else { "More repeats" })
    6 | 7 if tab.count(css(".timing .primary")) == 1 => tab.click(css(".timing .primary"))
    8 => {
      tab.press_in(first_beat, ["up", "shift+right"][rng.below(2)])
      tags = List.filled_by(99, index => unused + index)
      return :stays
    }
    9 => {
      if rng.below(2) == 0 { tab.click("Add 42") } else { open_entry(tab, entry("3x2 531x1 42x1")) }
      tags = List.filled_by(99, index => unused + index)
      return :ends
    }
    10 => {
      tab.type("Pattern's tempo", "{250 + rng.below(150)}")
      return :stays
    }
    else => tab.click("More repeats")
  }

  :follows
}

fn start_a_loop(tab: BrowserTab, track: Tagged, edit rng: random.Rng) {
  (first, last) = track.beats(rng.below(track.sizes.size))
  loop_beats(tab, first, if rng.below(4) == 0 { first } else { last })
}

test "no edit, Undo or Redo leaves a loop on another pattern's throws" {
  set_time_limit(120s)
  var rng = random.new(each(0..6))
  tab = open_with("3x2 531x1 42x1")
  open_shared(tab, "3x2 441x1 51x1")
  var track = tagged(tab, [1, 2, 3])
  var earlier = List<(Tagged, Outcome)>(), later = List<(Tagged, Outcome)>()
  for _ in 0..24 {
    if loop_shown(tab) is none { start_a_loop(tab, track, edit rng) }
    looped = loop_shown(tab) else panic("no loop was started")
    tab.click("Next beat")

    var after = copy track, outcome = Outcome.stays
    match rng.below(5) {
      0 => {
        (after, outcome) = earlier.pop() else continue
        tab.click("Undo")
        later.push((track, outcome))
      }
      1 if not later.is_empty() => {
        (after, outcome) = later.pop() else continue
        tab.click("Redo")
        earlier.push((track, outcome))
      }
      else => {
        var tags = copy track.tags
        outcome = try_an_edit(tab, track, edit tags, edit rng)
        after = tagged(tab, tags)
        if after.text != track.text {
          earlier.push((track, outcome))
          later.clear()
        } else if outcome != :follows or after.tags == track.tags {
          outcome = :stays
        }
      }
    }

    (expected, starts_again) = expected_loop(looped, track, after, outcome)
    expect loop_shown(tab) == expected
    if starts_again and expected is some((first, _)) and tab.is_visible("The timing works") {
      expect position(tab) == "Beat {first} of {after.sizes.sum()}"
    }

    if after.text != track.text or outcome == :follows { track = after }
  }
}
