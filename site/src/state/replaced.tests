import random
import test_tabs { BrowserTab, open_tab }
import ../rules/library { starter }
import ../rules/notation { write_routine }
import ../rules/timing { Balls }
import ../testing {
  delete_entry, entry, notebook, open_entry, open_shared, open_with, replaced, throws,
}

with test_tabs

data Written { balls: Balls, text: Text }

fn saved_routine(tab: BrowserTab, balls: Balls) -> Written {
  Written { balls, text: write_routine(notebook(tab).routine_for(balls)) }
}

fn Written.name(self) -> Text { entry(@text, balls: @balls) }

// README.md's rule for what's kept. Clearing is like opening an empty track.
fn note_opening(edit kept: List<Written>, own: Written, incoming: Written) {
  is_starter = own.text == write_routine(starter(own.balls))
  if own.text != "" and not is_starter and own != incoming and not kept.has(own) {
    kept.insert(0, own)
  }
}

// Two tabs take turns at random with two routines. There are few shared ones, so they recur.
test "opening a routine or clearing the track never loses her work, whatever else is done" {
  set_time_limit(120s)
  var rng = random.new(each(0..6))
  tabs = [open_with("3x2 4_51x1"), open_tab("/")]
  var kept = List<Written>()
  for _ in 0..24 {
    tab = tabs[rng.below(2)]
    match rng.below(11) {
      0 | 1 => {
        balls: Balls = 3 + rng.below(2)
        shared = Written { balls, text: "{balls}x{["1", "2", "2@150", "2@151"][rng.below(4)]}" }
        note_opening(edit kept, saved_routine(tab, balls), shared)
        open_shared(tab, shared.text, balls: balls)
        expect notebook(tab).balls == balls and saved_routine(tab, balls) == shared
      }
      2 | 3 => {
        chosen = rng.choice(kept) else continue
        note_opening(edit kept, saved_routine(tab, chosen.balls), chosen)
        open_entry(tab, chosen.name())
        expect notebook(tab).balls == chosen.balls and saved_routine(tab, chosen.balls) == chosen
      }
      4 => tab.click("Add {notebook(tab).balls}")
      5 => tab.reload()
      6 => {
        if kept.is_empty() { continue }
        delete_entry(tab, kept.remove(rng.below(kept.size)).name())
      }
      7 | 8 => {
        own = saved_routine(tab, notebook(tab).balls)
        if own.text == "" { continue }
        var with_hers = copy kept
        note_opening(edit with_hers, own, Written { ..own, text: "" })

        // Sometimes there's no room for the entry that it needs.
        is_full = with_hers != kept and rng.below(3) == 0
        tab.set_storage_full(is_full)
        tab.click("Clear the track")
        tab.set_storage_full(false)
        expect (throws(tab) == "") != is_full
        if not is_full { kept = with_hers }
      }
      else => {
        button = ["Undo", "Redo", "3 balls", "4 balls"][rng.below(4)]
        if tab.is_enabled(button) { tab.click(button) }
      }
    }

    expect replaced(tabs[rng.below(2)]) == kept.map(it => it.name())
  }
}
