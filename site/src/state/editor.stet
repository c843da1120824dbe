// The routine that's open, which is kept in the browser along with those for other numbers of
// balls. To change it, see edits.stet and opening.stet.
import storage
import ../rules/advice { find_trouble }
import ../rules/looping { Change }
import ../rules/notebook { Notebook }
import ../rules/routine { Routine }
import ../rules/timing { Balls, accept }
import ./history
import ./player
import ./selection
import ./settings

live saved = storage.slot("notebook", Notebook {}, on.outside_change: follow_other_tab())

pub live current = @saved.value.routine_for(@saved.value.balls)
pub live throws = @current.throws()
pub live pace = @current.pace(settings.current)
pub live accepted = accept(@current.balls, @throws)
pub live trouble = find_trouble(@current)

pub fn routine_for(balls: Balls) -> Routine { @saved.value.routine_for(balls) }

pub fn read_again() { @saved.read_again() }

// Puts this routine on the track, and saves it. Only history.stet may call this, so that Undo
// misses nothing.
pub fn show(routine: Routine, change: Change) {
  before = copy @current
  @saved.change(it => it.open(routine))
  player.follow(before, routine, change)
  if routine.balls != before.balls {
    selection.clear()
    player.rewind()
  }
}

// The beats that were picked or looped may now be other throws.
fn follow_other_tab() {
  history.forget_outdated()
  selection.clear()
  player.stop_looping()
}
