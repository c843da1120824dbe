// Opening another routine in place of hers, or an empty track. Hers goes into Replaced routines.
import widgets/toasts
import ../rules/replacing { displaces }
import ../rules/routine { Routine }
import ./editor
import ./history
import ./player
import ./replaced
import ./selection

// Her own routine, if opening this one would displace it.
pub fn displaced_by(incoming: Routine) -> Routine? {
  own = editor.routine_for(incoming.balls)
  if displaces(incoming, own) { own } else { none }
}

pub fn open(incoming: Routine) -> ignorable Bool {
  if replace_hers(incoming) { return true }
  toasts.show("That wasn't opened, since this browser has no room to keep yours.", kind: :error)
  false
}

pub fn clear_track() {
  if replace_hers(Routine { balls: editor.current.balls }) { return }
  toasts.show(
    "The track wasn't cleared, since this browser has no room to keep your routine.",
    kind: :error,
  )
}

// It returns false, and opens nothing, if hers couldn't be kept.
fn replace_hers(incoming: Routine) -> Bool {
  // A tab that was asleep may have missed her latest work in another.
  editor.read_again()
  if not replaced.keep(editor.routine_for(incoming.balls), incoming) { return false }

  // Hers is opened first, so that this is a step for its Undo. There's no limit on beats here,
  // since a routine that was saved too long has to open again.
  history.switch_to(incoming.balls)
  history.make_step(incoming, :other)
  selection.clear()
  player.rewind()
  true
}
