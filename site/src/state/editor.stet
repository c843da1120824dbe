// The routine that's being written. It's kept in the browser, and every change can be undone.
import storage
import extra/sortable { Move }
import widgets/toasts
import ../rules/advice { find_trouble, link_up }
import ../rules/editing { with_landing, with_throw }
import ../rules/landings { next_landing }
import ../rules/looping { Change }
import ../rules/notebook { Notebook }
import ../rules/offers { Offer }
import ../rules/replacing { displaces }
import ../rules/room { Tempo }
import ../rules/routine { Repeats, Routine, Throws, max_beats, usual_repeats }
import ../rules/timing { Balls, Height, accept }
import ./history
import ./player
import ./replaced
import ./selection
import ./settings

live saved = storage.slot("notebook", Notebook {}, on.outside_change: follow_other_tab())

pub live current = @saved.value.routine_for(@saved.value.balls)
pub live throws = @current.throws()
pub live pace = @current.pace(settings.current)
pub live accepted = accept(@current.balls, @throws)
pub live trouble = find_trouble(@current)

pub fn routine_for(balls: Balls) -> Routine { @saved.value.routine_for(balls) }

// Puts this routine on the track, and saves it. Only history.stet may call this, so that Undo
// misses nothing.
pub fn show(routine: Routine, change: Change) {
  before = copy @current
  @saved.change(it => it.open(routine))
  player.follow(before, routine, change)
  if routine.balls != before.balls {
    selection.clear()
    player.rewind()
  }
}

// The beats that were picked or looped may now be other throws.
fn follow_other_tab() {
  history.forget_outdated()
  selection.clear()
  player.stop_looping()
}

// Makes this the routine, as one step for Undo. It returns false if the routine is too long.
fn commit(edited: Routine, change: Change) -> ignorable Bool {
  if refuses_length(edited) { return false }
  history.make_step(edited, change)
  true
}

fn refuses_length(edited: Routine) -> Bool {
  if edited.size() <= max_beats { return false }
  toasts.show("A routine can have up to {max_beats} beats.", kind: :warning)
  true
}

// Her own routine, if opening this one would displace it.
pub fn displaced_by(incoming: Routine) -> Routine? {
  own = @saved.value.routine_for(incoming.balls)
  if displaces(incoming, own) { own } else { none }
}

// Opens this routine in place of hers, which is kept. It returns false if hers couldn't be.
fn supplant(incoming: Routine) -> Bool {
  // A tab that was asleep may have missed her latest work in another.
  @saved.read_again()
  if not replaced.keep(@saved.value.routine_for(incoming.balls), incoming) { return false }

  // Hers is opened first, so that this is a step for its Undo. There's no limit on beats here,
  // since a routine that was saved too long has to open again.
  history.switch_to(incoming.balls)
  history.make_step(incoming, :other)
  selection.clear()
  player.rewind()
  true
}

pub fn adopt(incoming: Routine) -> ignorable Bool {
  if supplant(incoming) { return true }
  toasts.show("That wasn't opened, since this browser has no room to keep yours.", kind: :error)
  false
}

pub fn clear() {
  if supplant(Routine { balls: @current.balls }) { return }
  toasts.show(
    "The track wasn't cleared, since this browser has no room to keep your routine.",
    kind: :error,
  )
}

// Adds the pattern at the end, and has the figure go on from just before it.
pub fn add(pattern: Throws) -> ignorable Bool {
  var edited = copy @current
  edited.add(pattern, usual_repeats(pattern))
  if not commit(edited, :other) { return false }
  selection.select_clip(edited.clips.size - 1)
  player.cue(edited.span(edited.clips.size - 1).start)
  true
}

pub fn set_repeats(index: Size, repeats: Int) {
  var edited = copy @current
  edited.clips[index].repeats = Repeats.of(repeats) else return
  if commit(edited, :clips) { selection.select_clip(index) }
}

pub fn set_tempo(index: Size, tempo: Tempo?) { commit(@current.with_tempo(index, tempo), :throws) }

pub fn slide_tempo(index: Size, tempo: Tempo) {
  if refuses_length(@current) { return }
  history.continue_step(@current.with_tempo(index, tempo), :throws)
}

pub fn duplicate(index: Size) {
  var edited = copy @current
  edited.duplicate(index)
  if commit(edited, :clips) { selection.select_clip(index + 1) }
}

pub fn remove(index: Size) {
  var edited = copy @current
  _ = edited.clips.remove(index)
  commit(edited, :clips)
  selection.clear()
}

pub fn reorder(move: Move<Int>) {
  var edited = copy @current
  move.apply(edit edited.clips, clip => clip.id)
  commit(edited, :clips)
  if edited.clips.find_where(clip => clip.id == move.id) is some(index) {
    selection.select_clip(index)
  }
}

pub fn set_throw(beat: Size, height: Int) {
  commit(with_throw(@current, beat, Height.of(height) else return), :throws)
}

pub fn move_landing(beat: Size, landing: Int) {
  commit(with_landing(@current, beat, landing) else return, :throws)
}

// Moves the landing to the closest beat that it can have, later if `step` is 1 and earlier if -1.
pub fn nudge_landing(beat: Size, step: Int) {
  move_landing(beat, next_landing(@current.balls, @throws, beat, step) else return)
}

pub fn set_link(index: Size, link: [Height]) {
  edited = @current.with_link(index, link)
  if not commit(edited, :clips) { return }
  start = edited.span(index).start
  selection.select(start)
  if not player.is_looping_a_clip { player.cue(start) }
}

pub fn link_everything() { commit(link_up(@current, settings.current), :clips) }

pub fn take_offer(offer: Offer) {
  if offer.routine != @current and not commit(offer.routine, :throws) { return }
  if offer.room != settings.current { settings.set(offer.room) }
}
