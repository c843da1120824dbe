// The edits that she can make to the routine. Each is one step for Undo.
import extra/sortable { Move }
import widgets/toasts
import ../rules/advice { link_up }
import ../rules/editing { with_landing, with_throw }
import ../rules/landings { next_landing }
import ../rules/looping { Change }
import ../rules/offers/offer { Offer }
import ../rules/offers/setup { Setup }
import ../rules/room { Tempo }
import ../rules/routine { Repeats, Routine, Throws, max_beats, usual_repeats }
import ../rules/timing { Height }
import ./editor
import ./history
import ./player
import ./selection
import ./settings

// An edit ends by calling this. It returns false if the edit was refused.
fn try_step(edited: Routine, change: Change) -> ignorable Bool {
  if not check_length(edited) { return false }
  history.make_step(edited, change)
  true
}

// She's told if it's too long.
fn check_length(edited: Routine) -> Bool {
  if edited.size() <= max_beats { return true }
  toasts.show("A routine can have up to {max_beats} beats.", kind: :warning)
  false
}

// Adds the pattern at the end, and has the figure go on from just before it.
pub fn add(pattern: Throws) -> ignorable Bool {
  var edited = copy editor.current
  edited.add(pattern, usual_repeats(pattern))
  if not try_step(edited, :other) { return false }
  selection.select_clip(edited.clips.size - 1)
  player.cue(edited.span(edited.clips.size - 1).start)
  true
}

pub fn set_repeats(index: Size, repeats: Int) {
  var edited = copy editor.current
  edited.clips[index].repeats = Repeats.of(repeats) else return
  if try_step(edited, :clips) { selection.select_clip(index) }
}

pub fn set_tempo(index: Size, tempo: Tempo?) {
  try_step(editor.current.with_tempo(index, tempo), :throws)
}

// However far she slides it, it's one step for Undo, until `history.finish_step` is called.
pub fn slide_tempo(index: Size, tempo: Tempo) {
  if not check_length(editor.current) { return }
  history.continue_step(editor.current.with_tempo(index, tempo), :throws)
}

pub fn duplicate(index: Size) {
  var edited = copy editor.current
  edited.duplicate(index)
  if try_step(edited, :clips) { selection.select_clip(index + 1) }
}

pub fn remove(index: Size) {
  var edited = copy editor.current
  _ = edited.clips.remove(index)
  try_step(edited, :clips)
  selection.clear()
}

pub fn reorder(move: Move<Int>) {
  var edited = copy editor.current
  move.apply(edit edited.clips, clip => clip.id)
  try_step(edited, :clips)
  if edited.clips.find_where(clip => clip.id == move.id) is some(index) {
    selection.select_clip(index)
  }
}

pub fn set_throw(beat: Size, height: Int) {
  try_step(with_throw(editor.current, beat, Height.of(height) else return), :throws)
}

pub fn move_landing(beat: Size, landing: Int) {
  try_step(with_landing(editor.current, beat, landing) else return, :throws)
}

// Moves the landing to the closest beat that it can have, later if `step` is 1 and earlier if -1.
pub fn nudge_landing(beat: Size, step: Int) {
  move_landing(beat, next_landing(editor.current.balls, editor.throws, beat, step) else return)
}

pub fn set_link(index: Size, link: [Height]) {
  edited = editor.current.with_link(index, link)
  if not try_step(edited, :clips) { return }
  start = edited.span(index).start
  selection.select(start)
  if not player.is_looping_a_clip { player.cue(start) }
}

pub fn link_everything() { try_step(link_up(editor.current, settings.current), :clips) }

pub fn take_offer(offer: Offer) {
  Setup { routine, room } = offer.outcome
  if routine != editor.current and not try_step(routine, :throws) { return }
  if room != settings.current { settings.set(room) }
}
