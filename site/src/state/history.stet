// Undo and Redo. Every change that she makes to the routine comes through here, either whole, by
// `make_step`, or a little at a time, by `continue_step` and then `finish_step`.
import ../rules/looping { Change }
import ../rules/routine { Routine }
import ../rules/steps { Steps, Version }
import ../rules/timing { Balls }
import ./editor

// Each routine has its own, so that opening or editing one costs the others nothing.
var steps_for = Map<Balls, Steps>()

pub live can_undo = @steps_for.get(editor.current.balls)?.can_undo() else false
pub live can_redo = @steps_for.get(editor.current.balls)?.can_redo() else false

pub fn make_step(edited: Routine, change: Change) {
  move_on(steps => steps.add(Version { routine: edited, change }))
}

// The change is shown and saved at once, but it's all one step until that's finished.
pub fn continue_step(edited: Routine, change: Change) {
  @steps_for.get_or_insert(editor.current.balls, Steps(editor.current))
    .set_draft(Version { routine: edited, change })
  editor.show(edited, change)
}

pub fn finish_step() { move_on(_ => none) }

pub fn take_back() { move_on(steps => steps.undo()) }

pub fn do_again() { move_on(steps => steps.redo()) }

// Going to the routine for another number of balls is no step for either of them.
pub fn switch_to(balls: Balls) {
  other = if balls != editor.current.balls { some(editor.routine_for(balls)) } else { none }
  move_on(_ => Version { routine: try other })
}

// Whatever she does next finishes the step that's under way, so this does that for all of them. It
// then shows the version that `next` gives, if any.
fn move_on(next: fn(edit Steps) -> Version?) {
  edit steps = @steps_for.get_or_insert(editor.current.balls, Steps(editor.current))
  steps.finish_draft()
  if next(edit steps) is some(version) { editor.show(version.routine, version.change) }
}

// In a routine that another tab has changed, Undo would wipe out its work. A step that was under
// way is given up too, and a routine that's left with no steps starts afresh at its next change.
pub fn forget_outdated() {
  for _, edit steps in @steps_for { steps.set_draft(none) }
  @steps_for.retain((balls, steps) => {
    (steps.can_undo() or steps.can_redo()) and steps.latest.routine == editor.routine_for(balls)
  })
}
