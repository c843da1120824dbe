// The steps that Undo and Redo can take through the versions of one routine.
import extra/undo { History }
import ./looping { Change }
import ./notation { reads_alike }
import ./routine { Routine }

const max_steps = 200

// A routine, and the kind of change that leads to it.
pub data Version { routine: Routine, change: Change = :other }

pub type Steps {
  finished: History<Version> = History<Version>.new(max_steps: max_steps),
  // Where the finished steps have led.
  pub readonly latest: Version,
  // Every step begins as a draft. It stays one for as long as she's making it, since it may yet end
  // where it began, and then it mustn't cost her the Redo.
  draft: Version? = none,
}

pub fn Steps.new(routine: Routine) -> Steps { Steps { latest: Version { routine } } }

pub fn Steps.can_undo(self) -> Bool { @draft is not none or @finished.can_undo() }
pub fn Steps.can_redo(self) -> Bool { @finished.can_redo() }

pub fn Steps.set_draft(edit self, take draft: Version?) { @draft = draft }

// A draft that reads like the latest version is no step.
pub fn Steps.finish_draft(edit self) {
  draft = @draft.take() else return
  if reads_alike(draft.routine, @latest.routine) {
    @latest.routine = draft.routine
  } else {
    @finished.record(replace(edit @latest, draft))
  }
}

// This, `undo` and `redo` are for when there's no draft. Each returns the version to show, or none
// if there's nothing new to show.
pub fn Steps.add(edit self, next: Version) -> Version? {
  // Swapping two clips that read alike is no step, but a loop still has to go with its own.
  is_swap = next.change == :clips and next.routine != @latest.routine
  if reads_alike(next.routine, @latest.routine) and not is_swap { return none }
  @set_draft(next)
  @finish_draft()
  next
}

// Going back is the same kind of change as the step that's undone.
pub fn Steps.undo(edit self) -> Version? {
  undone = @latest.change
  if @finished.undo(edit @latest) { Version { ..@latest, change: undone } } else { none }
}

pub fn Steps.redo(edit self) -> Version? {
  if @finished.redo(edit @latest) { @latest } else { none }
}
