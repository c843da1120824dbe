import ./samples { written }

fn version(text: Str, change: Change = :throws) -> Version {
  Version { routine: written(text), change }
}

test "a step is the same kind of change whether it's made, undone or redone" {
  var steps = Steps(written("3x2"))
  expect steps.add(version("3x3", change: :clips)) == version("3x3", change: :clips)
  expect steps.undo() == version("3x2", change: :clips) and steps.undo() is none
  expect steps.redo() == version("3x3", change: :clips) and steps.redo() is none
}

test "a draft is one step, unless it ends where it began, and then Redo is still there" {
  var steps = Steps(written("3x2"))
  for text in ["3x2@150", "3x2@160"] { steps.set_draft(version(text)) }
  expect steps.can_undo()
  steps.finish_draft()
  expect steps.undo() == version("3x2") and not steps.can_undo()

  for text in ["3x2@170", "3x2"] { steps.set_draft(version(text)) }
  steps.finish_draft()
  expect not steps.can_undo() and steps.redo() == version("3x2@160")
}

test "swapping clips that read alike is shown but is no step, and renumbering them is neither" {
  var steps = Steps(written("3x2 3x2")), swapped = written("3x2 3x2")
  swapped.clips.swap(0, 1)
  expect steps.add(Version { routine: swapped, change: :throws }) is none
  expect steps.add(Version { routine: swapped, change: :clips })?.routine == swapped
  expect not steps.can_undo()
}

test "only the last 200 steps can be undone" {
  var steps = Steps(written("3x1"))
  for repeats in 2..=202 { _ = steps.add(version("3x{repeats}")) }
  while steps.undo() is not none {}
  expect steps.latest.routine == written("3x2")
}
