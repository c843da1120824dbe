// The routines that have been replaced or cleared, in a dialog, and the button that shows it.
import icons { Icon }
import widgets/dialog
import ../rules/pattern { spell }
import ../rules/routine { Routine }
import ../state/opening
import ../state/replaced
import ./titled_dialog { TitledDialog }
import ./words { repeats_and_tempo }

// The question before a Delete names this many of a routine's parts, so that it fits the window.
const parts_named = 12

var is_open = false

pub view ReplacedButton() {
  <button class="ghost opener" aria-label="Replaced routines" on.click={@is_open = true}>
    <Icon name={icons.archive}/>
    <span>"Replaced routines"</span>
  </button>
}

pub view ReplacedList() {
  if @is_open {
    <TitledDialog
      class="replaced"
      title="Replaced routines"
      title_id="replaced-title"
      on.close={@is_open = false}
    >
      if replaced.routines.is_empty() {
        <p class="muted">
          "There are none yet. When you clear the track, or open another routine in place of your own, "
          "yours is kept here."
        </p>
      } else {
        <ul>
          for place, routine in replaced.routines key place { <Entry routine={routine}/> }
        </ul>
      }
    </TitledDialog>
  }
}

view Entry(routine: Routine) {
  live parts = describe(routine)
  live name = "{routine.balls} balls: {@parts.join(", ")}"

  <li>
    <h3>"{routine.balls} balls"</h3>
    <button class="small primary" aria-label="Open {@name}" on.click={open(routine)}>"Open"</button>
    <button class="small ghost" aria-label="Delete {@name}" on.click={ask_to_delete(routine)}>
      "Delete"
    </button>
    <p class="patterns">
      for place, part in @parts key place { <span>{part}</span> }
    </p>
  </li>
}

fn describe(routine: Routine) -> List<Text> {
  var parts = List<Text>()
  for clip in routine.clips {
    if not clip.link.is_empty() { parts.push("link {spell(clip.link)}") }
    parts.push(repeats_and_tempo(clip))
  }

  parts
}

fn open(routine: Routine) {
  if opening.open(routine) { @is_open = false }
}

action ask_to_delete(routine: Routine) {
  skip if running

  parts = describe(routine)
  named = parts[..min(parts.size, parts_named)].join(", ")
  rest = if parts.size > parts_named { " and more" } else { "" }
  is_sure = await dialog.confirm(
    "Delete this {routine.balls}-ball routine?",
    detail: "It has {named}{rest}. Undo can't put it back in the list.",
    accept: "Delete it",
    decline: "Keep it",
    is_destructive: true,
  )
  if is_sure { replaced.delete(routine) }
}
