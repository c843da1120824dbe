// Routines in web addresses, such as ?balls=3&routine=3x6+441x2.
import browser
import router
import widgets/dialog
import widgets/toasts
import ../rules/notation { read_routine, write_routine }
import ../rules/routine { Routine }
import ../rules/timing { Balls }
import ./editor
import ./opening

pub action copy_address() {
  skip if running

  place = window.location.origin + window.location.pathname
  clips = write_routine(editor.current).replace(" ", "+")
  if await Clipboard.write("{place}?balls={editor.current.balls}&routine={clips}") {
    toasts.show("Copied an address that opens this routine.", kind: :success)
  } else {
    toasts.show("This browser wouldn't copy the address.", kind: :error)
  }
}

// The routine is then taken out of the address, so that a reload doesn't bring it back.
pub action open_shared() {
  skip if running

  if router.query("routine") is none { return }
  found = routine_in_address()
  router.replace("?")
  if found is some(shared) {
    if opening.displaced_by(shared) is some(own) and not await asks_to_replace(own) { return }
    opening.open(shared)
  } else {
    toasts.show("The routine in that address couldn't be read.", kind: :error)
  }
}

fn routine_in_address() -> Routine? {
  balls = try Balls.of(try (try router.query("balls")).to_int())
  read_routine(balls, try router.query("routine"))
}

fn asks_to_replace(own: Routine) -> Bool {
  detail = if own.clips.is_empty() {
    "It replaces your empty {own.balls}-ball track."
  } else {
    "It replaces your own {own.balls}-ball routine, which will be kept in “Replaced routines”, under the box icon at the top of the page."
  }

  await dialog.confirm(
    "Open the shared routine?",
    detail: detail,
    accept: "Open it",
    decline: "Keep mine",
  )
}
