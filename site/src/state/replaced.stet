// The list of replaced routines. It's saved apart from the notebook, so that it outlasts a damaged
// one, and editing doesn't slow down as it grows.
import json
import storage
import ../rules/replacing { Replaced }
import ../rules/routine { Routine }

live saved = storage.slot("replaced-routines", Replaced {})

pub live routines = @saved.value.routines

// It returns false, and changes nothing, if her routine needs keeping and the browser has no room.
pub fn keep(own: Routine, incoming: Routine) -> Bool {
  @saved.read_again()
  var trial = copy @saved.value
  if not trial.keep(own, incoming) { return true }
  if not has_room_for(own) { return false }
  was_added = @saved.change(it => it.keep(own, incoming))
  if not (was_added and @saved.has_failed) { return true }

  // An entry that only this tab has would look safe, and be gone after a reload.
  @saved.change(it => it.delete(own))
  false
}

// Once a save has failed, the list stops taking other tabs' entries. So this tries under another
// key.
fn has_room_for(own: Routine) -> Bool {
  key = "replaced-routines.trial"
  has_room = Storage.set(:local, key, json.encode(Replaced { routines: [own] }))
  _ = Storage.set(:local, key, none)
  has_room
}

pub fn delete(entry: Routine) { @saved.change(it => it.delete(entry)) }
