// The list of replaced routines. It's saved apart from the notebook, so that it outlasts a damaged
// one, and editing doesn't slow down as it grows.
import json
import storage
import ../rules/replacing { Replaced }
import ../rules/routine { Routine }

live saved = storage.slot("replaced-routines", Replaced {})

pub live routines = @saved.value.routines

// It returns false, and changes nothing, if her routine needs keeping and the browser has no room.
//
// Neither check for room will do alone. A save that fails stops the list from taking other tabs'
// entries, so room is tried before saving. But a save can still fail after that, if another tab
// has just taken the room, or there's none for the copy that's made of a damaged list.
pub fn keep(own: Routine, incoming: Routine) -> Bool {
  @saved.read_again()
  if not @saved.value.would_keep(own, incoming) { return true }
  has_room_for(own) and try_to_save(own, incoming)
}

// It tries under another key, where a failure does the list no harm.
fn has_room_for(own: Routine) -> Bool {
  key = "replaced-routines.trial"
  has_room = Storage.set(:local, key, json.encode(Replaced { routines: [own] }))
  _ = Storage.set(:local, key, none)
  has_room
}

// The change is made to the newest list, in which another tab may just have kept the same routine.
fn try_to_save(own: Routine, incoming: Routine) -> Bool {
  was_added = @saved.change(it => it.keep(own, incoming))
  if not (was_added and @saved.has_failed) { return true }

  // An entry that only this tab has would look safe, and be gone after a reload.
  delete(own)
  false
}

pub fn delete(entry: Routine) { @saved.change(it => it.delete(entry)) }
