// The routines that others have replaced, which are kept so that she can open them again. One that
// she clears is replaced by an empty track.
import json { Json }
import ./library { starter }
import ./notation { reads_alike }
import ./routine { Routine }

// The newest is first.
pub data Replaced { routines: List<Routine> = [] }
pub Replaced is Json

// Adds her own routine if nothing else would be left of it, and returns whether it did.
pub fn Replaced.keep(edit self, own: Routine, incoming: Routine) -> Bool {
  spec is_work = not own.clips.is_empty() and not reads_alike(own, starter(own.balls))
  spec is_listed = any entry in old @routines { reads_alike(entry, own) }
  claim result == (is_work and not reads_alike(own, incoming) and not is_listed)
  claim @routines == if result { [own] + old @routines } else { old @routines }

  // Nothing that she has worked on is lost, whether it was on the track or in the list.
  claim if is_work {
    reads_alike(own, incoming) or any entry in @routines { reads_alike(entry, own) }
  }

  claim every entry in old @routines { @routines.has(entry) }

  if not @would_keep(own, incoming) { return false }
  @routines.insert(0, own)
  true
}

pub fn Replaced.would_keep(self, own: Routine, incoming: Routine) -> Bool {
  not own.clips.is_empty()
    and displaces(incoming, own)
    and not @routines.any(entry => reads_alike(entry, own))
}

// Her own routine is neither an unchanged starter nor the one that's being opened.
pub fn displaces(incoming: Routine, own: Routine) -> Bool {
  not reads_alike(own, starter(own.balls)) and not reads_alike(own, incoming)
}

pub fn Replaced.delete(edit self, unwanted: Routine) {
  claim @routines == (old @routines).filter(entry => not reads_alike(entry, unwanted))

  @routines.retain(entry => not reads_alike(entry, unwanted))
}
