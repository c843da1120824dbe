import ./notation { write_routine }
import ./samples { written }

// The list after each of these routines has been replaced by a cascade.
fn after_replacing(routines: [Routine]) -> List<Text> {
  var replaced = Replaced {}
  for own in routines {
    _ = replaced.keep(own, written("{own.balls}x9", balls: own.balls))
  }

  replaced.routines.map(entry => "{entry.balls}: {write_routine(entry)}")
}

test "the newest is first, and a second copy doesn't move the first" {
  var again = written("441x2")
  again.clips[0].id = 9
  expect after_replacing([written("441x2"), written("531x1"), again]) == ["3: 531x1", "3: 441x2"]
}

test "an empty track, a starter and the routine that's being opened aren't kept" {
  expect after_replacing([written(""), starter(3), starter(7), written("3x9")]).is_empty()
}

test "routines that only differ in a link, in their clips or in their balls are all kept" {
  routines = [written("51x2"), written("4_51x2"), written("51x1 51x1"), written("51x2", balls: 4)]
  expect after_replacing(routines) == ["4: 51x2", "3: 51x1 51x1", "3: 4_51x2", "3: 51x2"]
}
