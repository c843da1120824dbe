// The routine that's being written.
import ../rules/advice { find_trouble }
import ../rules/library
import ../rules/timing { accept }

pub var routine = library.starter(3)

pub live throws = @routine.throws()
pub live accepted = accept(@routine.balls, @throws)
pub live trouble = find_trouble(@routine)

// The beat whose throw, and whose clip, the controls act on.
pub var selected: Size? = none

pub fn select(beat: Int) {
  @selected = if 0 <= beat < @throws.size { beat } else { none }
}
