// The beat that she has picked. The controls act on its throw, and on the clip that it's in.
import ./editor

var chosen: Int? = none

// It's none while the routine is too short to have that beat, as it may be after Undo.
pub live beat: Size? = if @chosen is some(at) and 0 <= at < editor.throws.size {
  Size(at)
} else {
  none
}

pub live clip: Size? = if @beat is some(at) { editor.current.clip_at(at) } else { none }

pub fn select(beat: Int) { @chosen = beat }

pub fn select_clip(index: Size) { @chosen = editor.current.pattern_start(index) }

pub fn clear() { @chosen = none }
