// A landing that's being dragged. The routine doesn't change until it's dropped.
import page
import extra/sortable/dragging
import ../rules/diagram { beat_at }
import ../rules/landings { move_landing }
import ../rules/timing { Height, max_height }
import ./editor
import ./edits
import ./selection

// The beat of the throw whose landing is held, and the beat that the pointer is over.
var held: Size? = none
var target: Int? = none

live drag =
  dragging.drag<Size>(on.lift: lift(value), on.follow: aim(), on.drop: drop(), on.cancel: let_go())

pub live is_pressed = @drag.is_pressed
pub live is_dragging = @held is not none

// The throws as they'd be after a drop.
pub live preview = if @target is some(landing) {
  moved_to(landing) else editor.throws
} else {
  editor.throws
}

// The beats that the held landing could be dropped on.
pub live choices = if @held is some(beat) {
  List.filled_by(max_height + 1, height => beat + height).filter(it => moved_to(it) is not none)
} else {
  []
}

fn moved_to(landing: Int) -> List<Height>? {
  beat = try @held
  if beat >= editor.throws.size { return none }
  move_landing(editor.current.balls, editor.throws, beat, landing)
}

// A key or another tab can change the routine during a drag, and then it's the wrong throw.
task cancel_on_change {
  restart on editor.current

  cancel()
}

task cancel_on_escape {
  run while @is_dragging

  await Window.wait_for_key("Escape")
  cancel()
}

fn cancel() {
  @drag.stop()
  let_go()
}

pub fn press(beat: Size, event: PointerEvent) {
  @drag.begin(beat, event.handle, on_handle: true)
  selection.select(beat)
}

fn lift(beat: Size) {
  @held = beat
  aim()
}

fn aim() {
  arcs = page.rect("#arcs") else return
  @target = beat_at(@drag.pointer.x - arcs.x)
}

fn drop() {
  (beat, landing) = (@held else return, @target else return)
  let_go()
  edits.move_landing(beat, landing)
}

fn let_go() {
  @held = none
  @target = none
}
