// The beat numbers above the track. A click goes to a beat, and a drag loops some.
import ../rules/diagram { beat_at, beat_width }
import ../rules/routine { Span }
import ../state/editor
import ../state/player
import ./words { beat_number }

// The beat that a drag began on, and the one that it has got to.
data Sweep { from: Int, to: Int }

fn Sweep.span(self) -> Span { Span { start: min(@from, @to), end: max(@from, @to) + 1 } }

pub view Ruler() {
  var sweep: Sweep? = none

  live marked = if @sweep is some(held) and held.from != held.to {
    held.span()
  } else {
    player.loop_span
  }

  task cancel_on_escape {
    run while @sweep is not none

    await Window.wait_for_key("Escape")
    @sweep = none
  }

  fn release() {
    done = @sweep else return
    @sweep = none
    if done.from == done.to { player.seek(done.from) } else { player.start_looping(done.span()) }
  }

  <div
    class="ruler"
    role="presentation"
    on.pointerdown={
      beat = beat_under(event)
      if event.button == 0 { @sweep = Sweep { from: beat, to: beat } }
    }
    on.pointermove={if @sweep is some(held) { @sweep = Sweep { ..held, to: beat_under(event) } }}
    on.pointerup={release()}
    on.pointercancel={@sweep = none}
  >
    for beat in 0..editor.throws.size {
      <span style.width="{beat_width}px" aria-hidden="true">"{beat_number(beat)}"</span>
    }
  </div>
  if @marked is some(span) {
    <div
      class="loop-band"
      style.left="{span.start * beat_width}px"
      style.width="{span.size() * beat_width}px"
    ></div>
  }
}

fn beat_under(event: PointerEvent) -> Int { max(min(beat_at(event.x), editor.throws.size - 1), 0) }
