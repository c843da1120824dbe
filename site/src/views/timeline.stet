// The routine from left to right, with the playhead running along it.
import ../rules/diagram { Arc, arcs_of, beat_width, beat_x }
import ../rules/pattern { symbol }
import ../state/editor
import ../state/landing_drag
import ../state/player
import ../state/selection
import ../state/settings
import ./arcs { Arcs }
import ./keys
import ./ruler { Ruler }
import ./track { Track }
import ./words { beat_number, hand_of }

// When the timeline scrolls to a beat, this many show before it.
const beats_before = 2

// The timeline is as wide as the window, less about this many pixels.
const margins = 64

// In a laptop's window, style.css puts the reports beside it, and they take this many more.
const laptop = "(min-width: 1200px) and (max-height: 799px)"
const reports_width = 346

var scrolled = 0.0

// The beat that the playhead was on when the timeline last followed it.
var followed = 0

pub view Timeline() {
  var is_pointed_at = false

  live arcs = arcs_of(editor.current.balls, landing_drag.preview, editor.pace, settings.current)
  live beats = (@arcs.map(arc => arc.landing()).max() else 0) + 2

  // The page turns as the playhead leaves it, unless she's working there or has scrolled elsewhere.
  task follow_playhead {
    restart on player.beat

    is_working = @is_pointed_at
      or landing_drag.is_dragging
      or (selection.beat is some(beat) and is_in_sight(beat))
    if not (player.is_playing and is_working) { follow(player.beat) }
  }

  task follow_selection {
    restart on selection.beat

    if selection.beat is some(beat) and not landing_drag.is_pressed { bring_into_sight(beat) }
  }

  <div
    id="timeline"
    class="timeline"
    on.scroll={@scrolled = event.left}
    on.pointerenter={@is_pointed_at = true}
    on.pointerleave={@is_pointed_at = false}
  >
    <div class="reel" style.width="{@beats * beat_width}px">
      <Ruler/>
      <Track/>
      <Arcs arcs={@arcs}/>
      <div class="throws" role="group" aria-label="Throws">
        for arc in @arcs { <Throw arc={arc}/> }
      </div>
      <div class="playhead" style.translate="{beat_x(max(player.playhead, -0.4))}px"></div>
    </div>
  </div>
}

fn follow(beat: Int) {
  was_in_sight = is_in_sight(@followed)
  @followed = max(beat, 0)
  if was_in_sight or not player.is_playing { bring_into_sight(@followed) }
}

fn is_in_sight(beat: Int) -> Bool {
  (window_width, _) = Window.size()
  beside = if Window.matches_media(laptop) { reports_width } else { 0 }
  0.0 <= beat_x(F64(beat)) - @scrolled <= F64(window_width - margins - beside)
}

pub fn bring_into_sight(beat: Int) {
  if not is_in_sight(beat) {
    Window.scroll("timeline", (beat - beats_before) * beat_width, 0)
  }
}

// Only one of these takes the Tab key, and the arrow keys go on from there.
view Throw(arc: Arc) {
  <button
    id="beat-{arc.beat}"
    class="plain throw"
    class.faulty={arc.is_faulty}
    class.too-high={arc.is_too_high}
    style.width="{beat_width}px"
    tabindex={if arc.beat == (selection.beat else 0) { 0 } else { -1 }}
    aria-label="Beat {beat_number(arc.beat)}: {symbol(arc.height)}"
    aria-pressed={selection.beat == arc.beat}
    on.click={selection.select(arc.beat)}
    on.keydown={keys.press_on_throw(event, arc.beat)}
  >
    <b>{symbol(arc.height)}</b>
    <small>{hand_of(arc.beat).initial}</small>
  </button>
}
