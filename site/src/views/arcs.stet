// An arc for each throw, from its beat to the beat that it lands on.
import page
import ../rules/diagram { Arc, Scale, beat_width, beat_x, scale_for, sky_height }
import ../state/editor
import ../state/landing_drag
import ../state/selection
import ../state/settings

const ground = sky_height + 2.0
const stack_gap = 15.0

pub view Arcs(arcs: [Arc]) {
  var pointed_at: Int? = none

  live scale = scale_for(arcs)
  live thrown = arcs.filter(arc => arc.height > 0)

  <svg
    id="arcs"
    class.dragging={landing_drag.is_dragging}
    width="100%"
    height={ground + 16.0}
    role="img"
    aria-label="The path of each throw"
    on.pointermove={@pointed_at = nearest_landing(@thrown, event)}
    on.touchmove={if landing_drag.is_pressed { event.prevent_default() }}
  >
    <line class="ground" x2="100%" y1={ground} y2={ground}/>
    if @scale.ceiling(settings.current) is some(rise) {
      <rect class="above-ceiling" width="100%" height={ground - rise}/>
      <line class="ceiling" x2="100%" y1={ground - rise} y2={ground - rise}/>
      <text class="ceiling-label" x="6" y={ground - rise + 13.0}>"ceiling"</text>
    }
    for arc in @thrown { <Path arc={arc} scale={@scale}/> }
    for ball in 0..editor.current.balls {
      <circle class="start ball-{ball}" cx={beat_x(F64(ball))} cy={ground} r="4.5"/>
    }
    <g>
      for beat in landing_drag.choices {
        <circle class="choice" cx={beat_x(F64(beat))} cy={ground} r="11"/>
      }
    </g>
    <g
      class="landings"
      on.pointerdown={landing_drag.press(nearest_landing(@thrown, event) else return, event)}
    >
      for arc in @thrown {
        <Landing arc={arc} is_nearest={@pointed_at == arc.beat}/>
      }
    </g>
  </svg>
}

fn dot_x(arc: Arc) -> F64 { beat_x(F64(arc.landing())) }
fn dot_y(arc: Arc) -> F64 { ground - stack_gap * F64(arc.stacked_on) }

// The beat of the throw whose dot is nearest to the pointer. The event's target won't do, since in
// a stack each dot's reach lies over the dot below.
fn nearest_landing(thrown: [Arc], event: PointerEvent) -> Int? {
  sky = try page.rect("#arcs")
  (x, y) = (event.client_x - sky.x, event.client_y - sky.y)
  thrown.min_by(arc => (dot_x(arc) - x).hypot(dot_y(arc) - y))?.beat
}

fn ball_class(arc: Arc) -> HtmlName {
  if arc.ball is some(ball) { "ball-{ball}" } else { "unknown" }
}

view Path(arc: Arc, scale: Scale) {
  live reach = arc.height * beat_width

  <path
    class="arc {ball_class(arc)}"
    class.held={arc.height == 2}
    class.faulty={arc.is_faulty}
    class.too-high={arc.is_too_high}
    class.selected={selection.beat == arc.beat}
    d="M {beat_x(F64(arc.beat))} {ground} q {@reach / 2} {-2.0 * scale.rise(arc)} {@reach} 0"
  />
}

view Landing(arc: Arc, is_nearest: Bool) {
  <g
    id="landing-{arc.beat}"
    class="landing {ball_class(arc)}"
    class.faulty={arc.is_faulty}
    class.selected={selection.beat == arc.beat}
    class.nearest={is_nearest}
    transform="translate({dot_x(arc)} {dot_y(arc)})"
  >
    <circle class="reach" r="15"/>
    <circle class="dot" r="6.5"/>
  </g>
}
