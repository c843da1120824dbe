// The bedroom, with the figure performing in it.
import ../rules/motion { Ball, Point, Trail, ball_radius }
import ../rules/pattern { symbol }
import ../state/editor
import ../state/player
import ../state/settings
import ./bedroom { Bedroom, Ceiling }
import ./juggler { Juggler }
import ./words { beat_number, meters }

// How much of the floor shows below her feet, in centimeters.
const foreground = 16

pub view Stage() {
  live ceiling = settings.current.ceiling_cm
  live top = @ceiling + @ceiling / 10

  <section class="stage" aria-label="Stage">
    <svg
      viewBox="-100 {-@top} 200 {@top + foreground}"
      role="img"
      aria-label="A girl juggling {player.pose.balls.size} balls in her bedroom"
    >
      <Bedroom ceiling={@ceiling}/>
      <Juggler room={settings.current} pose={player.pose}/>
      for index, ball in player.pose.balls key index { <Beanbag index={index} ball={ball}/> }
      <Ceiling ceiling={@ceiling}/>
      for index, ball in player.pose.balls key index {
        if ball.at.y + ball_radius >= F64(@ceiling) {
          <path class="bonk" transform="translate({ball.at.x} {-@ceiling})" d={starburst}/>
        }
      }
    </svg>
    <p class="ceiling-height">"Ceiling {meters(@ceiling)}"</p>
    if player.pose.has_dropped and editor.trouble is some(trouble) {
      <p class="caption">"Dropped on beat {beat_number(trouble.beat)}!"</p>
    }
  </section>
}

const starburst = "M 0 -13 l 3 8 l 9 -4 l -5 8 l 9 4 l -10 1 l 2 9 l -8 -6 l -7 7 l 1 -10 l -10 -2"
  + " l 9 -3 l -5 -8 l 9 4 z"

view Beanbag(index: Int, ball: Ball) {
  <g class="ball-{index}">
    if ball.trail is some(trail) { <path class="trail" d={curve(trail, ball.at)}/> }
    <circle class="ball" cx={ball.at.x} cy={-ball.at.y} r={ball_radius}/>
    if ball.trail is some(trail) {
      <text class="height" x={ball.at.x} y={2.3 - ball.at.y}>{symbol(trail.height)}</text>
    }
  </g>
}

// A quadratic curve is a parabola, and this control point takes it through the trail's middle.
fn curve(trail: Trail, head: Point) -> Text {
  control_x = 2.0 * trail.middle.x - (trail.tail.x + head.x) / 2.0
  control_y = 2.0 * trail.middle.y - (trail.tail.y + head.y) / 2.0
  "M {trail.tail.x} {-trail.tail.y} Q {control_x} {-control_y} {head.x} {-head.y}"
}
