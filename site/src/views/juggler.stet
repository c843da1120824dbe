// The figure. Her body is drawn 160 cm tall and scaled to fit, and her arms reach for the pose.
import ../rules/motion { Point, Pose }
import ../rules/room { Room }

const drawn_height = 160.0
const shoulder = Point { x: 15.5, y: 123.0 }
const kneeling_drop = 32.0

pub view Juggler(room: Room, pose: Pose) {
  live scale = F64(room.stature_cm) / drawn_height
  live drop = if room.is_kneeling { kneeling_drop } else { 0.0 }
  live joint = Point { x: shoulder.x * @scale, y: (shoulder.y - @drop) * @scale }

  <ellipse class="shadow" cy="1" rx={28.0 * @scale} ry="4"/>
  <g transform="scale({@scale})">
    <Legs is_kneeling={room.is_kneeling}/>
    <g transform="translate(0 {@drop})">
      <Hoodie/>
      <Head gaze={gaze(pose, @joint.y)} is_startled={pose.has_dropped}/>
    </g>
  </g>
  <Arm from={@joint} hand={pose.right_hand} scale={@scale}/>
  <Arm from={Point { ..@joint, x: -@joint.x }} hand={pose.left_hand} scale={@scale}/>
}

// She looks toward the middle of the balls, by up to a unit each way.
fn gaze(pose: Pose, shoulder_height: F64) -> Point {
  count = F64(pose.balls.size)
  x = pose.balls.sum(ball => ball.at.x) / count
  y = pose.balls.sum(ball => ball.at.y) / count - shoulder_height
  Point { x: (x / 14.0).clamp(-1.0, 1.0), y: (y / 30.0).clamp(-1.0, 1.0) }
}

view Legs(is_kneeling: Bool) {
  if is_kneeling {
    <path class="socks" d="M -13 -7 l -9 1 M 13 -7 l 9 1"/>
    <path class="jeans" d="M -7.5 -48 L -11 -6 M 7.5 -48 L 11 -6"/>
  } else {
    <path class="socks" d="M -10 -12 v 8 l -6 1 M 10 -12 v 8 l 6 1"/>
    <path class="jeans" d="M -7.5 -80 L -10 -16 M 7.5 -80 L 10 -16"/>
  }
}

view Hoodie() {
  <ellipse class="hood" cy="-129" rx="14" ry="6.5"/>
  <path class="hoodie" d="M -9 -130 h 18 q 9 1 9 10 l -1 41 q -17 5 -34 0 l -1 -41 q 0 -9 9 -10"/>
  <path class="hood" d="M -8 -99 h 16 l 4 13 h -24 z"/>
  <path class="strings" d="M -4 -127 v 12 M 4 -127 v 10"/>
}

view Head(gaze: Point, is_startled: Bool) {
  <path class="skin" d="M -3.8 -137 h 7.6 v 8 q -3.8 4 -7.6 0 z"/>
  <g transform="translate(0 -146) rotate({gaze.x * 3.0} 0 12)">
    <circle class="hair" cx="-12" cy="-10" r="6.5"/>
    <circle class="hair" cx="12" cy="-10" r="6.5"/>
    <circle class="hair" cy="-1" r="13.2"/>
    <ellipse class="skin" cy="1.5" rx="11" ry="11.5"/>
    <path class="hair" d="M -12 0 q 0 -13 12 -13 q 12 0 12 13 q -6 -2 -8 -8 q -6 7 -16 8"/>
    <g transform="translate({gaze.x} {-gaze.y})">
      <path class="cheeks" d="M -7 5.5 h 0 M 7 5.5 h 0"/>
      <path class="pupils" d="M -4.2 1.2 v 0.8 M 4.2 1.2 v 0.8"/>
      if is_startled {
        <ellipse class="hair" cy="7.6" rx="1.7" ry="2.2"/>
      } else {
        <path class="smile" d="M -2.8 6.6 q 2.8 2.8 5.6 0"/>
      }
    </g>
  </g>
}

// The forearm points at the viewer, so the elbow hangs by her side and only follows the hand a bit.
view Arm(from: Point, hand: Point, scale: F64) {
  live elbow = Point {
    x: from.x * 1.2 + hand.x * 0.2,
    y: (from.y - 29.0 * scale) * 0.7 + hand.y * 0.3,
  }

  <path
    class="sleeve"
    stroke-width={8.5 * scale}
    d="M {from.x} {-from.y} L {@elbow.x} {-@elbow.y} L {hand.x} {5.0 - hand.y}"
  />
  <ellipse class="skin" cx={hand.x} cy={4.0 - hand.y} rx="5.6" ry="4"/>
}
