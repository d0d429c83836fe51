// Draws the test riders. Each has one leg behind the bike, so that's drawn separately.
import ../motion/bubble { Bubble, half_height }
import ../motion/pose { Pose, bend }
import ../motion/vector { Vector }

const leg_bone = 132.0
const arm_bone = 78.0

pub view FarLeg(pose: Pose) {
  <g class="far"><Leg hip={pose.hip} foot={pose.far_foot}/></g>
}

pub view RiderArt(pose: Pose, seat: Int, is_alarmed: Bool) {
  live shoulder = pose.hip.toward(pose.neck, 0.88)
  live chest = pose.hip.toward(pose.neck, 0.18)
  live tilt = (pose.neck - pose.hip).angle().to_degrees() + 80.0

  <g class="rider seat-{seat}">
    <Leg hip={pose.hip} foot={pose.near_foot}/>
    <Limb name="torso" path="M {@chest.svg()} L {@shoulder.svg()}"/>
    <path class="stripes" d="M {@chest.svg()} L {@shoulder.svg()}"/>
    <g transform="translate({pose.head().svg()}) rotate({@tilt})">
      <Face is_alarmed={is_alarmed}/>
    </g>
    <Limb
      name="arm"
      path="M {@shoulder.svg()} L {bend(pose.hand, @shoulder, arm_bone).svg()} L {pose.hand.svg()}"
    />
    <circle class="skin" cx={pose.hand.x} cy={pose.hand.y} r="12"/>
  </g>
}

view Leg(hip: Vector, foot: Vector) {
  live ankle = foot - Vector(8.0, 18.0)

  <Limb name="leg" path="M {hip.svg()} L {bend(hip, @ankle, leg_bone).svg()} L {@ankle.svg()}"/>
  <path class="shoe" d="M {foot.svg()} m -22 -3 v -16 q 20 -6 38 2 q 10 4 10 14 Z"/>
}

view Limb(name: Literal, path: Str) {
  <g class={name}>
    <path class="outline" d={path}/>
    <path class="cloth" d={path}/>
  </g>
}

view Face(is_alarmed: Bool) {
  <path class="skin" d="M 29 -7 l 11 13 l -12 5 A 30 30 0 1 1 29 -7"/>
  <path class="helmet" d="M -37 -2 Q -38 -42 0 -42 Q 28 -42 33 -18 l 13 3 Z"/>
  if is_alarmed {
    <circle class="wide-eye" cx="14" cy="-1" r="8"/>
    <ellipse cx="15" cy="18" rx="5" ry="6"/>
  } else {
    <path class="smile" d="M 6 14 q 7 8 16 4"/>
  }
  <circle cx="16" cy="-1" r="3.2"/>
}

// The tail and the balloon are one path, whose fill hides the outline where they overlap.
pub view Speech(words: Str, bubble: Bubble) {
  live center = bubble.balloon.center
  live corner = @center - Vector(bubble.balloon.half_width, half_height)
  live edge = 2.0 * bubble.balloon.half_width - 32.0
  live side = (bubble.tip - bubble.root).sideways() * (17.0 / bubble.tip.distance(bubble.root))
  live tail =
    "M {bubble.tip.svg()} L {(bubble.root - @side).svg()} L {(bubble.root + @side).svg()} Z"

  <g class="speech">
    <path d="{@tail} M {@corner.svg()} m 16 0 h {@edge} q 16 0 16 16 v 16 q 0 16 -16 16 h {-@edge} q -16 0 -16 -16 v -16 q 0 -16 16 -16"/>
    <text x={@center.x} y={@center.y + 7.0}>{words}</text>
  </g>
}
