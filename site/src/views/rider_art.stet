// Draws the test riders. Each has one leg behind the bike, so that's drawn separately.
import ../motion/pose { Pose, bend }
import ../motion/vector { Vector }

const leg_bone = 132.0
const arm_bone = 78.0

pub view FarLeg(pose: Pose) {
  <g class="far"><Leg hip={pose.hip} foot={pose.far_foot}/></g>
}

pub view RiderArt(pose: Pose, seat: Int, is_alarmed: Bool) {
  live shoulder = pose.hip.toward(pose.neck, 0.88)
  live chest = pose.hip.toward(pose.neck, 0.18)
  live tilt = (pose.neck - pose.hip).angle().to_degrees() + 80.0

  <g class="rider seat-{seat}">
    <Leg hip={pose.hip} foot={pose.near_foot}/>
    <Limb name="torso" path="M {@chest.svg()} L {@shoulder.svg()}"/>
    <path class="stripes" d="M {@chest.svg()} L {@shoulder.svg()}"/>
    <g transform="translate({pose.hip.toward(pose.neck, 1.28).svg()}) rotate({@tilt})">
      <Face is_alarmed={is_alarmed}/>
    </g>
    <Limb
      name="arm"
      path="M {@shoulder.svg()} L {bend(pose.hand, @shoulder, arm_bone).svg()} L {pose.hand.svg()}"
    />
    <circle class="skin" cx={pose.hand.x} cy={pose.hand.y} r="12"/>
  </g>
}

view Leg(hip: Vector, foot: Vector) {
  live ankle = foot - Vector(8.0, 18.0)

  <Limb name="leg" path="M {hip.svg()} L {bend(hip, @ankle, leg_bone).svg()} L {@ankle.svg()}"/>
  <path class="shoe" d="M {foot.svg()} m -22 -3 v -16 q 20 -6 38 2 q 10 4 10 14 Z"/>
}

view Limb(name: Literal, path: Str) {
  <g class={name}>
    <path class="outline" d={path}/>
    <path class="cloth" d={path}/>
  </g>
}

view Face(is_alarmed: Bool) {
  <path class="skin" d="M 29 -7 l 11 13 l -12 5 A 30 30 0 1 1 29 -7"/>
  <path class="helmet" d="M -37 -2 Q -38 -42 0 -42 Q 28 -42 33 -18 l 13 3 Z"/>
  if is_alarmed {
    <circle class="wide-eye" cx="14" cy="-1" r="8"/>
    <ellipse cx="15" cy="18" rx="5" ry="6"/>
  } else {
    <path class="smile" d="M 6 14 q 7 8 16 4"/>
  }
  <circle cx="16" cy="-1" r="3.2"/>
}

// The bubble stays in the sky, behind the speaker if there's room, and points its tail at them.
pub view Speech(words: Str, speaker_x: F64) {
  live width = 40.0 + 11.5 * F64(words.char_count())
  live left = max(20.0, speaker_x - @width - 50.0)
  live tail = (speaker_x - @left).clamp(46.0, @width - 20.0)

  <g class="speech" transform="translate({@left} 18)">
    <path d="M 16 0 H {@width - 16.0} q 16 0 16 16 v 16 q 0 16 -16 16 H {@tail} l 6 22 l -30 -22 H 16 q -16 0 -16 -16 v -16 q 0 -16 16 -16"/>
    <text x={@width / 2.0} y="31">{words}</text>
  </g>
}
