// The sheet of graph paper that the player draws on.
import ../motion/figure { Figure, Shape }
import ../motion/vector { Vector }
import ../rules/assembly { assemble }
import ../rules/facing { Facing, facing_of }
import ../rules/fault { Culprit }
import ../rules/part { Part, ground, sheet_height, sheet_width }
import ../state/pen
import ../state/workshop
import ./bike_art { BikeArt, PartArt }

// It's never mirrored, so that the wheels keep still when a stroke turns the bike round.
pub view Sheet() {
  live facing = facing_of(workshop.drawing)
  live figure = Figure.of(assemble(workshop.drawing)).pointing(@facing)
  live marked: List<Culprit> = if pen.doomed is some(index) { [:part(index)] } else { [] }

  <svg
    id="sheet"
    viewBox="0 0 {sheet_width} {sheet_height}"
    role="application"
    aria-label="Drawing sheet. The arrow keys move the pen, and Enter clicks."
    tabindex="0"
    on.keydown={press_key(event)}
    on.pointerdown={pen.press(event)}
    on.pointermove={pen.follow(event)}
    on.pointerup={pen.release(event)}
    on.pointercancel={pen.cancel()}
    on.pointerleave={pen.leave()}
  >
    <Paper/>
    <BikeArt figure={@figure} marked={@marked}/>
    if workshop.drawing.parts.is_empty() and pen.anchor is none { <Invitation figure={@figure}/> }
    if pen.draft is some(part) { <Draft part={part} figure={@figure} facing={@facing}/> }
    if pen.tool == :eraser and pen.cursor is some(at) {
      <circle class="tip" cx={at.x} cy={at.y} r="12"/>
    }
  </svg>
}

fn press_key(event: KeyEvent) {
  if event.alt or event.ctrl or event.meta { return }
  step = if event.shift { 50.0 } else { 10.0 }
  match event.key {
    "ArrowLeft" => pen.nudge(Vector(-step, 0.0))
    "ArrowRight" => pen.nudge(Vector(step, 0.0))
    "ArrowUp" => pen.nudge(Vector(0.0, -step))
    "ArrowDown" => pen.nudge(Vector(0.0, step))
    "Enter" | " " => if not event.repeat { pen.tap() }
    else => return
  }

  event.prevent_default()
}

view Invitation(figure: Figure) {
  <text class="question" x="400" y="112">"What goes between the wheels?"</text>
  <text class="nudge" x="400" y="152">"Drag from a hub to draw your first tube."</text>
  <circle class="beckon" cx={figure.rear_hub.x} cy={figure.rear_hub.y} r="22"/>
  <circle class="beckon" cx={figure.front_hub.x} cy={figure.front_hub.y} r="22"/>
}

view Draft(part: Part, figure: Figure, facing: Facing) {
  live shape = Shape { kind: part.kind, path: [Vector.at(part.from), Vector.at(part.to)] }

  <g class="draft">
    if part.is_well_formed() {
      <PartArt shape={@shape.pointing(facing)} figure={figure}/>
    }
  </g>
  for index, at in pen.passed key index { <circle class="tip joined" cx={at.x} cy={at.y} r="15"/> }
  if pen.anchor is some(at) { <circle class="anchor" cx={at.x} cy={at.y} r="7"/> }
  <circle
    class="tip"
    class.joined={pen.snapped is not none}
    cx={part.to.x}
    cy={part.to.y}
    r={if pen.snapped is none { 6 } else { 15 }}
  />
}

pub view Paper() {
  <defs>
    <pattern id="squares" width="20" height="20" patternUnits="userSpaceOnUse">
      <path class="squares" d="M 20 0 H 0 V 20"/>
    </pattern>
  </defs>
  <rect fill="url(#squares)" width={sheet_width} height={ground}/>
  <rect class="floor" y={ground} width={sheet_width} height={sheet_height - ground}/>
  <path class="floor-line" d="M 0 {ground} H {sheet_width}"/>
}
