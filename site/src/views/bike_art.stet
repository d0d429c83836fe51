// Draws a bike inside an <svg>.
import math { tau }
import ../motion/figure { Figure, Shape, crank_arm }
import ../motion/mending { Touch }
import ../motion/vector { Vector }
import ../rules/facing { Facing }
import ../rules/fault { Culprit }
import ../rules/part { Kind, sheet_width }

// From the back of the picture to the front.
const layers: List<Kind> = [:tube, :chain, :saddle, :handlebars, :pedals, :hinge]

pub view BikeArt(figure: Figure, marked: [Culprit] = [], touches: [Touch?] = []) {
  <g class="bike">
    <Wheel hub={figure.rear_hub} fold={0.0} figure={figure} is_marked={marked.has(:rear_wheel)}/>
    <Wheel
      hub={figure.front_hub}
      fold={figure.fold}
      figure={figure}
      is_marked={marked.has(:front_wheel)}
    />
    for kind in layers {
      for index, shape in figure.shapes key index {
        if shape.kind != kind { continue }
        <g
          class="part {kind.name}"
          class.marked={marked.has(:part(index))}
          data-part={index}
          data-touch={if touches.get(index) is some(some(touch)) { touch.name } else { none }}
          opacity={shape.opacity}
        >
          <PartArt shape={shape} figure={figure}/>
        </g>
      }
      if kind == :tube { <Rivets figure={figure}/> }
    }
  </g>
}

// Shows a right-facing picture the way round that its bike was drawn. Words would be mirrored too,
// so they go outside it, and are placed by `Vector.facing`.
pub view Faced(facing: Facing, children: view()) {
  match facing {
    :right => children()
    :left => <g class="mirrored" transform="translate({sheet_width} 0) scale(-1 1)">children()</g>
  }
}

// A part on its own, for a button.
pub view PartIcon(kind: Kind) {
  <svg class="part-icon" viewBox="-46 -36 92 62" aria-hidden="true">
    match kind {
      :tube => <Tube path="M -32 16 L 32 -26"/>
      :chain => <Chain
        from={Vector(-30.0, -5.0)}
        to={Vector(18.0, -5.0)}
        radii={(11.0, 22.0)}
        turn={0.0}
      />
      else => <Fitting kind={kind} turn={-0.3}/>
    }
  </svg>
}

view Wheel(hub: Vector, fold: F64, figure: Figure, is_marked: Bool) {
  live radius = figure.wheel_radius
  live turn = (hub.x + figure.rolled) / @radius
  live spokes = spoke_path(@radius - 10.0)

  <g
    class="wheel"
    class.marked={is_marked}
    transform="translate({hub.svg()}) scale({fold.cos()} 1) rotate({@turn.to_degrees()})"
  >
    <path class="spokes" d={@spokes}/>
    <circle class="rim" r={@radius - 10.0}/>
    <circle class="tire" r={@radius - 4.5}/>
    <rect class="reflector" x={@radius * 0.6} y="-9" width="7" height="18" rx="3.5"/>
    <circle class="hub" r="11"/>
  </g>
}

fn spoke_path(radius: F64) -> Text {
  List
    .filled_by(18, spoke => {
      angle = F64(spoke) * tau / 18.0
      lacing = if spoke % 2 == 0 { 1.2 } else { -1.2 }
      "M {Vector(9.0, 0.0).rotated(angle + lacing).svg()} L {Vector(radius, 0.0).rotated(angle).svg()}"
    })
    .join(" ")
}

view Rivets(figure: Figure) {
  for index, rivet in figure.rivets() + [figure.rear_hub, figure.front_hub] key index {
    <circle class="rivet" cx={rivet.x} cy={rivet.y} r="5"/>
  }
}

pub view PartArt(shape: Shape, figure: Figure) {
  match shape.kind {
    :tube => <Tube path={tube_path(shape)}/>
    :chain => <Chain
      from={shape.start()}
      to={shape.end()}
      radii={(figure.cog_radius(shape.start()), figure.cog_radius(shape.end()))}
      turn={shape.turn}
    />
    else => <g transform="translate({shape.start().svg()}) rotate({shape.tilt.to_degrees()})">
      <Fitting kind={shape.kind} turn={shape.turn}/>
    </g>
  }
}

view Tube(path: Str) {
  <path class="tube-edge" d={path}/>
  <path class="tube-paint" d={path}/>
}

fn tube_path(shape: Shape) -> Text {
  var path = "M {shape.start().svg()}"
  for index in 1..shape.path.size {
    (from, to) = (shape.path[index - 1], shape.path[index])
    bend = from.toward(to, 0.5) - (to - from).sideways() * shape.bow
    path.add(if shape.bow == 0.0 { " L {to.svg()}" } else { " Q {bend.svg()} {to.svg()}" })
  }

  path
}

view Chain(from: Vector, to: Vector, radii: (F64, F64), turn: F64) {
  live path = chain_path(from, to, radii.0, radii.1)

  <circle class="cog" cx={from.x} cy={from.y} r={radii.0 - 4.0}/>
  <circle class="cog" cx={to.x} cy={to.y} r={radii.1 - 4.0}/>
  <path class="chain-line" d={@path}/>
  <path class="chain-links" d={@path} stroke-dashoffset={-24.0 * turn}/>
}

fn chain_path(from: Vector, to: Vector, from_radius: F64, to_radius: F64) -> Text {
  up = Vector(0.0, -1.0).rotated((to - from).angle())
  "M {(from + up * from_radius).svg()} L {(to + up * to_radius).svg()}"
    + " A {to_radius} {to_radius} 0 0 1 {(to - up * to_radius).svg()}"
    + " L {(from - up * from_radius).svg()}"
    + " A {from_radius} {from_radius} 0 0 1 {(from + up * from_radius).svg()}"
}

// Each fitting is drawn with its joint at the origin.
view Fitting(kind: Kind, turn: F64) {
  match kind {
    :saddle => <g transform="scale({turn.cos()} 1)">
      <path class="steel" d="M 0 0 V -8"/>
      <path
        class="leather"
        d="M -30 -21 Q -8 -15 30 -17 Q 37 -13 29 -9 Q 6 -9 -8 -3 Q -36 -2 -30 -21 Z"
      />
    </g>
    :handlebars => <g transform="scale({turn.cos()} 1)">
      <path class="steel" d="M 0 0 Q 24 -6 20 -19 Q 17 -27 -8 -24"/>
      <rect class="leather" x="-30" y="-29" width="28" height="11" rx="5.5"/>
      <circle class="brass" cx="10" cy="-30" r="4.5"/>
    </g>
    :pedals => <Pedals arm={crank_arm(turn)}/>
    else => {
      <rect class="brass" x="-15" y="-12" width="30" height="24" rx="4"/>
      <path class="steel" d="M 0 -15 V 15"/>
      <path class="screws" d="M -9 -5 h 0 M -9 5 h 0 M 9 -5 h 0 M 9 5 h 0"/>
    }
  }
}

view Pedals(arm: Vector) {
  <circle class="brass" r="15"/>
  <path class="steel" d="M {(-arm).svg()} L {arm.svg()}"/>
  <rect class="leather" x={arm.x - 12.0} y={arm.y - 4.5} width="24" height="9" rx="3"/>
  <rect class="leather" x={-arm.x - 12.0} y={-arm.y - 4.5} width="24" height="9" rx="3"/>
  <circle class="rivet" r="5"/>
}
