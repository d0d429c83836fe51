// The drawing as it was handed in, with the parts to blame for one finding picked out and named.
import ../motion/figure { Figure }
import ../motion/tags { Tag, spread_out }
import ../motion/vector { Vector }
import ../rules/assembly { Assembly }
import ../rules/facing { Facing }
import ../rules/fault { Culprit }
import ../rules/part { sheet_height, sheet_width }
import ../rules/wording { name_of }
import ./bike_art { BikeArt, Faced }
import ./sheet { Paper }

pub view Diagram(assembly: Assembly, facing: Facing, culprits: [Culprit], caption: Str) {
  live figure = Figure.of(assembly)
  live tags = culprits.map(culprit => Tag {
    name: name_of(assembly.bike, culprit),
    at: place_of(culprit, @figure),
  })

  <svg
    id="diagram"
    viewBox="0 0 {sheet_width} {sheet_height}"
    role="img"
    aria-label="The parts to blame"
  >
    <Paper/>
    <Faced facing={facing}><BikeArt figure={@figure} marked={culprits}/></Faced>
    <Tags tags={@tags} facing={facing}/>
  </svg>
  <p class="caption">{caption}</p>
}

fn place_of(culprit: Culprit, figure: Figure) -> Vector {
  match culprit {
    :rear_wheel => figure.rear_hub + Vector(0.0, figure.wheel_radius + 19.0)
    :front_wheel => figure.front_hub + Vector(0.0, figure.wheel_radius + 19.0)
    :missing(_) => Vector(400.0, 44.0)
    :part(index) => figure.shapes[index].middle() + match figure.shapes[index].kind {
      :tube => Vector(0.0, 0.0)
      :pedals => Vector(0.0, 52.0)
      :chain | :hinge => Vector(0.0, -34.0)
      :saddle | :handlebars => Vector(0.0, -54.0)
    }
  }
}

pub view Tags(tags: [Tag], facing: Facing) {
  for index, tag in spread_out(tags) key index {
    <g class="tag" transform="translate({tag.at.facing(facing).svg()})">
      <rect x={-tag.width() / 2.0} y="-13" width={tag.width()} height="26" rx="13"/>
      <text y="5">{tag.name}</text>
    </g>
  }
}
