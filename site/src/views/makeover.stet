// The drawing morphs into a sound design, and leaves its own ghost behind for comparison.
import ../motion/figure { Figure }
import ../motion/morph { Morph, morph_seconds }
import ../motion/tags { Tag }
import ../motion/vector { Vector }
import ../rules/assembly { Assembly, assemble }
import ../rules/challenge { Challenge }
import ../rules/designs { sound_design }
import ../rules/facing { Facing }
import ../rules/part { sheet_height, sheet_width }
import ./bike_art { BikeArt, Faced }
import ./diagram { Tags }
import ./sheet { Paper }

pub view Makeover(drawn: Assembly, facing: Facing, seconds: F64) {
  live design = sound_design(drawn.bike.challenge)
  live tags = @design.labels.map(((name, at)) => Tag { name, at: Vector.at(at) })
  live morph = Morph(Figure.of(drawn), Figure.of(assemble(@design.drawing())))

  <svg
    id="makeover"
    viewBox="0 0 {sheet_width} {sheet_height}"
    role="img"
    aria-label="The drawing becomes a sound design"
  >
    <Paper/>
    <Faced facing={facing}>
      <g opacity="0.13"><BikeArt figure={@morph.from}/></g>
      <BikeArt figure={@morph.figure(seconds)}/>
    </Faced>
    if seconds >= morph_seconds { <Tags tags={@tags} facing={facing}/> }
  </svg>
}

table lesson(challenge: Challenge) -> Str {
  :bicycle => "Two triangles share the seat tube, and a triangle can’t change its shape. The chain goes to the rear wheel, which leaves the front wheel held by its fork alone, and free to turn."
  :folding => "Two tubes lead to the fork, so each has a hinge. The pedals stay behind the fold with the rear wheel, so the chain never has to bend."
  :tandem  => "A diagonal turns the long middle into two more triangles. One chain links the pedals, and another takes their power to the wheel. The rear handlebars are fixed to the frame."
}

pub view Lesson(challenge: Challenge) {
  <h2>"One way to build it"</h2>
  <p>{lesson(challenge)}</p>
  <p class="muted">"The faint lines are the drawing, which hasn’t been changed."</p>
}
