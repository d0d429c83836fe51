// Which pedals hit the road. That goes by where they were drawn, so it's no part of the verdict,
// which only knows what's connected.
import ./drawing { Drawing }
import ./part { ground }

// Two squares of the graph paper.
const pedal_reach = 40

// The indexes of the pedals that are too low, each once, in the order that they were drawn.
pub fn low_pedals(drawing: Drawing) -> List<Int> {
  claim every index: Int { result.has(index) == is_too_low(drawing, index) }
  claim every place in 1..result.size { result[place - 1] < result[place] }

  var low = List<Int>()
  for index, part in drawing.parts {
    if part.kind == :pedals and ground - part.from.y <= pedal_reach { low.push(index) }
  }

  low
}

// Pedals are too low if their axle is 40 units or less above the ground, which is at 460.
pub spec fn is_too_low(drawing: Drawing, index: Int) -> Bool {
  drawing.parts.get(index) is some(part) and part.kind == :pedals and part.from.y >= 420
}

// The ride and the report go by the mirror image of a bike that faces left.
pub proof fn either_way_round(drawing: Drawing, index: Int) {
  claim low_pedals(drawing.mirrored()).has(index) == low_pedals(drawing).has(index)
}

// Nobody is told off for pedals on a wheel's hub, even a folding bike's.
pub proof fn pedals_on_a_hub_clear_the_road(drawing: Drawing) {
  claim every index in low_pedals(drawing) {
    drawing.parts[index].from != drawing.challenge.rear_hub()
      and drawing.parts[index].from != drawing.challenge.front_hub()
  }
}
