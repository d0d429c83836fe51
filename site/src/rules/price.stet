// Which of two repairs with as many steps the mechanic would rather make. Distances are square
// roots of whole numbers, which every machine works out alike.
import ./geometry { distance, flipped }
import ./part { Part }
import ./step { Step, Workpiece, moved }

// The lowest wins, and the fields count in this order. So a move is the last resort, and a gap the
// first.
pub data Price {
  moves: Int = 0,
  additions: Int = 0,
  erasures: Int = 0,
  gap_length: F64 = 0.0,
  // How many parts were drawn after those that are erased.
  erased_age: Int = 0,
  // How far the parts that are added or moved end up from the sound design's.
  strangeness: F64 = 0.0,
}

pub Price is Ordered

// The price once this step has been taken on `piece` too. `design` has the sound design's parts.
pub fn Price.plus(self, step: Step, piece: Workpiece, design: [Part]) -> Price {
  var price = self
  match step {
    :close(from, to) => price.gap_length += distance(from, to)
    :erase(index) => {
      price.erasures += 1
      price.erased_age += piece.drawn - 1 - index
    }
    :add(part) => {
      price.additions += 1
      price.strangeness += strangeness(part, design)
    }
    :move(index, end, to) => {
      part = piece.drawn_part(index) else panic("only a part that's there can be moved")
      price.moves += 1
      price.strangeness += strangeness(moved(part, end, to), design)
    }
  }

  price
}

fn strangeness(part: Part, design: [Part]) -> F64 {
  min(way_to_design(part, design), way_to_design(flipped(part), design))
}

// A stroke is drawn the same way round as the one that it's nearest to in the sound design.
pub fn like_design(part: Part, design: [Part]) -> Part {
  if way_to_design(flipped(part), design) < way_to_design(part, design) {
    flipped(part)
  } else {
    part
  }
}

fn way_to_design(part: Part, design: [Part]) -> F64 {
  var least = F64.max_value()
  for other in design {
    if other.kind == part.kind { least = min(least, way_between(part, other)) }
  }

  least
}

fn way_between(one: Part, other: Part) -> F64 {
  distance(one.from, other.from) + if one.kind.is_stroke { distance(one.to, other.to) } else { 0.0 }
}
