// Turns the picture of one drawing into the picture of another. Each part slides to the nearest
// like it, and those that have no partner shrink away or grow in.
import ./figure { Figure, Shape }
import ./timing { eased }

pub const morph_seconds = 3.6

data Change { from: Shape, to: Shape }

pub type Morph { pub readonly from: Figure, to: Figure, changes: List<Change> }

pub fn Morph.new(from: Figure, to: Figure) -> Morph {
  var spare = from.shapes.list(), wanted = to.shapes.list(), changes = List<Change>()
  while closest_pair(spare, wanted) is some((old_index, new_index)) {
    changes.push(shortest_change(spare.remove(old_index), wanted.remove(new_index)))
  }

  changes.append(spare.map(shape => Change { from: shape, to: vanished(shape) }))
  changes.append(wanted.map(shape => Change { from: vanished(shape), to: shape }))
  Morph { from, to, changes }
}

// For two figures whose shapes are already paired off, index by index.
pub fn Morph.paired(from: Figure, to: Figure) -> Morph {
  changes = List.filled_by(from.shapes.size, index => Change {
    from: from.shapes[index],
    to: to.shapes[index],
  })

  Morph { from, to, changes }
}

pub fn Morph.figure(self, seconds: F64) -> Figure {
  share = eased(seconds, 0.5, morph_seconds - 0.3)
  if share == 0.0 { return @from }
  if share == 1.0 { return @to }
  Figure { ..@to, shapes: @changes.map(change => change.partway(share)) }
}

fn closest_pair(spare: [Shape], wanted: [Shape]) -> (Int, Int)? {
  var pairs = List<(Int, Int)>()
  for old_index, from in spare {
    for new_index, to in wanted {
      if from.kind == to.kind { pairs.push((old_index, new_index)) }
    }
  }

  pairs.min_by(pair => shortest_change(spare[pair.0], wanted[pair.1]).distance())
}

// A stroke may have been drawn from either end, and shouldn't flip over on its way.
fn shortest_change(from: Shape, to: Shape) -> Change {
  direct = Change { from, to }
  flipped = Change { from, to: Shape { ..to, path: to.path.reversed() } }
  if direct.distance() <= flipped.distance() { direct } else { flipped }
}

pub fn vanished(shape: Shape) -> Shape { Shape { ..shape, path: [shape.middle()], opacity: 0.0 } }

fn Change.distance(self) -> F64 {
  @from.start().distance(@to.start()) + @from.end().distance(@to.end())
}

fn Change.partway(self, share: F64) -> Shape {
  Shape {
    kind: @to.kind,
    path: [@from.start().toward(@to.start(), share), @from.end().toward(@to.end(), share)],
    opacity: @from.opacity + (@to.opacity - @from.opacity) * share,
  }
}
