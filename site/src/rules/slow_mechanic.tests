// A slow, plain mechanic for the short repairs, written from README.md's words. It tries every step
// on the real checks, and shares no code with the real one beyond those.
import ./assembly { Assembly, assemble }
import ./designs { sound_design }
import ./drawing { Drawing }
import ./facing { slow_facing }
import ./judging { works_facing_right }
import ./part { Kind, Part, Point, fitting }

pub type Way = one_gap | two_gaps | erasure | addition | move

// The lowest cost wins.
pub data Outcome { drawing: Drawing, cost: F64 }

// The first way that works, with each of its repairs that ties for the best.
pub fn best_short_repairs(drawing: Drawing) -> (Way, List<Drawing>)? {
  if slow_facing(drawing) == :left {
    (way, repairs) = try best_short_repairs(drawing.mirrored())
    return (way, repairs.map(repair => repair.mirrored()))
  }

  for way in Way.all {
    working = outcomes(drawing, way).filter(outcome => works_facing_right(outcome.drawing))
    least = working.map(outcome => outcome.cost).min() else continue
    return (way, working.filter(it => it.cost < least + 0.000001).map(it => it.drawing))
  }

  none
}

pub fn outcomes(drawing: Drawing, way: Way) -> List<Outcome> {
  match way {
    :one_gap => gaps_closed(drawing)
    :two_gaps => gaps_closed(drawing)
      .flat_map(first => gaps_closed(first.drawing)
        .map(it => Outcome { ..it, cost: first.cost + it.cost }))
    :erasure => List.filled_by(drawing.parts.size, index => {
      var rest = copy drawing
      rest.erase(index)
      Outcome { drawing: rest, cost: F64(-index) }
    })
    :addition => added(drawing)
    :move => moved(drawing)
  }
}

pub fn is_same_bike(one: Drawing, other: Drawing) -> Bool {
  one.parts.size == other.parts.size and one.parts.all(part => other.has(part))
}

fn apart(one: Point, other: Point) -> F64 { F64(one.x - other.x).hypot(F64(one.y - other.y)) }

fn keep(edit found: List<Outcome>, drawing: Drawing, parts: [Part], cost: F64) {
  if Drawing.of(drawing.challenge, parts) is some(next) {
    found.push(Outcome { drawing: next, cost })
  }
}

fn gaps_closed(drawing: Drawing) -> List<Outcome> {
  Assembly { bike, points } = assemble(drawing)
  var found = List<Outcome>()
  for joint in 2..points.size {
    (from, own) = (points[joint], bike.tubes_through(joint))
    var ends = List<Point>()
    for other, point in points {
      if other != joint and not bike.tubes_through(other).any(tube => own.has(tube)) {
        ends.push(point)
      }
    }

    for tube in bike.all(:tube) {
      if not own.has(tube) { ends.push(foot(drawing.parts[tube], from)) }
    }

    for to in ends.filter(to => apart(from, to) <= 40.0) {
      parts = drawing.parts.map(part => Part {
        kind: part.kind,
        from: if part.from == from { to } else { part.from },
        to: if part.to == from { to } else { part.to },
      })

      keep(edit found, drawing, parts, apart(from, to))
    }
  }

  found
}

fn foot(tube: Part, at: Point) -> Point {
  (run, rise) = (tube.to.x - tube.from.x, tube.to.y - tube.from.y)
  whole = run * run + rise * rise
  along = ((at.x - tube.from.x) * run + (at.y - tube.from.y) * rise).clamp(0, whole)
  Point(
    (F64(tube.from.x) + F64(run * along) / F64(whole)).round().to_int_clamped(0, 800),
    (F64(tube.from.y) + F64(rise * along) / F64(whole)).round().to_int_clamped(0, 460),
  )
}

fn places(drawing: Drawing, kind: Kind) -> List<Point> {
  Assembly { bike, points } = assemble(drawing)
  var found = copy points
  for tube in bike.members.filter(member => kind == :hinge and member.kind == :tube) {
    for i in 1..tube.path.size {
      (a, b) = (points[tube.path[i - 1]], points[tube.path[i]])
      found.push(Point((a.x + b.x) / 2, (a.y + b.y) / 2))
    }
  }

  found
}

fn from_design(drawing: Drawing, part: Part) -> F64 {
  alike = sound_design(drawing.challenge).parts.filter(other => other.kind == part.kind)
  distances = alike.map(other => if part.kind.is_stroke {
    min(
      apart(part.from, other.from) + apart(part.to, other.to),
      apart(part.from, other.to) + apart(part.to, other.from),
    )
  } else {
    apart(part.from, other.from)
  })

  distances.min() else panic("each design has every kind of part that's in its box")
}

fn added(drawing: Drawing) -> List<Outcome> {
  var found = List<Outcome>()
  for kind in Kind.all.filter(kind => drawing.has_spare(kind)) {
    all = places(drawing, kind)
    for index, from in all {
      for to in if kind.is_stroke { all[..index] } else { all[index..index + 1] } {
        part = Part { kind, from, to }
        keep(edit found, drawing, drawing.parts + [part], from_design(drawing, part))
      }
    }
  }

  found
}

fn moved(drawing: Drawing) -> List<Outcome> {
  var found = List<Outcome>()
  for index, part in drawing.parts {
    for to in places(drawing, part.kind) {
      for next in [fitting(part.kind, to), Part { ..part, to }, Part { ..part, from: to }] {
        if next == part { continue }
        parts = drawing.parts[..index] + [next] + drawing.parts[index + 1..]
        keep(edit found, drawing, parts, from_design(drawing, next))
      }
    }
  }

  found
}
