// The geometry of points and tubes on the sheet.
import ./part { Part, Point }

// Tubes are drawn 14 wide, so an end that's this close to a tube's center line overlaps its ink.
pub const touching = 13

pub fn distance(from: Point, to: Point) -> F64 { F64(from.squared_distance(to)).sqrt() }

// The same stroke, drawn from its other end.
pub fn flipped(part: Part) -> Part { Part { kind: part.kind, from: part.to, to: part.from } }

pub fn is_on(tube: Part, point: Point) -> Bool {
  point == tube.from or point == tube.to or is_partway_along(tube, point)
}

pub fn is_partway_along(tube: Part, point: Point) -> Bool {
  (along, aside) = offsets(tube, point)
  squared_length = tube.from.squared_distance(tube.to)
  0 < along < squared_length and aside * aside <= touching * touching * squared_length
}

// How far a point is along a tube, and how far to its side. Both distances are multiplied by the
// tube's length, which keeps them whole.
pub fn offsets(tube: Part, point: Point) -> (Int, Int) {
  (run, rise) = (tube.to.x - tube.from.x, tube.to.y - tube.from.y)
  (x, y) = (point.x - tube.from.x, point.y - tube.from.y)
  (x * run + y * rise, x * rise - y * run)
}

// The sums are in whole numbers, so that every machine rounds them alike.
pub fn nearest_on(tube: Part, point: Point) -> Point {
  (along, whole) = (offsets(tube, point).0, tube.from.squared_distance(tube.to))
  if along <= 0 { return tube.from }
  if along >= whole { return tube.to }
  Point(
    between(tube.from.x, tube.to.x, along, whole),
    between(tube.from.y, tube.to.y, along, whole),
  )
}

fn between(from: Int, to: Int, share: Int, whole: Int) -> Int {
  (from * (whole - share) + to * share + whole / 2) / whole
}
