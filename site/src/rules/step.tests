import ./bikes { linked }
import ./link { encode }
import ./part { chain, fitting, tube }
import ./sketch { point, sketch }

fn piece(code: Str) -> Workpiece { Workpiece.of(linked(code)) }

fn taken(code: Str, step: Step) -> Text? {
  if piece(code).allows(step) { encode(try piece(code).after(step).drawing()) } else { none }
}

test "a gap takes every end and fitting on its joint, and nothing else" {
  drawn = "bicycle_tube-220-350-300-200_saddle-300-200_chain-300-200-580-350_tube-330-100-330-300"
  expect taken(drawn, :close(Point(300, 200), Point(330, 200)))
    == drawn.replace("300-200", "330-200")
}

test "a gap is at most 40 units, to a joint or to the nearest point of a tube" {
  rail = "bicycle_tube-100-100-400-100"
  expect piece("{rail}_saddle-200-140").allows(:close(Point(200, 140), Point(200, 100)))
  expect not piece("{rail}_saddle-200-141").allows(:close(Point(200, 141), Point(200, 100)))
  expect not piece("{rail}_saddle-200-120").allows(:close(Point(200, 120), Point(201, 100)))
  expect piece("{rail}_saddle-124-132").allows(:close(Point(124, 132), Point(100, 100)))
  expect not piece("{rail}_saddle-125-132").allows(:close(Point(125, 132), Point(100, 100)))
}

test "there's no gap from a hub, along a tube, or to a tube that the joint is on" {
  expect piece("bicycle_pedals-240-350").allows(:close(Point(240, 350), point('R')))
  expect not piece("bicycle_pedals-240-350").allows(:close(point('R'), Point(240, 350)))
  touching = piece("bicycle_tube-100-100-400-100_saddle-120-110")
  expect not touching.allows(:close(Point(120, 110), Point(100, 100)))
  expect not touching.allows(:close(Point(120, 110), Point(120, 100)))
}

test "no step leaves a stroke with no length, a part drawn twice, or more than the box holds" {
  expect not piece("bicycle_chain-240-350-220-350").allows(:close(Point(240, 350), point('R')))
  bike = Workpiece.of(sketch("RS RB saddle:S"))
  expect bike.allows(:move(0, :to, point('F')))
  expect not bike.allows(:move(0, :to, each(point('R'), point('B'), point('S'))))
  expect bike.allows(:add(chain(point('S'), point('R'))))
  expect not bike.allows(:add(tube(point('S'), point('R'))))
  expect not bike.allows(:add(fitting(each(Kind.saddle, Kind.hinge), point('B'))))
}

test "only a hinge may go midway between neighboring joints" {
  bike = Workpiece.of(sketch("SH saddle:T", :folding))
  expect bike.allows(:add(fitting(:hinge, each(point('T'), Point(370, 175), Point(470, 165)))))
  expect not bike.allows(:add(fitting(:hinge, Point(400, 172))))
  expect not bike.allows(:add(fitting(:pedals, Point(370, 175))))
}

test "an erasure changes no other part's index" {
  bike = Workpiece.of(sketch("RS SH HF")).after(:erase(0))
  expect not bike.allows(:erase(each(-1, 0, 3)))
  expect bike.after(:erase(2)).drawing() == sketch("SH")
}
