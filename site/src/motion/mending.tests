import ../rules/part { Point, tube }
import ../rules/sketch { point, sketch }
import ./morph { morph_seconds }

// A stray tube is erased, a down tube is added, and the handlebars move from the saddle to the
// head.
fn overhaul() -> Mending {
  drawn = sketch("XG RB RS BS SH HF saddle:S pedals:B handlebars:S chain:BR")
  steps: List<Step> = [:erase(0), :add(tube(point('B'), point('H'))), :move(8, :from, point('H'))]
  Mending.of(Repair.of(drawn, steps) else panic("that's no repair"))
}

fn shapes_at(seconds: F64) -> List<Text> {
  shapes = overhaul().morph.figure(seconds).shapes
  [0, 4, 8, 10].map(index => {
    shape = shapes[index]
    "{shape.start().svg()}, {shape.end().svg()}, {shape.opacity.to_fixed(1)}"
  })
}

test "an erased tube fades where it is, and never slides over to be the one that's added" {
  (stray, top_tube) = ("660 190, 540 100", "320 180, 520 160, 1.0")
  expect shapes_at(0.0)
    == ["{stray}, 1.0", top_tube, "320 180, 320 180, 1.0", "450 265, 450 265, 0.0"]
  expect shapes_at(1.9)
    == ["{stray}, 0.8", top_tube, "420 170, 420 170, 1.0", "415 317.5, 485 212.5, 0.5"]
  expect shapes_at(morph_seconds)
    == ["{stray}, 0.6", top_tube, "520 160, 520 160, 1.0", "380 370, 520 160, 1.0"]
}

test "each step is pinned to its part, and no other part is touched" {
  mending = overhaul()
  expect mending.pins.map(pin => "{pin.touch.name} {pin.spot.svg()}")
    == ["erased 600 145", "added 450 265", "moved 520 160"]
  expect mending.touches.map(touch => "{touch?.name else "-"}").join(" ")
    == "erased - - - - - - - moved - added"
}

test "four numbers are whole and apart, even for steps in one place" (at: Point) {
  (spot, figure) = (Vector.at(at), overhaul().morph.from)
  var pins = List<Pin>()
  for _ in 0..4 {
    disc = place_for_disc(spot, figure, pins)
    expect 27.0 <= disc.x <= 773.0 and 27.0 <= disc.y <= 473.0
    expect disc.distance(spot) > ring_radius + 27.0
      and pins.all(pin => pin.disc.distance(disc) >= 54.0)
    pins.push(Pin { touch: :closed, spot, disc })
  }
}
