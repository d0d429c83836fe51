// The picture of a repair: each part goes from where it was drawn to where it ends up, and each
// step has a number pinned to it. It faces right, as the steps do.
import math { tau }
import ../rules/assembly { assemble }
import ../rules/facing { Facing }
import ../rules/part { sheet_height, sheet_width }
import ../rules/repair { Repair }
import ../rules/step { Step }
import ./figure { Figure, Shape }
import ./morph { Morph, vanished }
import ./vector { Vector }

// A ring goes round both sides of the widest gap.
pub const ring_radius = 38.0

// This is the size of a number's disc on a phone, where it's largest.
const disc_radius = 27.0

pub type Touch = closed | erased | added | moved

pub table touch_of(step: Step) -> Touch {
  :close(_, _)   => :closed
  :erase(_)      => :erased
  :add(_)        => :added
  :move(_, _, _) => :moved
}

// A step is taken at `spot`, and its number is at `disc`.
pub data Pin { touch: Touch, spot: Vector, disc: Vector }

pub fn Pin.facing(self, facing: Facing) -> Pin {
  Pin { touch: @touch, spot: @spot.facing(facing), disc: @disc.facing(facing) }
}

// Where the line to the number starts.
pub fn Pin.foot(self) -> Vector {
  if @touch != :closed { return @spot }
  @spot.toward(@disc, ring_radius / @spot.distance(@disc))
}

// The morph has a shape for each part that was drawn, and then for each that's added. `touches`
// says what's done to each. An erased part stays in the picture, faintly, so that it can be pointed
// at.
pub data Mending { morph: Morph, touches: List<Touch?>, pins: List<Pin> }

pub fn Mending.of(repair: Repair) -> Mending {
  drawn = Figure.of(assemble(repair.facing.turn(repair.drawn)))
  mended = Figure.of(assemble(repair.facing.turn(repair.mended)))
  var from = copy drawn, to = Figure { ..mended, shapes: [] }, kept = 0
  for index, slot in repair.stages[repair.steps.size].slots {
    if slot is none {
      to.shapes.push(Shape { ..drawn.shapes[index], opacity: 0.6 })
      continue
    }

    if index >= drawn.shapes.size { from.shapes.push(vanished(mended.shapes[kept])) }
    to.shapes.push(mended.shapes[kept])
    kept += 1
  }

  var touches: List<Touch?> = to.shapes.map(_ => none)
  var pins = List<Pin>(), added = drawn.shapes.size
  for step in repair.steps {
    (touch, spot) = (touch_of(step), spot_of(step, to.shapes, added))
    match step {
      :close(_, _) => {}
      :erase(index) | :move(index, _, _) => touches[index] = touch
      :add(_) => {
        touches[added] = touch
        added += 1
      }
    }

    pins.push(Pin { touch, spot, disc: place_for_disc(spot, to, pins) })
  }

  Mending { morph: Morph.paired(from, to), touches, pins }
}

fn spot_of(step: Step, shapes: [Shape], next_added: Int) -> Vector {
  match step {
    :close(from, to) => Vector.at(from).toward(Vector.at(to), 0.5)
    :erase(index) => shapes[index].middle()
    :add(_) => shapes[next_added].middle()
    :move(index, end, _) =>
      shapes[index].start().toward(shapes[index].end(), if end == :from { 0.25 } else { 0.75 })
  }
}

// Somewhere near that's on the sheet, off the earlier numbers, and as clear of the bike as can be.
fn place_for_disc(spot: Vector, figure: Figure, pins: [Pin]) -> Vector {
  around = [70.0, 130.0, 190.0].flat_map(
    reach => List.filled_by(16, turn => spot + Vector(0.0, -reach).rotated(tau * F64(turn) / 16.0))
  )
  best = around.filter(is_on_sheet).max_by(at => {
    is_free = pins.all(pin => pin.disc.distance(at) >= 2.0 * disc_radius)
    (is_free, clearance(at, figure) - at.distance(spot))
  })

  best else panic("even a corner has some of the sheet near it")
}

fn is_on_sheet(at: Vector) -> Bool {
  disc_radius <= at.x <= F64(sheet_width) - disc_radius
    and disc_radius <= at.y <= F64(sheet_height) - disc_radius
}

fn clearance(at: Vector, figure: Figure) -> F64 {
  gaps = figure.shapes.map(shape => at.nearest_on_line(shape.start(), shape.end()).distance(at))
  min(gaps.min() else panic("a bike that passes has parts"), 70.0)
}
