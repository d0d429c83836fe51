// The parts that a player can draw, and the sheet that they're drawn on.
import json { Json }

pub const sheet_width = 800
pub const sheet_height = 500
pub const ground = 460

pub type Across = Int where 0 <= it <= sheet_width
pub type Down = Int where 0 <= it <= ground

// Points are whole numbers, so whether two parts meet never depends on rounding.
pub data Point { x: Across, y: Down }
pub Point is Json

pub fn Point.new(x: Across, y: Down) -> Point { Point { x, y } }

pub fn Point.squared_distance(self, other: Point) -> Int {
  (@x - other.x) * (@x - other.x) + (@y - other.y) * (@y - other.y)
}

pub fn Point.mirrored(self) -> Point { Point(sheet_width - @x, @y) }

// A stroke is drawn from one point to another. Every other part is a fitting, put on one point.
pub table Kind | label: Str   | is_stroke: Bool {
  tube         | "Tube"       | true
  saddle       | "Saddle"     | false
  pedals       | "Pedals"     | false
  handlebars   | "Handlebars" | false
  chain        | "Chain"      | true
  hinge        | "Hinge"      | false
}

pub Kind is Json

pub data Part { kind: Kind, from: Point, to: Point }
pub Part is Json

pub fn tube(from: Point, to: Point) -> Part { Part { kind: :tube, from, to } }
pub fn chain(from: Point, to: Point) -> Part { Part { kind: :chain, from, to } }
pub fn fitting(kind: Kind, at: Point) -> Part { Part { kind, from: at, to: at } }

pub fn Part.is_well_formed(self) -> Bool { @kind.is_stroke == (@from != @to) }

pub fn Part.mirrored(self) -> Part {
  Part { kind: @kind, from: @from.mirrored(), to: @to.mirrored() }
}

// It doesn't matter which end of a stroke was drawn first.
pub fn Part.is_same_as(self, other: Part) -> Bool {
  self == other or self == Part { kind: other.kind, from: other.to, to: other.from }
}
