// The three machines to draw: the wheels that each starts with, and the parts that it takes.
import json { Json }
import ./part { Across, Kind, Point, ground }

type Radius = Int where 1 <= it <= ground

pub table Challenge | label: Str | riders: Int | wheel_radius: Radius | rear_x: Across
    | front_x: Across {
  bicycle | "Bicycle"      | 1 | 110 | 220 | 580
  folding | "Folding bike" | 1 | 72  | 225 | 575
  tandem  | "Tandem"       | 2 | 105 | 125 | 675
}

pub Challenge is Json

pub fn Challenge.next(self) -> Challenge? { Challenge.all.get(Int(self) + 1) }

// These are for a bike that faces right. One that faces left is mirrored before it's judged.
pub fn Challenge.rear_hub(self) -> Point { Point(@rear_x, ground - @wheel_radius) }
pub fn Challenge.front_hub(self) -> Point { Point(@front_x, ground - @wheel_radius) }

// How many parts of a kind are in the box.
pub fn Challenge.allowance(self, kind: Kind) -> Int {
  match kind {
    :tube => 24
    :saddle | :pedals | :handlebars => @riders
    :chain => @riders + 1
    :hinge => if self == :folding { 4 } else { 0 }
  }
}
