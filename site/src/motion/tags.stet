// The labels that name parts in a picture.
import ./vector { Vector }

const row_height = 30.0

pub data Tag { name: Text, at: Vector }

pub fn Tag.width(self) -> F64 { 20.0 + 8.0 * F64(@name.size) }

// Keeps each tag in from the sheet's edges, and moves it down until it's clear of the earlier ones.
pub fn spread_out(tags: [Tag]) -> List<Tag> {
  var placed = List<Tag>()
  for wanted in tags {
    var tag = Tag {
      ..wanted,
      at: Vector(wanted.at.x.clamp(65.0, 735.0), wanted.at.y.clamp(18.0, 482.0)),
    }

    while placed.any(other => overlap(tag, other)) { tag.at.y += row_height / 3.0 }
    placed.push(tag)
  }

  placed
}

fn overlap(a: Tag, b: Tag) -> Bool {
  gap = a.at - b.at
  gap.x.abs() < (a.width() + b.width()) / 2.0 and gap.y.abs() < row_height
}
