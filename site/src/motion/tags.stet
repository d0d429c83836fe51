// The labels that name parts in a picture.
import ../rules/part { sheet_height, sheet_width }
import ./vector { Vector }

const row_height = 30.0

pub data Tag { name: Text, at: Vector }

pub fn Tag.width(self) -> F64 { 20.0 + 8.0 * F64(@name.size) }

// Keeps each tag in from the sheet's edges, and clear of the earlier ones.
pub fn spread_out(tags: [Tag]) -> List<Tag> {
  var placed = List<Tag>()
  for wanted in tags {
    tag = Tag { ..wanted, at: on_sheet(wanted.at) }
    placed.push(if is_clear(tag, placed) { tag } else { moved_clear(tag, placed) })
  }

  placed
}

fn on_sheet(at: Vector) -> Vector { Vector(at.x.clamp(65.0, 735.0), at.y.clamp(18.0, 482.0)) }

// The nearest clear spot wins, and then the lowest. On a full sheet, the tag stays where it is.
fn moved_clear(tag: Tag, placed: [Tag]) -> Tag {
  var choices = List<Tag>()
  for y in 0..sheet_height by 10 {
    for x in 0..sheet_width by 10 {
      moved = Tag { ..tag, at: on_sheet(Vector(F64(x), F64(sheet_height - y))) }
      if is_clear(moved, placed) { choices.push(moved) }
    }
  }

  choices.min_by(moved => moved.at.distance(tag.at)) else tag
}

fn is_clear(tag: Tag, placed: [Tag]) -> Bool { not placed.any(other => overlap(tag, other)) }

fn overlap(a: Tag, b: Tag) -> Bool {
  gap = a.at - b.at
  gap.x.abs() < (a.width() + b.width()) / 2.0 and gap.y.abs() < row_height
}
