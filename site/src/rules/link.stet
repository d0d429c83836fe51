// Spells a drawing out for a link, as in "bicycle_tube-220-350-320-180_saddle-320-180".
import ./challenge { Challenge }
import ./drawing { Drawing }
import ./part { Across, Down, Kind, Part, Point, fitting }

pub fn encode(drawing: Drawing) -> Text {
  var code = "{drawing.challenge.name}"
  for part in drawing.parts {
    code.add("_{part.kind.name}-{part.from.x}-{part.from.y}")
    if part.kind.is_stroke { code.add("-{part.to.x}-{part.to.y}") }
  }

  code
}

// A link with any bad part in it is refused whole, since leaving that out would be another bike.
pub fn decode(code: Str) -> Drawing? {
  words = code.split('_').list()
  challenge = try Challenge.from_name(try words.first())
  var parts = List<Part>()
  for word in words[1..] { parts.push(try decode_part(word)) }
  Drawing.of(challenge, parts)
}

fn decode_part(word: Str) -> Part? {
  match word.split('-').list() {
    [kind, x, y] => fitting(try Kind.from_name(kind), try decode_point(x, y))
    [kind, x, y, to_x, to_y] => Part {
      kind: try Kind.from_name(kind),
      from: try decode_point(x, y),
      to: try decode_point(to_x, to_y),
    }
    else => none
  }
}

fn decode_point(x: Str, y: Str) -> Point? {
  Point(try Across.of(try x.to_int()), try Down.of(try y.to_int()))
}
