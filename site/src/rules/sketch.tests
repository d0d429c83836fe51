// A shorthand in which tests draw bikes. Each letter is a point:
//
//        P             G       P is the top of a seat post, and G the top of a stem.
//         S----T------H        T, M, D, C and Y are each partway along the tube that's shown.
//       Y  M       D   K       K is the bottom of a head tube, between H and F.
//     R--C--B           F      R and F are the hubs. X and Z are out on their own.
//
// "RB" is a tube, "chain:BR" is a chain, and "saddle:S" is a fitting.
import ./assembly { assemble }
import ./challenge { Challenge }
import ./drawing { Drawing }
import ./fault { Fault }
import ./part { Kind, Part, Point }

const letters = "BCDFGHKMPRSTXYZ"

pub const diamond = "RB RS BS SH BH HF"
pub const fittings = "saddle:S pedals:B handlebars:H chain:BR"

pub fn point(letter: u8, challenge: Challenge = :bicycle) -> Point {
  (rear, front) = (challenge.rear_hub(), challenge.front_hub())
  (seat, bracket, head) = (Point(320, 180), Point(380, 370), Point(520, 160))
  match letter {
    'R' => rear
    'F' => front
    'S' => seat
    'B' => bracket
    'H' => head
    'P' => Point(290, 120)
    'G' => Point(540, 100)
    'T' => halfway(seat, head)
    'M' => halfway(seat, bracket)
    'D' => halfway(bracket, head)
    'C' => halfway(rear, bracket)
    'Y' => halfway(rear, seat)
    'K' => halfway(head, halfway(head, front))
    'X' => Point(660, 190)
    'Z' => Point(120, 100)
    else => panic("no point has this letter")
  }
}

pub fn halfway(a: Point, b: Point) -> Point { Point((a.x + b.x) / 2, (a.y + b.y) / 2) }

pub fn sketch(words: Str, challenge: Challenge = :bicycle) -> Drawing {
  var parts = List<Part>()
  for word in words.split(' ') {
    if word.is_empty() { continue }
    (name, rest) = word.cut(':')
    ends = rest else word
    kind = if rest is none { Kind.tube } else { Kind.from_name(name) else panic("no such kind") }
    parts.push(Part {
      kind,
      from: point(ends[0], challenge),
      to: point(ends[ends.size - 1], challenge),
    })
  }

  Drawing.of(challenge, parts) else panic("the sketch can't be drawn")
}

// The letters of some of a drawing's joints, in alphabetical order.
pub fn letters_of(drawing: Drawing, joints: [Int]) -> Text {
  points = assemble(drawing).points
  letters.bytes
    .filter(letter => joints.any(joint => points[joint] == point(letter, drawing.challenge)))
    .utf8_lossy()
}

// A fault in the words of the sketch that has it, such as "unbraced: RS, rear wheel".
pub fn spell(fault: Fault, words: Str) -> Text {
  names = fault.culprits.map(culprit => match culprit {
    :rear_wheel => "rear wheel"
    :front_wheel => "front wheel"
    :part(index) => "{words.split(' ').list()[index]}"
    :missing(kind) => "no {kind.name}"
  })

  "{fault.flaw.name}: {names.join(", ")}"
}

// A lapse of memory. Each number picks one of the points, or one of the parts.
pub type Slip = extra_tube(u8, u8) | extra(Kind, u8, u8) | forget(u8)

// A sound bike after a few slips. Parts that were all thrown down at random would seldom get past
// the first check.
pub fn misremembered(challenge: Challenge, slips: [Slip]) -> Drawing {
  extras = match challenge {
    :bicycle => ""
    :folding => "hinge:T hinge:D"
    :tandem => "saddle:T pedals:D handlebars:T chain:DB"
  }

  var drawing = sketch("{diamond} {fittings} {extras}", challenge)
  for slip in slips.first_items(8) {
    match slip {
      :extra_tube(from, to) => try_to_place(edit drawing, :tube, from, to)
      :extra(kind, from, to) =>
        try_to_place(edit drawing, kind, from, if kind.is_stroke { to } else { from })
      :forget(index) => drawing.erase(Int(index) % drawing.parts.size)
    }
  }

  drawing
}

fn try_to_place(edit drawing: Drawing, kind: Kind, from: Int, to: Int) {
  points = letters.bytes.map(letter => point(letter, drawing.challenge))
  drawing.place(Part {
    kind,
    from: points[from % points.size],
    to: points[to % points.size],
  }) catch _ {}
}
