// Where the speech bubble goes, in the picture's coordinates.
import ../rules/facing { Facing }
import ../rules/part { sheet_height, sheet_width }
import ./camera { in_picture, zoom_for }
import ./figure { Figure }
import ./pose { Pose }
import ./ride { Ride }
import ./rider
import ./vector { Vector }

pub const half_height = 24.0

// A head fits in this radius with its helmet on, before the camera zooms out.
const head_radius = 48.0

// The room that's left for the tail, and at the picture's edges.
const gap = 24.0
const margin = 16.0

pub data Balloon { center: Vector, half_width: F64 }

// The tail starts inside the balloon, at `root`.
pub data Bubble { balloon: Balloon, root: Vector, tip: Vector }

// `figure` and `riders` are the bike and its riders at the same moment.
pub fn bubble_for(words: Str, ride: Ride, figure: Figure, riders: [Pose], seconds: F64) -> Bubble {
  // The speaker's head comes first, since it matters most that the bubble misses it.
  var heads = riders.map(pose => in_picture(ride, figure, seconds, pose.head()))
  heads.swap(0, rider.speaker(ride))
  (speaker, radius) = (heads[0], head_radius * zoom_for(ride))
  half_width = 20.0 + 5.75 * F64(words.char_count())

  // It floats over the bike if there's room, so as not to hide the parts that are to blame.
  tops = figure.tops().map(top => in_picture(ride, figure, seconds, top).y)
  over = (tops + heads.map(head => head.y - radius)).min() else panic("there's always a speaker")
  aside = radius + gap + half_width
  var choices = List<Balloon>()
  for y in [over - gap - half_height, speaker.y + radius + gap + half_height] {
    for x in [speaker.x - aside, speaker.x + aside] {
      choices.push(Balloon {
        center: inset(Vector(x, y), half_width + margin, half_height + margin),
        half_width,
      })
    }
  }

  // One side or the other always has room for it to miss the speaker's face.
  balloon = choices.min_by(choice => heads.map(head => choice.distance(head) < radius + gap / 2.0))
    else panic("there are four choices")
  root = balloon.root_toward(speaker)
  tip = speaker.toward(root, radius / speaker.distance(root))
  Bubble { balloon, root, tip: inset(tip, 3.0, 3.0) }
}

pub fn Bubble.facing(self, facing: Facing) -> Bubble {
  Bubble {
    balloon: Balloon { ..@balloon, center: @balloon.center.facing(facing) },
    root: @root.facing(facing),
    tip: @tip.facing(facing),
  }
}

// The nearest point that's this far in from the picture's sides, and from its top and bottom.
fn inset(at: Vector, across: F64, down: F64) -> Vector {
  Vector(at.x.clamp(across, F64(sheet_width) - across), at.y.clamp(down, F64(sheet_height) - down))
}

fn Balloon.distance(self, to: Vector) -> F64 {
  apart = to - @center
  max(apart.x.abs() - @half_width, 0.0).hypot(max(apart.y.abs() - half_height, 0.0))
}

fn Balloon.root_toward(self, head: Vector) -> Vector {
  reach = Vector(@half_width - half_height, 0.0)
  head.nearest_on_line(@center - reach, @center + reach)
}
