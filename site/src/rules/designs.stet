// A sound design for each challenge. These are only shown, and no drawing is judged against them.
import ./challenge { Challenge }
import ./drawing { Drawing }
import ./part { Part, Point, chain, fitting, tube }

// The labels give the names that a frame builder calls the tubes by.
pub data Design { challenge: Challenge, parts: List<Part>, labels: List<(Text, Point)> }

pub fn Design.drawing(self) -> Drawing {
  Drawing.of(@challenge, @parts) else panic("a design has to be one that a player could draw")
}

pub fn sound_design(challenge: Challenge) -> Design {
  (rear, front) = (challenge.rear_hub(), challenge.front_hub())
  match challenge {
    :bicycle => roadster(rear, front)
    :folding => folder(rear, front)
    :tandem => tandem(rear, front)
  }
}

fn roadster(rear: Point, front: Point) -> Design {
  (pedals, seat) = (Point(368, 372), Point(311, 182))
  (saddle, bars) = (Point(296, 132), Point(514, 130))
  Design {
    challenge: :bicycle,
    parts: rear_end(rear, seat, pedals)
      + outfit(saddle, pedals, bars)
      + [tube(seat, Point(526, 170)), tube(pedals, Point(538, 210)), tube(front, bars)],
    labels: [
      ("chain stay", Point(282, 400)),
      ("seat stay", Point(240, 215)),
      ("seat tube", Point(376, 232)),
      ("top tube", Point(420, 152)),
      ("down tube", Point(480, 322)),
      ("fork", Point(598, 284)),
    ],
  }
}

fn folder(rear: Point, front: Point) -> Design {
  (pedals, seat) = (Point(365, 385), Point(329, 265))
  (saddle, bars) = (Point(290, 135), Point(512, 136))
  Design {
    challenge: :folding,
    parts: rear_end(rear, seat, pedals)
      + outfit(saddle, pedals, bars)
      + [tube(seat, Point(538, 240)), tube(pedals, Point(549, 284)), tube(front, bars)]
      + [fitting(:hinge, Point(415, 255)), fitting(:hinge, Point(415, 358))],
    labels: [
      ("seat post", Point(250, 205)),
      ("hinge", Point(415, 222)),
      ("hinge", Point(468, 376)),
      ("stem", Point(562, 180)),
    ],
  }
}

fn tandem(rear: Point, front: Point) -> Design {
  (pedals, seat) = (Point(478, 375), Point(421, 185))
  (saddle, bars) = (Point(406, 135), Point(609, 135))
  (rear_pedals, rear_seat) = (Point(268, 375), Point(211, 185))
  (rear_saddle, rear_bars) = (Point(196, 135), Point(325, 148))
  Design {
    challenge: :tandem,
    parts: rear_end(rear, rear_seat, rear_pedals)
      + outfit(rear_saddle, rear_pedals, rear_bars)
      + [tube(rear_seat, seat), tube(rear_pedals, seat), tube(rear_pedals, pedals)]
      + [tube(Point(336, 185), rear_bars), chain(pedals, rear_pedals)]
      + outfit(saddle, pedals, bars)
      + [tube(seat, Point(624, 185)), tube(pedals, Point(636, 225)), tube(front, bars)],
    labels: [
      ("stoker", Point(196, 92)),
      ("captain", Point(406, 92)),
      ("diagonal", Point(345, 280)),
      ("timing chain", Point(378, 422)),
    ],
  }
}

// The two stays and the chain.
fn rear_end(hub: Point, seat: Point, pedals: Point) -> List<Part> {
  [tube(hub, pedals), tube(hub, seat), chain(pedals, hub)]
}

// One rider's seat tube and fittings.
fn outfit(saddle: Point, pedals: Point, bars: Point) -> List<Part> {
  [
    tube(pedals, saddle),
    fitting(:saddle, saddle),
    fitting(:pedals, pedals),
    fitting(:handlebars, bars),
  ]
}
