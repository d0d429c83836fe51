// What the player is asked to draw, and the checks that it will face.
import ../rules/challenge { Challenge }
import ../rules/fault { Check, checks_for }

table heading(challenge: Challenge) -> Str {
  :bicycle => "You’ve seen thousands. No peeking."
  :folding => "Now one that fits on the train."
  :tandem  => "A bicycle made for two."
}

table invitation(challenge: Challenge) -> Str {
  :bicycle => "Here are two wheels. Add tubes, a saddle, pedals, handlebars and a chain. Our test rider will get on whatever you draw."
  :folding => "Draw a bike on these small wheels, and add hinges. It has to get to the station, and then fold in half."
  :tandem  => "Each rider needs a saddle, pedals and handlebars. Both of them pedal, and just one steers."
}

pub table check_title(check: Check) -> Str {
  :frame    => "A braced frame"
  :drive    => "A driven wheel"
  :steering => "A free steering fork"
  :fold     => "A clean fold"
}

table check_summary(check: Check) -> Str {
  :frame    => "It holds the rider up."
  :drive    => "Pedaling makes it go."
  :steering => "It can dodge a haystack."
  :fold     => "The wheels come together."
}

// A check's exact rule, a paragraph at a time.
fn check_rule(check: Check) -> List<Text> {
  match check {
    :frame => [
      "Each rider has a saddle, and tubes attach every part to both wheels. Tubes that only cross aren’t joined, even under a hinge. Any other part that’s fitted or ends there does join them.",
      "Joints pivot, so triangles have to lock together the rear hub, any pedals that aren’t on the fork, each saddle or its post, and the head, where the fork meets the frame. Parts that meet twice are locked too. A head tube counts as one corner.",
      "A fork that can’t turn has to be braced too, unless one tube fewer at the front hub would leave a braced frame and a fork that handlebars turn. Any head tube that it would then have still counts.",
    ]
    :drive => [
      "Each rider has pedals. Each pair is on a wheel’s hub, or is linked to one by chains. A chain only drives what’s at its two ends.",
    ]
    :steering => [
      "The fork is the tube from the front hub. It carries on wherever just two tubes meet end to end, unless there are handlebars on that bend.",
      "One of the fork’s joints, other than a hub, is on every run of tubes between the wheels, not counting runs through a basket. The head is that joint, or a head tube through it. No tube runs on through the head from the frame to the fork.",
      "A basket is any tubes that join the stem, or the handlebars on it, to the fork below the head or to its hub, and touch nothing else. They turn with the fork and don’t lock it. A tube from them to the frame still locks it, and one that ends on a bend in the fork is a third tube there, which ends the fork.",
      "A single joint that holds pedals, a saddle or a saddle’s post is the head only if handlebars are on that joint, or on a stem whose every run of tubes to the front wheel passes through it. Handlebars on the fork itself won’t do. A joint holds a saddle’s post if every run of tubes to that saddle, from either wheel, passes through the joint.",
      "A stem has no basket if it stands on a single joint that holds pedals, a saddle or a saddle’s post, or if it meets a head tube in two places. The number of tubes and bends makes no difference. A joint with the handlebars right on it can still be the head.",
      "Where the fork’s own tube runs on above or below the head, it’s the stem or the fork, and isn’t a second place. If a stem does meet a head tube twice, one of its own tubes can be the head tube, with a basket beyond it, only if the frame is braced that way.",
      "The frame’s tubes end on a head tube in at least two places. It carries no pedals, saddle or rear wheel, and every saddle is on the rear wheel’s side of it. It may be the fork’s own tube, less the front hub.",
      "Each rider has handlebars. Just one pair is on the head, the fork or a stem from them. No saddle is on the fork or that stem, and no chain ties either to the frame.",
    ]
    :fold => [
      "Some of the hinges, with the rest left latched, make a clean cut. Every run of tubes from the rear wheel to the fork has one of them on the way, not counting any at the hub or the head. The cut is at the first of them from the rear wheel that part the bike in two, and no chain crosses that fold.",
      "If several cuts are clean, the bike folds at the one nearest its rear wheel, and its other hinges stay latched.",
    ]
  }
}

const facing_rule: List<Text> = [
  "A drawing faces the way that passes every check, or else the way that fails only the fold.",
  "If that doesn’t settle it, the rear wheel is the one with more tubes and chains on its hub. If that’s level, the front wheel is the one with fewer tubes on its shortest run to any handlebars, and no run counts as the longest. If that’s level too, it faces right.",
  "This may misread an odd bike that fails. Saddles and handlebars point the way that it faces.",
]

const clearance_rule: List<Text> = [
  "A pair of pedals is too low when its axle is 40 units or less above the ground, which is two squares of the graph paper. That goes by where it’s drawn, whether or not it’s attached, and no other kind of part counts.",
  "Low pedals make sparks while the bike moves, and the report names them. They don’t fail a bike.",
]

pub view Brief(challenge: Challenge, children: view()) {
  <h2>{heading(challenge)}</h2>
  <p>{invitation(challenge)}</p>
  children()
  <div>
    <div class="checks">
      for check in checks_for(challenge) {
        <Rule title={check_title(check)} summary={check_summary(check)} rule={check_rule(check)}/>
      }
    </div>
    <Rule title="Either way round" summary="Either wheel may be the front." rule={facing_rule}/>
    <Rule title="Room for the pedals" summary="Low ones hit the road." rule={clearance_rule}/>
  </div>
  <p class="muted">
    <small>
      "Only the connections decide whether it passes, so it can be any shape. Open a check for its exact rule, if you don’t mind a hint."
    </small>
  </p>
}

view Rule(title: Str, summary: Str, rule: [Text]) {
  <details>
    <summary><span><strong>{title}</strong> <small>{summary}</small></span></summary>
    for paragraph in rule { <p>{paragraph}</p> }
  </details>
}
