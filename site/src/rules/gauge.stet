// The mechanic's quick gauge of how far a bike is from passing. It follows `rulebook.stet`, so
// change the two together. It blames nothing, and only decides which repairs go on to the real
// checks.
import ./geometry { is_on }
import ./mesh { Mask, Mesh, first_of, front, hubs, meet, rear, singles, spread }
import ./part { Kind }
import ./step { Workpiece }

// The trouble that each step is expected to put right. Finer amounts tell which way to go.
const one_step = 4
const no_head = 3 * one_step
const wheels_apart = 4 * one_step

// How many fittings are missing. Each takes a step of its own.
pub fn shortfall(piece: Workpiece) -> Int { Kind.all.sum(kind => missing(piece, kind)) }

pub fn missing(piece: Workpiece, kind: Kind) -> Int {
  needed = match kind {
    :tube | :chain => return 0
    :saddle | :pedals | :handlebars => piece.challenge.riders
    :hinge => if piece.challenge == :folding { 1 } else { 0 }
  }

  max(0, needed - piece.slots.count(slot => slot?.kind == kind))
}

// This is `trouble(piece) == 0`, but it stops at the first sign of any.
pub fn seems_sound(piece: Workpiece) -> Bool {
  if shortfall(piece) > 0 or not has_fork(piece) { return false }
  survey = Survey.of(piece)
  survey.idle_pedals() == 0
    and survey.has_wheels_joined()
    and survey.loose_parts() == 0
    and survey.head_trouble(at_most: 1) == 0
}

fn has_fork(piece: Workpiece) -> Bool {
  hub = piece.challenge.front_hub()
  piece.slots.any(slot => slot is some(part) and part.kind == :tube and is_on(part, hub))
}

// It's 0 for a bike that passes, and otherwise a guess at how much work is left.
pub fn trouble(piece: Workpiece) -> Int {
  survey = Survey.of(piece)
  one_step * (shortfall(piece) + survey.loose_parts() + survey.idle_pedals())
    + if survey.has_wheels_joined() { survey.head_trouble() } else { wheels_apart }
}

// What the gauge knows of a bike. `tubes` has each tube's joints, and `carried` has all those that
// tubes join to the rear wheel.
data Survey { mesh: Mesh, tubes: List<Mask>, carried: Mask, has_to_fold: Bool }

fn Survey.of(piece: Workpiece) -> Survey {
  mesh = Mesh.of(piece)
  tubes = mesh.tubes.map(tube => tube.joints)
  carried = spread(tubes, rear)
  Survey { mesh, tubes, carried, has_to_fold: piece.challenge == :folding }
}

fn Survey.has_wheels_joined(self) -> Bool { meet(@carried, front) }

fn Survey.loose_parts(self) -> Int {
  adrift = ~spread(@tubes, @carried | front)
  var stray_hinges = @mesh.hinges & adrift
  for tube in @mesh.tubes {
    if not meet(tube.joints, adrift) { stray_hinges &= ~tube.path }
  }

  stray_hinges.count_ones()
    + @tubes.count(tube => meet(tube, adrift))
    + @mesh.chains.count(chain => meet(chain, adrift))
    + [@mesh.saddles, @mesh.pedals, @mesh.handlebars].sum(kind => (kind & adrift).count_ones())
}

fn Survey.idle_pedals(self) -> Int { (@mesh.pedals & ~spread(@mesh.chains, hubs)).count_ones() }

// The frame, the steering and the fold, going by whichever head suits them best. Any fitting that's
// loose has been counted already, so it's passed over. The quickest questions come first.
fn Survey.head_trouble(self, at_most: Int = no_head) -> Int {
  fork = @fork()
  var least = at_most
  for place in singles(fork) + @unloaded_tubes(fork) {
    frame = spread(@tubes, rear, stops: place)
    if meet(frame, front) { continue }

    head = place & frame
    turning = spread(@tubes, @stem_tops(frame) | front, stops: head) & ~frame
    var found = one_step * @hindrances(head, turning)
    if found >= least { continue }
    found += @bracing_trouble(head, turning)
    if found >= least or not @could_be_head(place, frame, fork) { continue }
    if @has_to_fold { found += @fold_trouble(head | turning) }
    least = min(least, found)
  }

  least
}

// The fork's joints, less the hub. It carries on round any bend.
fn Survey.fork(self) -> Mask { spread(@tubes, front, stops: ~(@bends() | front)) & ~hubs }

fn Survey.bends(self) -> Mask {
  var once: Mask = 0, twice: Mask = 0, no_bend = rear | @mesh.handlebars
  for tube in @mesh.tubes {
    no_bend |= (tube.joints & twice) | (tube.joints & ~tube.ends)
    twice |= tube.joints & once
    once |= tube.joints
  }

  twice & ~no_bend & ~front
}

fn Survey.unloaded_tubes(self, fork: Mask) -> List<Mask> {
  loads = rear | @mesh.pedals | @mesh.saddles
  @tubes.map(tube => tube & ~front).filter(tube => meet(tube, fork) and not meet(tube, loads))
}

fn Survey.stem_tops(self, frame: Mask) -> Mask { @mesh.handlebars & @carried & ~frame }

// What else is asked of a joint or a tube that keeps the frame away from the front hub.
fn Survey.could_be_head(self, place: Mask, frame: Mask, fork: Mask) -> Bool {
  if place.count_ones() == 1 { return not @is_barred(place, frame) }
  if not @is_met_twice(place, frame) { return false }

  spans = @mesh.spans()
  not meet(@mesh.saddles & @carried, ~spread(spans, rear, stops: place))
    and (has_crown(spans, place & fork) or @swivels_with_basket(place, frame, spans))
}

fn Survey.is_barred(self, joint: Mask, frame: Mask) -> Bool {
  if meet(@mesh.handlebars, joint) { return false }
  spans = @mesh.spans()
  held = joint | ~spread(spans, hubs, stops: joint)
  (meet(@mesh.pedals, joint) or meet(@mesh.saddles & @carried, held))
    and not meet(@stem_tops(frame), ~spread(spans, front, stops: joint))
}

// Whether one of these joints is on every run between the wheels that misses the neck.
fn has_crown(spans: [Mask], joints: Mask, neck: Mask = 0) -> Bool {
  singles(joints).any(crown => not meet(spread(spans, front, stops: crown | neck), rear))
}

// The names here are those of `basket.stet`. There's no `is_unbraced_stem_tube`, since it only
// rules out a head by which the bike is unbraced anyway.
fn Survey.swivels_with_basket(self, head_tube: Mask, frame: Mask, spans: [Mask]) -> Bool {
  (head, bends) = (head_tube & frame, @bends())
  @tubes.filter(leg => meet(leg, front)).any(leg => {
    lower = @tubes.filter(tube => not meet(tube, head) and (tube == leg or not meet(tube, front)))
    own_bends = spread(lower, front, stops: ~(bends | front)) & bends
    fork = @tubes.filter(tube => tube == leg or meet(tube, own_bends))
    @has_neck(head_tube, frame, spans, fork)
  })
}

fn Survey.has_neck(self, head_tube: Mask, frame: Mask, spans: [Mask], fork: [Mask]) -> Bool {
  (head, on_fork) = (head_tube & frame, joints_of(fork))
  places = if meet(head_tube, ~on_fork) { head_tube } else { head }
  below = spread(@mesh.spans_of(fork), front, stops: head) & ~head
  struts = @tubes.filter(tube => not fork.has(tube) and tube != head_tube and meet(tube, below))
  rest = @mesh.spans_of(@tubes.filter(tube => not struts.has(tube)))
  singles(@carried & ~frame & ~below).any(neck => {
    behind = spread(spans, rear, stops: below | neck)
    stem_and_basket = spread(spans, neck, stops: head | below) & ~(head | below)
    clear_of_frame = stem_and_basket & (neck | ~behind)
    handlebars = @mesh.handlebars & spread(rest, neck, stops: head | below) & clear_of_frame
    tops = if meet(on_fork, neck) { neck } else { handlebars }
    meet(neck, behind)
      and not struts.any(
        strut => meet(strut, stem_and_basket) and meet(strut, ~(below | clear_of_frame))
      )
      and has_crown(spans, head_tube & on_fork, neck: neck)
      and (not meet(head_tube, neck) or has_one_foot(spans, below, neck, head, head))
      and singles(tops).any(top => has_one_foot(spans, below, top, places, head_tube))
  })
}

fn has_one_foot(spans: [Mask], below: Mask, from: Mask, places: Mask, feet: Mask) -> Bool {
  singles(feet).any(foot => not meet(spread(spans, from, stops: below | foot), places & ~foot))
}

fn joints_of(tubes: [Mask]) -> Mask {
  var joints: Mask = 0
  for tube in tubes { joints |= tube }
  joints
}

fn Survey.is_met_twice(self, head_tube: Mask, frame: Mask) -> Bool {
  var ends: Mask = 0
  for tube in @mesh.tubes {
    if meet(tube.joints, frame & ~head_tube) { ends |= tube.ends }
  }

  (ends & head_tube).count_ones() >= 2
}

fn Survey.hindrances(self, head: Mask, turning: Mask) -> Int {
  handlebars = @mesh.handlebars & @carried
  captains = (handlebars & (head | turning)).count_ones()
  (if handlebars == 0 { 0 } else { (captains - 1).abs() })
    + (@mesh.saddles & turning).count_ones()
    + @mesh.chains.count(chain => meet(chain, turning) and meet(chain, ~turning))
}

// One tube often braces everything, so each load that isn't held adds only a little.
fn Survey.bracing_trouble(self, head: Mask, turning: Mask) -> Int {
  var bodies = @tubes.filter(tube => not meet(tube, turning)).map(tube => corners(head, tube))
  lock_together(edit bodies)

  fixed = @carried & ~turning
  var loads = singles(rear | first_of(head) | (@mesh.pedals & fixed))
  for saddle in singles(@mesh.saddles & fixed) {
    var posts: Mask = 0
    for tube in @tubes {
      if meet(tube, saddle) { posts |= tube }
    }

    loads.push(corners(head, posts))
  }

  unheld = bodies.map(body => loads.count(load => not meet(load, body))).min() else loads.size
  if unheld == 0 { 0 } else { one_step - 1 + unheld }
}

fn corners(head: Mask, tube: Mask) -> Mask {
  if meet(tube, head) { (tube & ~head) | first_of(head) } else { tube }
}

fn lock_together(edit bodies: List<Mask>) {
  loop {
    count = bodies.size
    for second in reverse 0..count {
      first = bodies[..second].find_where(body => are_locked(body, bodies[second], bodies))
      if first is some(index) { bodies[index] |= bodies.swap_remove(second) }
    }

    if bodies.size == count { return }
  }
}

fn are_locked(a: Mask, b: Mask, bodies: [Mask]) -> Bool {
  shared = a & b
  shared != 0
    and (shared.count_ones() > 1 or bodies.any(c => meet(c, a & ~shared) and meet(c, b & ~shared)))
}

// Each way to the steering that has no hinge needs one, and a chain across the fold has to go.
fn Survey.fold_trouble(self, steering: Mask) -> Int {
  hinges = @mesh.hinges & ~rear
  spans = @mesh.spans(open: hinges)
  rear_half = spread(spans, rear, stops: hinges | steering)
  if meet(rear_half, steering) {
    behind = rear_half & ~(hinges | steering)
    ways = spans.count(span => meet(span, behind) and meet(span, steering))

    // With no hinge at all, the first is already counted as missing.
    return one_step * (if @mesh.hinges == 0 { ways - 1 } else { ways })
  }

  var open = hinges
  while open != 0 {
    if @folds_at(open, steering) { return 0 }
    open = (open - 1) & hinges
  }

  one_step
}

fn Survey.folds_at(self, open: Mask, steering: Mask) -> Bool {
  spans = @mesh.spans(open: open)
  rear_half = spread(spans, rear, stops: open)
  if meet(rear_half, steering) { return false }
  crease = rear_half & open
  front_half = spread(spans, front, stops: crease)
  not @mesh.chains.any(chain => meet(chain, front_half & ~crease) and meet(chain, ~front_half))
}
