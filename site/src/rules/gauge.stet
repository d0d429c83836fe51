// The mechanic's quick gauge of how far a bike is from passing. It follows `rulebook.stet`, so
// change the two together. It blames nothing, and only decides which repairs go on to the real
// checks.
import ./mesh { Mask, Mesh, first_of, front, hubs, meet, rear, singles, spread }
import ./part { Kind }
import ./step { Workpiece }

// The trouble that each step is expected to put right. Finer amounts tell which way to go.
const one_step = 4

// How many fittings are missing. Each takes a step of its own.
pub fn shortfall(piece: Workpiece) -> Int { Kind.all.sum(kind => missing(piece, kind)) }

pub fn missing(piece: Workpiece, kind: Kind) -> Int {
  needed = match kind {
    :tube | :chain => return 0
    :saddle | :pedals | :handlebars => piece.challenge.riders
    :hinge => if piece.challenge == :folding { 1 } else { 0 }
  }

  max(0, needed - piece.slots.count(slot => slot?.kind == kind))
}

// This is `trouble(piece) == 0`, but it stops at the first sign of any.
pub fn seems_sound(piece: Workpiece) -> Bool {
  if shortfall(piece) > 0 { return false }
  mesh = Mesh.of(piece)
  loose_parts(mesh) == 0 and idle_pedals(mesh) == 0 and frame_trouble(mesh, piece) == 0
}

// It's 0 for a bike that passes, and otherwise a guess at how much work is left.
pub fn trouble(piece: Workpiece) -> Int {
  mesh = Mesh.of(piece)
  one_step * (shortfall(piece) + loose_parts(mesh) + idle_pedals(mesh)) + frame_trouble(mesh, piece)
}

fn loose_parts(mesh: Mesh) -> Int {
  adrift = ~mesh.attached()
  mesh.tubes.count(tube => meet(tube, adrift))
    + mesh.chains.count(chain => meet(chain, adrift))
    + [mesh.saddles, mesh.pedals, mesh.handlebars, mesh.hinges].sum(
      fittings => (fittings & adrift).count_ones()
    )
}

fn idle_pedals(mesh: Mesh) -> Int { (mesh.pedals & ~spread(mesh.chains, hubs)).count_ones() }

// The frame, the steering and the fold, going by whichever head suits them best.
fn frame_trouble(mesh: Mesh, piece: Workpiece) -> Int {
  carried = spread(mesh.tubes, rear)
  if not meet(carried, front) { return 4 * one_step }

  rig = Rig { mesh, spans: mesh.spans(), carried }
  var least = 3 * one_step
  for head in rig.places_for_head() {
    turning = rig.turning(head) else continue
    var found = one_step * rig.hindrances(head, turning)
    if piece.challenge == :folding { found += rig.fold_trouble(head | turning) }
    if found < least {
      least = min(least, found + rig.bracing_trouble(head, turning))
    }
  }

  least
}

// A mesh whose wheels are joined. Any fitting that's loose has been counted, so it's passed over.
data Rig { mesh: read Mesh, spans: List<Mask>, carried: Mask }

fn Rig.frame_behind(self, head: Mask) -> Mask { spread(@mesh.tubes, rear, stops: head) }

fn Rig.places_for_head(self) -> List<Mask> {
  crowns = @crowns()
  var places = singles(crowns).filter(crown => not @is_barred(crown))
  for whole in @mesh.tubes {
    tube = whole & ~front
    if meet(tube, crowns) and @is_unloaded(tube) and @is_met_twice(tube) {
      places.push(tube & @frame_behind(tube))
    }
  }

  places
}

fn Rig.crowns(self) -> Mask {
  var once: Mask = 0, twice: Mask = 0, no_bend = rear | @mesh.handlebars
  for index, tube in @mesh.tubes {
    no_bend |= (tube & twice) | (tube & ~@mesh.tube_ends[index])
    twice |= tube & once
    once |= tube
  }

  fork = spread(@mesh.tubes, front, stops: (no_bend | ~twice) & ~front) & ~hubs
  singles(fork).filter(joint => not meet(spread(@spans, front, stops: joint), rear)).sum()
}

fn Rig.is_barred(self, joint: Mask) -> Bool {
  held = joint | ~spread(@spans, hubs, stops: joint)
  if not (meet(@mesh.pedals, joint) or meet(@mesh.saddles & @carried, held)) { return false }
  over = joint | (@stem_tops(@frame_behind(joint)) & ~spread(@spans, front, stops: joint))
  not meet(@mesh.handlebars, over)
}

fn Rig.stem_tops(self, frame: Mask) -> Mask { @mesh.handlebars & @carried & ~frame }

fn Rig.is_unloaded(self, tube: Mask) -> Bool {
  not meet(tube, rear | @mesh.pedals | @mesh.saddles)
    and not meet(@mesh.saddles & @carried, ~spread(@spans, rear, stops: tube))
}

fn Rig.is_met_twice(self, head_tube: Mask) -> Bool {
  frame = @frame_behind(head_tube) & ~head_tube
  var ends: Mask = 0
  for index, tube in @mesh.tubes {
    if meet(tube, frame) { ends |= @mesh.tube_ends[index] }
  }

  (ends & head_tube).count_ones() >= 2
}

// The joints that turn with the front wheel, unless this head leaves the fork locked.
fn Rig.turning(self, head: Mask) -> Mask? {
  frame = @frame_behind(head)
  if meet(frame, front) { return none }
  spread(@mesh.tubes, @stem_tops(frame) | front, stops: head) & ~head & ~frame
}

fn Rig.hindrances(self, head: Mask, turning: Mask) -> Int {
  handlebars = @mesh.handlebars & @carried
  captains = (handlebars & (head | turning)).count_ones()
  (if handlebars == 0 { 0 } else { (captains - 1).abs() })
    + (@mesh.saddles & turning).count_ones()
    + @mesh.chains.count(chain => meet(chain, turning) and meet(chain, ~turning))
}

// One tube often braces everything, so each load that isn't held adds only a little.
fn Rig.bracing_trouble(self, head: Mask, turning: Mask) -> Int {
  var bodies = @mesh.tubes.filter(tube => not meet(tube, turning)).map(tube => corners(head, tube))
  lock_together(edit bodies)

  fixed = @carried & ~turning
  var loads = singles(rear | first_of(head) | (@mesh.pedals & fixed))
  for saddle in singles(@mesh.saddles & fixed) {
    var posts: Mask = 0
    for tube in @mesh.tubes {
      if meet(tube, saddle) { posts |= tube }
    }

    loads.push(corners(head, posts))
  }

  unheld = bodies.map(body => loads.count(load => not meet(load, body))).min() else loads.size
  if unheld == 0 { 0 } else { one_step - 1 + unheld }
}

fn corners(head: Mask, tube: Mask) -> Mask {
  if meet(tube, head) { (tube & ~head) | first_of(head) } else { tube }
}

fn lock_together(edit bodies: List<Mask>) {
  loop {
    count = bodies.size
    for second in reverse 0..count {
      first = bodies[..second].find_where(body => are_locked(body, bodies[second], bodies))
      if first is some(index) { bodies[index] |= bodies.swap_remove(second) }
    }

    if bodies.size == count { return }
  }
}

fn are_locked(a: Mask, b: Mask, bodies: [Mask]) -> Bool {
  shared = a & b
  shared != 0
    and (shared.count_ones() > 1 or bodies.any(c => meet(c, a & ~shared) and meet(c, b & ~shared)))
}

// Each way to the steering that has no hinge needs one, and a chain across the fold has to go.
fn Rig.fold_trouble(self, steering: Mask) -> Int {
  hinges = @mesh.hinges & ~rear
  spans = @mesh.spans(open: hinges)
  rear_half = spread(spans, rear, stops: hinges | steering)
  if meet(rear_half, steering) {
    behind = rear_half & ~(hinges | steering)
    ways = spans.count(span => meet(span, behind) and meet(span, steering))

    // With no hinge at all, the first is already counted as missing.
    return one_step * (if @mesh.hinges == 0 { ways - 1 } else { ways })
  }

  var open = hinges
  while open != 0 {
    if @folds_at(open, steering) { return 0 }
    open = (open - 1) & hinges
  }

  one_step
}

fn Rig.folds_at(self, open: Mask, steering: Mask) -> Bool {
  spans = @mesh.spans(open: open)
  rear_half = spread(spans, rear, stops: open)
  if meet(rear_half, steering) { return false }
  crease = rear_half & open
  front_half = spread(spans, front, stops: crease)
  not @mesh.chains.any(chain => meet(chain, front_half & ~crease) and meet(chain, ~front_half))
}
