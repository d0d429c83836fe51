// The fold check: some of the hinges cut the frame in two between the wheels, and no chain crosses
// the cut. Hinges are latched for riding, so the other checks ask only that they're attached.
import ./bike { Bike, Joint, front_hub, pairs_along, rear_hub }
import ./fairness { are_fair, are_fair_to_pieces, is_cause }
import ./fault { Fault, as_culprits, blame }
import ./lists { sublists }
import ./rulebook {
  among, crosses_fold, folds_at, frame_hinges, has_nothing_loose, is_attached, rig_of,
}
import ./swivel { Head }
import ./walk { reach }

pub fn fold_faults(bike: Bike, head: Head?) -> List<Fault> {
  proved require if head is some(found) { found.is_true_to(bike) }
  claim if bike.challenge != :folding { result.is_empty() }
  claim if bike.challenge == :folding
      and has_nothing_loose(bike)
      and rig_of(bike).has_wheels_joined()
      and head is some(found) {
    result.is_empty() == rulebook.folds(bike, found.joints)
  }

  claim are_fair(result, :fold, bike, head)
  claim if not rig_of(bike).has_wheels_joined() { are_fair_to_pieces(result) }

  if bike.challenge != :folding { return [] }

  hinges = bike.all(:hinge)
  if hinges.is_empty() { return [Fault(:no_hinge, [:missing(:hinge)])] }
  if not bike.has_wheels_joined() { return [] }
  if clean_cut(bike, head) is not none { return [] }

  // No choice of hinges works, so the blame goes by what happens when they're all opened.
  open = hinged(bike)
  if is_blocked(bike, head, open) {
    return [Fault(:fold_blocked, as_culprits(unhinged_run(bike, head) + hinges))]
  }

  stretched = stretched_chains(bike, open)
  prove every index: Int {
    stretched.has(index) == is_cause(:part(index), :chain_across_fold, bike, head)
  }

  blame(:chain_across_fold, stretched)
}

// The hinges to open for the clean cut that's nearest the rear wheel, and so swings the most. With
// them all open, the cut is at the first that the rear wheel leads to, and none could be nearer.
fn clean_cut(bike: Bike, head: Head?) -> List<Joint>? {
  proved require if head is some(found) { found.is_true_to(bike) }
  claim if is_clean(bike, head, hinged(bike)) { result == hinged(bike) }
  claim if has_nothing_loose(bike) and head is some(found) {
    match result {
      some(open) => open == among(frame_hinges(bike), open) and folds_at(bike, found.joints, open)
      none => every chosen: List<Joint> {
        not folds_at(bike, found.joints, among(frame_hinges(bike), chosen))
      }
    }
  }

  all = hinged(bike)
  prove all == among(frame_hinges(bike), all)
  if is_clean(bike, head, all) { return all }

  choices = hinge_choices(all)
  clean = choices.filter(open => is_clean(bike, head, open))
  prove if has_nothing_loose(bike) and head is some(found) and clean.is_empty() {
    every open in choices { not folds_at(bike, found.joints, open) }
  }

  clean.max_by(open => fold_at(bike, open).moving().size)
}

// Every way to pick some of the hinges. The box has four, so there are at most sixteen.
fn hinge_choices(hinges: [Joint]) -> List<List<Joint>> {
  claim every chosen: List<Joint> { result.has(among(hinges, chosen)) }
  claim every picked in result { picked == among(hinges, picked) }

  prove every chosen: List<Joint> {
    among(hinges, among(hinges, chosen)) == among(hinges, chosen)
  } by {
    filter_same(hinges, joint => chosen.has(joint), joint => among(hinges, chosen).has(joint))
  }

  // This leaves out only those that pick one of two hinges on the same joint.
  sublists(hinges).filter(picked => picked == hinges.filter(joint => picked.has(joint)))
}

fn is_clean(bike: Bike, head: Head?, open: [Joint]) -> Bool {
  proved require if head is some(found) { found.is_true_to(bike) }
  claim if has_nothing_loose(bike) and head is some(found) {
    result == folds_at(bike, found.joints, open)
  }

  not is_blocked(bike, head, open) and stretched_chains(bike, open).is_empty()
}

fn is_blocked(bike: Bike, head: Head?, open: [Joint]) -> Bool {
  proved require if head is some(found) { found.is_true_to(bike) }
  claim if head is some(found) {
    result == not rulebook.is_cut_behind(bike, found.joints, open)
  }

  rear_half(bike, open).any(joint => is_at_front(joint, head))
}

fn stretched_chains(bike: Bike, open: [Joint]) -> List<Int> {
  claim every index: Int {
    result.has(index)
      == (bike.is_a(:chain, index)
        and is_attached(bike, bike.members[index])
        and crosses_fold(bike, open, bike.members[index].joints))
  }

  claim if has_nothing_loose(bike) {
    result.is_empty() == every chain in rig_of(bike).chains { not crosses_fold(bike, open, chain) }
  }

  fold = fold_at(bike, open)
  stretched = bike.attached(:chain).filter(index => fold.is_crossed_by(bike.members[index].joints))
  prove if stretched.first() is some(index) {
    rig_of(bike).chains.has(bike.members[index].joints)
      and crosses_fold(bike, open, bike.members[index].joints)
  }

  stretched
}

// The hinges that a bike folds at, and the joints that swing round them with the front wheel. Any
// other hinge stays latched, and is `carried` if it's only along for the ride on a tube that
// swings.
pub data Fold { crease: List<Joint>, swinging: List<Joint>, carried: List<Joint> }

pub fn Fold.moving(self) -> List<Joint> { @swinging + @carried }

// How a bike folds at the station. One that has no clean cut is tried with every hinge open.
pub fn fold_of(bike: Bike, head: Head?) -> Fold {
  proved require if head is some(found) { found.is_true_to(bike) }
  claim if has_nothing_loose(bike) and head is some(found) and rulebook.folds(bike, found.joints) {
    result.spares_chains_of(bike)
  }

  fold_at(bike, clean_cut(bike, head) else hinged(bike))
}

// If one end of a chain swings, then the other does too, or is on the crease.
pub spec fn Fold.spares_chains_of(self, bike: Bike) -> Bool {
  every chain in rig_of(bike).chains {
    if any end in chain { @swinging.has(end) } {
      every end in chain { @swinging.has(end) or @crease.has(end) }
    }
  }
}

fn fold_at(bike: Bike, open: [Joint]) -> Fold {
  claim every joint: Joint {
    result.crease.has(joint)
      == (rulebook.is_in_front_half(bike, open, joint)
        and rulebook.first_hinges(bike, open).has(joint))
  }

  claim every joint: Joint {
    result.swinging.has(joint)
      == (rulebook.is_in_front_half(bike, open, joint)
        and not rulebook.first_hinges(bike, open).has(joint))
  }

  claim if every chain in rig_of(bike).chains { not crosses_fold(bike, open, chain) } {
    result.spares_chains_of(bike)
  }

  rear = rear_half(bike, open)
  first_hinges = open.filter(joint => rear.has(joint))
  prove first_hinges == rulebook.first_hinges(bike, open)
  front = reach(bike.hinged_spans(open), [front_hub], stops: first_hinges)
  swinging = front.filter(joint => not first_hinges.has(joint))
  Fold {
    crease: front.filter(joint => first_hinges.has(joint)),
    swinging,
    carried: hinged(bike).filter(
      hinge => not front.has(hinge)
        and span_under(bike, open, hinge).any(joint => swinging.has(joint))
    ),
  }
}

// The stretch of tube that a latched hinge is on. Of two tubes that cross, it stays with the first.
fn span_under(bike: Bike, open: [Joint], hinge: Joint) -> List<Joint> {
  tube = bike.members[bike.tubes_through(hinge).first() else return []]
  reach(pairs_along(tube.path), [hinge], stops: tube.joints + open)
}

fn Fold.is_crossed_by(self, ends: [Joint]) -> Bool {
  ends.any(joint => @swinging.has(joint))
    and ends.any(joint => not @swinging.has(joint) and not @crease.has(joint))
}

// The joints from the rear wheel up to and including the first open hinge on each run of tubes.
fn rear_half(bike: Bike, open: [Joint]) -> List<Joint> {
  claim every joint: Joint {
    result.has(joint) == rulebook.is_in_rear_half(bike, open, joint)
  }

  reach(bike.hinged_spans(open), [rear_hub], stops: open)
}

// A hinge at the rear hub isn't in the frame.
fn hinged(bike: Bike) -> List<Joint> {
  claim result == frame_hinges(bike)

  bike.joints_with(:hinge).filter(joint => joint != rear_hub)
}

fn is_at_front(joint: Joint, head: Head?) -> Bool {
  joint == front_hub or (head is some(found) and found.steers(joint))
}

// The tubes along a shortest way from the rear wheel to the fork that passes no hinge. The rear
// half lists nearer joints first, so stepping to the earliest neighbor leads back to the hub.
fn unhinged_run(bike: Bike, head: Head?) -> List<Int> {
  claim every tube in result { bike.is_a(:tube, tube) }

  hinges = hinged(bike)
  (rear, spans) = (rear_half(bike, hinges), bike.hinged_spans(hinges))
  unhinged = rear.filter(joint => not hinges.has(joint))
  var at = rear.first_where(joint => is_at_front(joint, head)) else panic("the fold isn't blocked")
  var tubes = List<Int>()
  while at != rear_hub {
    invariant every tube in tubes { bike.is_a(:tube, tube) }

    next = unhinged.first_where(joint => spans.any(span => span.has(joint) and span.has(at)))
      else panic("each joint was reached from an earlier one")
    tubes.append(
      bike.tubes_through(at)
        .filter(tube => bike.members[tube].path.has(next) and not tubes.has(tube))
    )
    at = next
  }

  tubes.reversed()
}
