// These tests ask whether the blame points at what needs mending, which no claim can say.
import random
import ./assembly { assemble }
import ./challenge { Challenge }
import ./drawing { Drawing }
import ./head { free_heads }
import ./variations { variation }
import ./verdict { inspect }
import ./wording { names_in }

// Some drawings that have a flaw, each with its fault.
fn cases_of(flaw: Flaw, challenge: Challenge) -> List<(Drawing, Fault)> {
  var rng = random.new(1), cases = List<(Drawing, Fault)>()
  for _ in 0..1500 {
    drawing = variation(edit rng, challenge)
    if fault_of(drawing, flaw) is some(fault) { cases.push((drawing, fault)) }
  }

  expect cases.size >= 50
  cases
}

fn fault_of(drawing: Drawing, flaw: Flaw) -> Fault? {
  inspect(assemble(drawing).bike).faults.first_where(fault => fault.flaw == flaw)
}

test "the tubes blamed for a blocked fold lead from the rear hub to the steering, past no hinge" {
  for (drawing, fault) in cases_of(:fold_blocked, :folding) {
    bike = assemble(drawing).bike
    hinges = bike.joints_with(:hinge).filter(joint => joint != rear_hub)
    paths =
      bike.all(:tube).filter(tube => fault.blames(tube)).map(tube => bike.members[tube].path.list())
    steps = paths.flat_map(path => List.filled_by(path.size - 1, at => path[at..at + 2].list()))
    head = inspect(bike).head else Head { joints: [], turning: [front_hub] }
    expect walk.reach(steps, [rear_hub], stops: hinges).any(joint => head.steers(joint))
  }
}

test "no chain that's blamed for idle pedals was driving any others" {
  for (drawing, fault) in cases_of(:undriven, :tandem) {
    var rest = copy drawing
    for index, part in reverse drawing.parts {
      if part.kind == :chain and fault.blames(index) { rest.erase(index) }
    }

    expect idle_pedals_of(rest) == idle_pedals_of(drawing)
    expect fault.culprits.has(:missing(:chain)) == (rest == drawing)
  }
}

fn idle_pedals_of(drawing: Drawing) -> List<Text> {
  fault = fault_of(drawing, :undriven) else return []
  names_in(assemble(drawing).bike, fault).filter(name => name.starts_with("pedals"))
}

test "a locked fork blames saddles or pedals just if it's freed by taking those away" {
  var freed = 0
  for (drawing, fault) in cases_of(:fork_locked, each(Challenge.bicycle, :folding, :tandem)) {
    bike = assemble(drawing).bike
    fittings = bike.all(:saddle) + bike.all(:pedals)
    blamed = fittings.filter(index => fault.blames(index))
    if swivels_without(bike, fittings) {
      expect swivels_without(bike, blamed)
      freed += 1
    } else {
      expect blamed == []
    }
  }

  expect freed >= 3
}

fn swivels_without(bike: Bike, indexes: [Int]) -> Bool {
  var rest = copy bike
  for index in reverse indexes.sorted() { _ = rest.members.remove(index) }
  free_heads(rest).any(head => not needs_a_basket(rest, head))
}

// Whether it's a separate head tube that a basket goes round. A seat tube over a locked fork can be
// just like that once it's bare, and what it holds isn't to blame.
fn needs_a_basket(bike: Bike, head: Head) -> Bool {
  tubes = bike.links(:tube).filter(tube => head.joints.all(joint => tube.has(joint)))
  not tubes.flatten()
    .any(joint => not walk.reach(bike.spans(), [front_hub], stops: [joint]).has(rear_hub))
}

test "an unbraced frame blames a load that isn't held, and no two parts by one name" {
  for (drawing, fault) in cases_of(:unbraced, each(Challenge.bicycle, :folding, :tandem)) {
    names = names_in(assemble(drawing).bike, fault)
    expect names.any(name => not name.starts_with("tube")) and Set.of(names).size == names.size
  }
}
