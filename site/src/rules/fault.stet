// What can be wrong with a bike, and which parts are to blame.
import ./bike { Bike }
import ./challenge { Challenge }
import ./part { Kind }
import ./rulebook { fitted }

pub type Check = frame | drive | steering | fold

pub fn checks_for(challenge: Challenge) -> List<Check> {
  Check.all.filter(check => check != :fold or challenge == :folding)
}

// These are listed from the worst down, which is the order in which a rider would meet them. A
// bike has to stand before it can go, and to go before it needs to steer.
pub table Flaw      | check: Check {
  wheels_apart      | :frame
  unbraced          | :frame
  loose             | :frame
  no_saddle         | :frame
  no_pedals         | :drive
  undriven          | :drive
  fork_locked       | :steering
  chain_on_fork     | :steering
  saddle_on_fork    | :steering
  no_handlebars     | :steering
  handlebars_astray | :steering
  two_captains      | :steering
  no_hinge          | :fold
  fold_blocked      | :fold
  chain_across_fold | :fold
}

// A part is given by its index in the drawing.
pub type Culprit = rear_wheel | front_wheel | part(Int) | missing(Kind)

// Every fault blames something.
pub type Fault { pub readonly flaw: Flaw, pub readonly culprits: List<Culprit> }
  claim @culprits.size >= 1

pub fn Fault.new(flaw: Flaw, take culprits: List<Culprit>) -> Fault {
  proved require culprits.size >= 1

  Fault { flaw, culprits }
}

pub fn Fault.blames(self, index: Int) -> Bool { @culprits.has(:part(index)) }

// A fault that blames these parts, or no fault if there aren't any.
pub fn blame(flaw: Flaw, indexes: [Int]) -> List<Fault> {
  claim result.is_empty() == indexes.is_empty()
  claim every fault in result { fault.flaw == flaw and names_just(fault.culprits, indexes) }

  if indexes.is_empty() { return [] }
  [Fault(flaw, as_culprits(indexes))]
}

pub fn as_culprits(indexes: [Int]) -> List<Culprit> {
  claim result.size == indexes.size and names_just(result, indexes)

  indexes.map(index => Culprit.part(index))
}

spec fn names_just(culprits: [Culprit], indexes: [Int]) -> Bool {
  every culprit: Culprit {
    culprits.has(culprit) == (culprit is :part(index) and indexes.has(index))
  }
}

// Each rider needs a saddle, pedals and handlebars.
pub fn shortage(bike: Bike, kind: Kind, flaw: Flaw) -> List<Fault> {
  claim result.is_empty() == (fitted(bike, kind).size >= bike.challenge.riders)
  claim every fault in result { fault.flaw == flaw and fault.culprits == [:missing(kind)] }

  if bike.all(kind).size >= bike.challenge.riders { return [] }
  [Fault(flaw, [:missing(kind)])]
}
