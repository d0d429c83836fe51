// Looks for a repair. It only proposes the steps, and `Repair.of` decides whether they're offered.
import bitset { BitSet }
import ./designs { sound_design }
import ./gauge { missing, seems_sound, shortfall, trouble }
import ./options { additions, gaps, options }
import ./part { Kind, Part }
import ./price { Price, like_design }
import ./repair { most_steps }
import ./step { Step, Workpiece }
import ./trim { trimmed }

// About how many parts are looked at for each step of a longer repair, over all the bikes that are
// tried. It's a count and not a time, so that a slow machine gives the same answer.
const full_effort = 600_000

// The steps that mend a bike which fails and faces right, or none if the mechanic gives up.
export fn propose(piece: Workpiece) -> List<Step>? { propose_with(full_effort, piece) }

fn propose_with(effort: Int, piece: Workpiece) -> List<Step>? {
  design = sound_design(piece.challenge).parts
  start = Attempt { piece }
  best = close_gaps(start, design) else try search(start, design, effort)
  trimmed(piece, best.steps)
    .map(step => if step is :add(part) { Step.add(like_design(part, design)) } else { step })
}

// Some steps, and the bike that they leave.
data Attempt { piece: Workpiece, steps: List<Step> = [], price: Price = Price {} }

fn Attempt.then(self, step: Step, design: [Part]) -> Attempt {
  Attempt {
    piece: @piece.after(step),
    steps: @steps + [step],
    price: @price.plus(step, @piece, design),
  }
}

// The cheapest of these steps that makes the bike pass, or else the `best` that was found before.
fn best_finish(
  attempt: Attempt,
  steps: [Step],
  design: [Part],
  take best: Attempt? = none,
) -> Attempt? {
  for step in steps {
    if best is some(found) and found.price <= attempt.price.plus(step, attempt.piece, design) {
      continue
    }

    if seems_sound(attempt.piece.after(step)) and attempt.piece.allows(step) {
      best = attempt.then(step, design)
    }
  }

  best
}

// One gap, or else two. Closing the first can bend a tube, so the second is looked for afresh.
fn close_gaps(start: Attempt, design: [Part]) -> Attempt? {
  firsts = gaps(start.piece)
  if best_finish(start, firsts, design) is some(found) { return found }

  var best: Attempt? = none, numbers = Map<Step, Int>()
  for number, step in firsts { numbers[step] = number }

  // For each of the first gaps, the numbers of those that have been tried after it.
  var tried_after = List.filled(firsts.size, BitSet.new())
  for number, step in firsts {
    if not start.piece.allows(step) { continue }
    first = start.then(step, design)

    // Most pairs come up both ways round, and only need trying once.
    var seconds = List<Step>()
    for second in gaps(first.piece) {
      if numbers.get(second) is some(other) and not follows_on(step, second) {
        if tried_after[other].has(number) { continue }
        tried_after[number].add(other)
      }

      seconds.push(second)
    }

    best = best_finish(first, seconds, design, best: best)
  }

  best
}

// Whether one gap ends where the other starts, so that their order matters.
fn follows_on(one: Step, other: Step) -> Bool {
  (one, other) is (:close(from, to), :close(other_from, other_to))
    and (to == other_from or from == other_to)
}

// Tries every first step, but goes on only from the most promising, and so on for each step after.
fn search(start: Attempt, design: [Part], effort: Int) -> Attempt? {
  width = effort.ceil_div(options(start.piece).size * (start.piece.drawn + most_steps))
  var attempts: List<Attempt> = [start]
  for steps_left in reverse 0..most_steps {
    var best: Attempt? = none
    for attempt in attempts {
      best = best_finish(attempt, worth_trying(attempt.piece, 0), design, best: best)
    }

    if best is not none { return best }
    if steps_left > 0 {
      attempts = most_promising(attempts, steps_left, width, design)
    }
  }

  none
}

// Leaves out the steps that would leave too few for the fittings that are missing.
fn worth_trying(piece: Workpiece, steps_left: Int) -> List<Step> {
  needed = shortfall(piece)
  if needed <= steps_left { return options(piece) }
  if needed > steps_left + 1 { return [] }
  Kind.all.filter(kind => missing(piece, kind) > 0).flat_map(kind => additions(piece, kind))
}

// A step that could follow the attempt at `index`.
data Lead { index: Int, step: Step, trouble: Int, price: Price }

fn most_promising(
  attempts: [Attempt],
  steps_left: Int,
  width: Int,
  design: [Part],
) -> List<Attempt> {
  var leads = List<Lead>()
  for index, attempt in attempts {
    for step in worth_trying(attempt.piece, steps_left) {
      price = attempt.price.plus(step, attempt.piece, design)
      leads.push(Lead { index, step, trouble: trouble(attempt.piece.after(step)), price })
    }
  }

  leads.sort_by(lead => (lead.trouble, lead.price))
  var chosen = List<Attempt>(), seen = Set<List<Part>>()
  for lead in leads {
    if chosen.size == width { break }
    attempt = attempts[lead.index]
    next = attempt.then(lead.step, design)
    if seen.add(sorted_parts(next.piece)) and attempt.piece.allows(lead.step) { chosen.push(next) }
  }

  chosen
}

// The same bike is often reached by the same steps in another order, and then gets the same list.
fn sorted_parts(piece: Workpiece) -> List<Part> {
  piece.parts().sorted_by(part => (Int(part.kind), part.from.x, part.from.y, part.to.x, part.to.y))
}
