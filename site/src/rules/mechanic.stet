// Looks for a repair. It only proposes the steps, and `Repair.of` decides whether they're offered.
import ./challenge { Challenge }
import ./designs { sound_design }
import ./gauge { seems_sound }
import ./options { gaps, options }
import ./part { Part }
import ./price { Price, like_design }
import ./step { Step, Workpiece }

// The steps that mend a bike which fails, or none if the mechanic gives up.
export fn propose(piece: Workpiece) -> List<Step>? {
  design = sound_design(piece.challenge).parts
  start = Attempt { piece }
  best = close_gaps(start, design) else try best_finish(start, options(piece), design)
  best.steps.map(step => if step is :add(part) {
    Step.add(like_design(part, design))
  } else {
    step
  })
}

// Some steps, and the bike that they leave.
data Attempt { piece: Workpiece, steps: List<Step> = [], price: Price = Price {} }

fn Attempt.then(self, step: Step, design: [Part]) -> Attempt {
  Attempt {
    piece: @piece.after(step),
    steps: @steps + [step],
    price: @price.plus(step, @piece, design),
  }
}

// The cheapest of these steps that makes the bike pass, or else the `best` that was found before.
fn best_finish(
  attempt: Attempt,
  steps: [Step],
  design: [Part],
  take best: Attempt? = none,
) -> Attempt? {
  for step in steps {
    if best is some(found) and found.price <= attempt.price.plus(step, attempt.piece, design) {
      continue
    }

    if seems_sound(attempt.piece.after(step)) and attempt.piece.allows(step) {
      best = attempt.then(step, design)
    }
  }

  best
}

// One gap, or else two. Closing the first can bend a tube, so the second is looked for afresh.
fn close_gaps(start: Attempt, design: [Part]) -> Attempt? {
  firsts = gaps(start.piece)
  if best_finish(start, firsts, design) is some(found) { return found }

  var best: Attempt? = none
  for step in firsts.filter(step => start.piece.allows(step)) {
    first = start.then(step, design)
    best = best_finish(first, gaps(first.piece), design, best: best)
  }

  best
}
