// The inspector's report on a ride: how each check went, and the parts to blame for each fault.
import icons { Icon }
import ../motion/ride { Ride }
import ../rules/challenge { Challenge }
import ../rules/fault { Check, Fault, checks_for }
import ../rules/verdict { Outcome }
import ../rules/wording { explanation, headline, names_in }
import ../state/trial
import ./brief { check_title }

table praise(challenge: Challenge) -> Str {
  :bicycle => "It rides!"
  :folding => "It rides, and it folds!"
  :tandem  => "It carries two!"
}

table stamp(outcome: Outcome) -> Str {
  :passed   => "Passed"
  :failed   => "Failed"
  :untested => "Can’t tell yet"
}

pub view Report(ride: Ride) {
  <h2>
    {if ride.flaw() is some(flaw) { headline(flaw) } else { praise(ride.drawing.challenge) }}
  </h2>
  for check in checks_for(ride.drawing.challenge) { <Findings ride={ride} check={check}/> }
}

view Findings(ride: Ride, check: Check) {
  live outcome = ride.verdict.outcome(ride.assembly.bike, check)

  <div class="check {@outcome.name}">
    <h3>
      match @outcome {
        :passed => <Icon name={icons.circle_check}/>
        :failed => <Icon name={icons.circle_x}/>
        :untested => <Icon name={icons.circle_dashed}/>
      }
      <span>{check_title(check)}</span>
      <small class="stamp">{stamp(@outcome)}</small>
    </h3>
    for index, fault in ride.verdict.faults key index {
      if fault.flaw.check == check { <Finding ride={ride} fault={fault} index={index}/> }
    }
  </div>
}

view Finding(ride: Ride, fault: Fault, index: Int) {
  <button
    class="plain finding"
    aria-pressed={trial.screen == :fault(index)}
    on.click={trial.show(:fault(index))}
  >
    {explanation(fault.flaw)}
    <span class="culprits">
      for place, name in names_in(ride.assembly.bike, fault) key place {
        <span class="culprit">{name}</span>
      }
    </span>
  </button>
}
