// The inspector's report on a ride: how each check went, and the parts to blame for each fault.
import icons { Icon }
import ../motion/ride { Ride }
import ../rules/challenge { Challenge }
import ../rules/clearance { low_pedals }
import ../rules/fault { Check, checks_for }
import ../rules/verdict { Outcome }
import ../rules/wording { explanation, headline, low_pedals_finding, name_of, names_in }
import ../state/trial { Screen }
import ./brief { check_title }

table praise(challenge: Challenge) -> Str {
  :bicycle => "It rides!"
  :folding => "It rides, and it folds!"
  :tandem  => "It carries two!"
}

table stamp(outcome: Outcome) -> Str {
  :passed   => "Passed"
  :failed   => "Failed"
  :untested => "Can’t tell yet"
}

pub view Report(ride: Ride) {
  <h2>
    {if ride.flaw() is some(flaw) { headline(flaw) } else { praise(ride.drawing.challenge) }}
  </h2>
  for check in checks_for(ride.drawing.challenge) { <Findings ride={ride} check={check}/> }
  <LowPedals ride={ride}/>
}

view Findings(ride: Ride, check: Check) {
  live outcome = ride.verdict.outcome(ride.assembly.bike, check)

  <div class="check {@outcome.name}">
    <h3>
      match @outcome {
        :passed => <Icon name={icons.circle_check}/>
        :failed => <Icon name={icons.circle_x}/>
        :untested => <Icon name={icons.circle_dashed}/>
      }
      <span>{check_title(check)}</span>
      <small class="stamp">{stamp(@outcome)}</small>
    </h3>
    for index, fault in ride.verdict.faults key index {
      if fault.flaw.check == check {
        <Finding
          words={explanation(fault.flaw)}
          names={names_in(ride.assembly.bike, fault)}
          screen={:fault(index)}
        />
      }
    }
  </div>
}

// This isn't a check, so it has no stamp, and it may come under a bike that passed.
view LowPedals(ride: Ride) {
  live names = low_pedals(ride.drawing).map(index => name_of(ride.assembly.bike, :part(index)))

  if @names.is_empty() { return }
  <div class="remark">
    <h3>
      <Icon name={icons.triangle_alert}/>
      <span>"Also noticed"</span>
      <small>"Doesn’t fail a bike"</small>
    </h3>
    <Finding words={low_pedals_finding} names={@names} screen={:low_pedals}/>
  </div>
}

view Finding(words: Str, names: [Text], screen: Screen) {
  <button class="plain finding" aria-pressed={trial.screen == screen} on.click={trial.show(screen)}>
    {words}
    <span class="culprits">
      for place, name in names key place {
        <span class="culprit">{name}</span>
      }
    </span>
  </button>
}
