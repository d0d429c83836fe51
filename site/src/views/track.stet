// The screen that follows the drawing board: the ride, the report, and where to go from there.
import icons { Icon }
import ../motion/ride { Ride }
import ../rules/challenge { Challenge }
import ../rules/clearance { low_pedals }
import ../rules/fault { as_culprits }
import ../rules/wording { explanation, low_pedals_finding }
import ../state/clock
import ../state/sharing
import ../state/trial
import ./diagram { Diagram }
import ./gallery { Gallery }
import ./makeover { Lesson, Makeover }
import ./mechanic { Estimate, KeepButton, MechanicStep, RepairStand, keepable }
import ./playback { Playback }
import ./report { Report }
import ./road { Road }

pub view TestTrack(ride: Ride, on.move_on: Challenge) {
  <div id="easel" class="easel">
    <div class="bar">
      if trial.is_mended {
        <p class="hush">"The mechanic’s version"</p>
        if trial.screen != :ride {
          <button class="small" on.click={trial.show(:ride)}>"Back to the ride"</button>
        }
        <button class="small" on.click={trial.return_to_repair()}>"Back to the repair"</button>
      } else if trial.is_revealed {
        <Screens ride={ride}/>
      } else {
        <p class="hush">"Quiet, please. Test in progress."</p>
      }
    </div>
    match trial.screen {
      :ride => {
        <Road ride={ride} seconds={clock.seconds}/>
        <Playback/>
      }
      :morph => {
        <Makeover drawn={ride.assembly} facing={ride.facing} seconds={clock.seconds}/>
        <Playback/>
      }
      :repair => <RepairStand drawn={ride.assembly} facing={ride.facing}/>
      :fault(index) => <Diagram
        assembly={ride.assembly}
        facing={ride.facing}
        culprits={ride.verdict.faults[index].culprits}
        caption={explanation(ride.verdict.faults[index].flaw)}
      />
      :low_pedals => <Diagram
        assembly={ride.assembly}
        facing={ride.facing}
        culprits={as_culprits(low_pedals(ride.drawing))}
        caption={low_pedals_finding}
      />
    }
  </div>
  <aside id="report" class="clipboard" tabindex="-1">
    <div class="words" aria-live="polite"><Commentary ride={ride}/></div>
    <NextStep ride={ride} on.move_on={on.move_on(value)}/>
    if trial.is_mended { <KeepButton is_main={trial.is_revealed}/> }
    <div class="exits">
      if not sharing.is_guest {
        <button on.click={trial.close()}>"Back to my drawing"</button>
      } else if trial.is_revealed and is_at_fault(ride) {
        <button on.click={trial.close()}>"Draw my own"</button>
      }
      <button on.click={sharing.copy_link(ride.drawing)}>
        <Icon name={icons.link}/>"Copy link"
      </button>
    </div>
  </aside>
  if trial.is_revealed and ride.drawing.challenge == :bicycle { <Gallery/> }
}

view Commentary(ride: Ride) {
  if not trial.is_revealed {
    <h2>"Here goes…"</h2>
    if not trial.is_mended {
      <p>"This is exactly what was drawn. Nothing has been added or mended."</p>
    }
  } else if trial.screen == :morph {
    <Lesson challenge={ride.drawing.challenge}/>
  } else if trial.screen == :repair {
    <Estimate/>
  } else {
    <Report ride={ride}/>
  }
  if trial.is_mended {
    <p>"This is the mechanic’s version. The drawing hasn’t been changed."</p>
  }
}

// Whether the screen is about a bike that failed, and not about one that works.
fn is_at_fault(ride: Ride) -> Bool { not ride.verdict.is_sound() and trial.screen != :morph }

view NextStep(ride: Ride, on.move_on: Challenge) {
  if not trial.is_revealed {
    <button on.click={clock.seek(1.0)}>"Skip to the verdict"</button>
  } else if is_at_fault(ride) {
    <MechanicStep/>
  } else if sharing.is_guest {
    <button class="primary go" on.click={trial.close()}>"Draw my own"</button>
  } else if keepable() is none and ride.drawing.challenge.next() is some(next) {
    <button class="primary go" on.click={on.move_on(next)}>
      "Next: a {next.label.lower_ascii()}"
    </button>
  }
}

view Screens(ride: Ride) {
  <div class="segmented" role="group" aria-label="Show">
    <button aria-pressed={trial.screen == :ride} on.click={trial.show(:ride)}>"The ride"</button>
    if not ride.verdict.is_sound() {
      <button
        aria-pressed={trial.screen is :fault(_) | :low_pedals}
        on.click={trial.show(:fault(0))}
      >
        "The fault"
      </button>
      <button aria-pressed={trial.screen == :repair} on.click={trial.show(:repair)}>
        "The repair"
      </button>
    }
    <button aria-pressed={trial.screen == :morph} on.click={trial.show(:morph)}>
      "A sound design"
    </button>
  </div>
}
