// The screen that follows the drawing board: the ride, the report, and where to go from there.
import ../motion/ride { Ride }
import ../rules/challenge { Challenge }
import ../state/trial
import ./diagram { Diagram }
import ./playback { Playback }
import ./report { Report }
import ./road { Road }

pub view TestTrack(ride: Ride, on.move_on: Challenge) {
  <div id="easel" class="easel">
    <div class="bar">
      if trial.is_revealed {
        <Screens ride={ride}/>
      } else {
        <p class="hush">"Quiet, please. Test in progress."</p>
      }
    </div>
    match trial.screen {
      :ride => {
        <Road ride={ride} seconds={trial.seconds}/>
        <Playback/>
      }
      :fault(index) => <Diagram assembly={ride.assembly} fault={ride.verdict.faults[index]}/>
    }
  </div>
  <aside id="report" class="clipboard" tabindex="-1">
    <div aria-live="polite">
      if trial.is_revealed {
        <Report ride={ride}/>
      } else {
        <h2>"Here goes…"</h2>
        <p>"This is exactly what was drawn. Nothing has been added or mended."</p>
      }
    </div>
    if not trial.is_revealed {
      <button on.click={trial.seek(1.0)}>"Skip to the verdict"</button>
    } else if ride.verdict.is_sound() and ride.drawing.challenge.next() is some(next) {
      <button class="primary go" on.click={on.move_on(next)}>
        "Next: a {next.label.lower_ascii()}"
      </button>
    }
    <button on.click={trial.close()}>"Back to my drawing"</button>
  </aside>
}

view Screens(ride: Ride) {
  <div class="segmented" role="group" aria-label="Show">
    <button aria-pressed={trial.screen == :ride} on.click={trial.show(:ride)}>"The ride"</button>
    if not ride.verdict.is_sound() {
      <button aria-pressed={trial.screen is :fault(_)} on.click={trial.show(:fault(0))}>
        "The fault"
      </button>
    }
  </div>
}
