// The mechanic's screen: the drawing morphs into its repair over its own ghost, beside a list of
// the steps.
import ../motion/figure { Figure }
import ../motion/mending { Mending, Pin, ring_radius, touch_of }
import ../rules/assembly { Assembly }
import ../rules/facing { Facing }
import ../rules/instructions { instructions }
import ../rules/part { sheet_height, sheet_width }
import ../rules/repair { Repair }
import ../state/clock
import ../state/search
import ../state/trial
import ../state/workshop
import ./bike_art { BikeArt, Faced }
import ./playback { Playback }
import ./sheet { Paper }

pub view RepairStand(drawn: Assembly, facing: Facing) {
  <svg
    id="repair"
    viewBox="0 0 {sheet_width} {sheet_height}"
    role="img"
    aria-label={
      if search.repair is none { "The drawing" } else { "The drawing becomes its repair" }
    }
  >
    <Paper/>
    if search.repair is some(repair) {
      <Mended repair={repair} seconds={clock.seconds}/>
    } else {
      <Faced facing={facing}><BikeArt figure={Figure.of(drawn)}/></Faced>
    }
  </svg>
  if search.repair is not none {
    <Playback/>
  } else {
    <p class="caption">"The bike, as it was drawn."</p>
  }
}

view Mended(repair: Repair, seconds: F64) {
  live mending = Mending.of(repair)

  <Faced facing={repair.facing}>
    <g opacity="0.13"><BikeArt figure={@mending.morph.from}/></g>
    <BikeArt figure={@mending.morph.figure(seconds)} touches={@mending.touches}/>
  </Faced>
  for index, pin in @mending.pins key index {
    <Pinned pin={pin.facing(repair.facing)} number={index + 1}/>
  }
}

view Pinned(pin: Pin, number: Int) {
  <g class="pin {pin.touch.name}">
    if pin.touch == :closed {
      <circle class="ring" cx={pin.spot.x} cy={pin.spot.y} r={ring_radius}/>
    }
    <path class="leader" d="M {pin.foot().svg()} L {pin.disc.svg()}"/>
    <g class="disc" transform="translate({pin.disc.svg()})">
      <circle r="16"/>
      <text y="7">"{number}"</text>
    </g>
  </g>
}

pub view Estimate() {
  match search.answer {
    some(:found(repair)) => <Steps repair={repair}/>
    some(:gave_up) => {
      <h2>"The mechanic found no small repair."</h2>
      <p>"This one may take more than four steps. Have a look at a sound design."</p>
    }
    none => if search.is_looking {
      <h2>"The mechanic is looking…"</h2>
      <p>"A big tangle takes longer. You don’t have to wait."</p>
    } else {
      <h2>"The mechanic couldn’t come."</h2>
      <p>"Check your connection, and ask again."</p>
    }
  }
}

view Steps(repair: Repair) {
  <h2>"The repair"</h2>
  <p>
    if repair.only_closes_gaps() {
      "You remembered the bike, and just missed a join."
    } else {
      "It’s {repair.steps.size.with_noun("step", "steps")} from passing every check."
    }
  </p>
  <ol class="steps" role="list">
    for index, sentence in instructions(repair) key index {
      <li class={touch_of(repair.steps[index]).name}>{sentence}</li>
    }
  </ol>
  <p class="muted">"The faint lines are the drawing, which hasn’t been changed."</p>
}

// Where to go from a bike that failed.
pub view MechanicStep() {
  live has_given_up = trial.screen == :repair and search.answer is some(:gave_up)

  if trial.screen != :repair or (search.answer is none and not search.is_looking) {
    <button class="primary go" on.click={trial.show(:repair)}>"Ask the mechanic"</button>
  } else if search.repair is some(repair) {
    <button class="primary go" on.click={trial.ride_repair(repair)}>"Ride the repair"</button>
  }
  <KeepButton/>
  <button class.primary={@has_given_up} class.go={@has_given_up} on.click={trial.show(:morph)}>
    "Morph it into a sound design"
  </button>
}

// The repair that's on the screen, if it's of the player's saved drawing.
pub fn keepable() -> Repair? {
  repair = try search.repair
  if (trial.screen == :repair or trial.is_mended) and workshop.can_keep(repair) {
    repair
  } else {
    none
  }
}

pub view KeepButton(is_main: Bool = false) {
  if keepable() is some(repair) {
    <button
      class.primary={is_main}
      class.go={is_main}
      on.click={
        workshop.keep(repair)
        trial.close()
      }
    >
      "Keep the repair"
    </button>
  }
}
