// The picture of the test ride. The road uses the sheet's coordinates, and a camera follows the
// bike. Its transforms are repeated by `camera.in_picture`, so change the two together.
import ../motion/animation { figure_at }
import ../motion/bubble { bubble_for }
import ../motion/camera { lane_width, look_ahead, road_level, zoom_for }
import ../motion/course { pitch, swerve, to_finish, to_haystack, travel }
import ../motion/ride { Ride }
import ../motion/rider { is_alarmed, poses }
import ../motion/sparks { scrapes }
import ../motion/timeline { confetti_seconds, mounted, train_leaves }
import ../motion/timing { progress }
import ../motion/vector { Vector }
import ../rules/fault { Culprit }
import ../rules/part { ground, sheet_height, sheet_width }
import ../rules/wording { outcry }
import ./bike_art { BikeArt, Faced }
import ./rider_art { FarLeg, RiderArt, Speech }
import ./scenery { Backdrop, Bunting, Confetti, Haystack, Snail, Sparks, Train }

pub view Road(ride: Ride, seconds: F64) {
  live traveled = travel(ride, seconds)
  live figure = figure_at(ride, seconds)
  live riders = poses(ride, @figure, seconds)
  live zoom = zoom_for(ride)
  live front = F64(ride.drawing.challenge.front_x)
  live haystack = @front + @figure.wheel_radius + to_haystack - @traveled
  live center = 400.0 + look_ahead(ride, seconds)

  <svg id="road" viewBox="0 0 {sheet_width} {sheet_height}" role="img" aria-label="The test ride">
    <Faced facing={ride.facing}>
      <Backdrop scroll={(@traveled + look_ahead(ride, seconds)) * @zoom}/>
      <g transform="translate(400 {road_level}) scale({@zoom}) translate({-@center} {-ground})">
        <Destination ride={ride} seconds={seconds}/>
        if ride.stunt() != :crash { <Haystack x={@haystack}/> }
        <g class="lane" transform="translate(0 {lane_width * swerve(ride, seconds)})">
          <Shadow from={@figure.rear_hub} to={@figure.front_hub}/>
          <g transform="rotate({pitch(ride, seconds).to_degrees()} {@figure.front_hub.svg()})">
            for seat, pose in @riders key seat { <FarLeg pose={pose}/> }
            <BikeArt figure={@figure} marked={marked(ride, seconds)}/>
            for seat, pose in @riders key seat {
              <RiderArt pose={pose} seat={seat} is_alarmed={is_alarmed(ride, seconds)}/>
            }
          </g>
          for scrape in scrapes(ride, seconds) { <Sparks x={scrape.x} seconds={seconds}/> }
        </g>
        if ride.stunt() == :crash { <Haystack x={@haystack}/> }
        if ride.stunt() == :stall {
          <Snail x={-220.0 + 1050.0 * progress(seconds, mounted, ride.duration())}/>
        }
      </g>
      if ride.verdict.is_sound() {
        <Confetti fallen={progress(seconds, ride.duration() - confetti_seconds, ride.duration())}/>
      }
    </Faced>
    if is_alarmed(ride, seconds) and ride.flaw() is some(flaw) {
      <Speech
        words={outcry(flaw)}
        bubble={bubble_for(outcry(flaw), ride, @figure, @riders, seconds).facing(ride.facing)}
      />
    }
  </svg>
}

// The parts to blame turn red once the dust has settled.
fn marked(ride: Ride, seconds: F64) -> List<Culprit> {
  fault = ride.verdict.worst() else return []
  if seconds >= ride.duration() { fault.culprits } else { [] }
}

view Destination(ride: Ride, seconds: F64) {
  live ahead = to_finish - travel(ride, seconds)
  live departure = if ride.verdict.is_sound() {
    0.0
  } else {
    progress(seconds, train_leaves, ride.duration())
  }

  if ride.reaches_station() {
    <Train x={@ahead + 1200.0 * @departure * @departure} is_open={@departure == 0.0}/>
  } else if ride.stunt() == :finish {
    <Bunting x={@ahead}/>
  }
}

view Shadow(from: Vector, to: Vector) {
  <ellipse
    cx={(from.x + to.x) / 2.0}
    cy={ground}
    rx={(to.x - from.x).abs() / 2.0 + 90.0}
    ry="11"
    opacity="0.13"
  />
}
