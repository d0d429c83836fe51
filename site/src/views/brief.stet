// What the player is asked to draw, and the checks that it will face.
import ../rules/challenge { Challenge }
import ../rules/fault { Check, checks_for }

table heading(challenge: Challenge) -> Str {
  :bicycle => "You’ve seen thousands. No peeking."
  :folding => "Now one that fits on the train."
  :tandem  => "A bicycle made for two."
}

table invitation(challenge: Challenge) -> Str {
  :bicycle => "Here are two wheels. Add tubes, a saddle, pedals, handlebars and a chain. Our test rider will get on whatever you draw."
  :folding => "Draw a bike on these small wheels, and add hinges. It has to get to the station, and then fold in half."
  :tandem  => "Each rider needs a saddle, pedals and handlebars. Both of them pedal, and just one steers."
}

pub table check_title(check: Check) -> Str {
  :frame    => "A braced frame"
  :drive    => "A driven wheel"
  :steering => "A free steering fork"
  :fold     => "A clean fold"
}

table check_summary(check: Check) -> Str {
  :frame    => "It holds the rider up."
  :drive    => "Pedaling makes it go."
  :steering => "It can dodge a haystack."
  :fold     => "The wheels come together."
}

table check_rule(check: Check) -> Str {
  :frame    => "Every part is attached. Joints pivot, so triangles have to lock together the rear hub, the pedals, the saddle or its post, and the head, where the fork meets the frame. A head tube counts as one corner. Tubes that only cross aren’t joined."
  :drive    => "Each pair of pedals is on a wheel’s hub, or is linked to one by chains. A chain only drives what’s at its two ends."
  :steering => "The fork is the tube from the front hub, or several end to end, as far as any handlebars. It meets the frame in one place: a joint, or a head tube on which the frame’s tubes end and which carries no saddle or pedals. One pair of handlebars turns with it, no saddle does, and no chain ties it to the frame."
  :fold     => "Every run of tubes from the rear wheel to the fork has a hinge on the way, not counting any at the hub or the head. The bike folds at the first hinges from the rear wheel that cut it in two, and no chain crosses that fold."
}

pub view Brief(challenge: Challenge, children: view()) {
  <h2>{heading(challenge)}</h2>
  <p>{invitation(challenge)}</p>
  children()
  <div class="checks">
    for check in checks_for(challenge) {
      <details>
        <summary>
          <span><strong>{check_title(check)}</strong> <small>{check_summary(check)}</small></span>
        </summary>
        <p>{check_rule(check)}</p>
      </details>
    }
  </div>
  <p class="muted">
    <small>
      "Only the connections count, so it can be any shape. Open a check for its exact rule, if you don’t mind a hint."
    </small>
  </p>
}
