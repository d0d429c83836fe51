// The sheet of graph paper that the player draws on.
import ../motion/figure { Figure }
import ../rules/assembly { assemble }
import ../rules/drawing { Drawing }
import ../rules/part { ground, sheet_height, sheet_width }
import ./bike_art { BikeArt }

pub view Sheet() {
  <svg id="sheet" viewBox="0 0 {sheet_width} {sheet_height}" role="img" aria-label="Drawing sheet">
    <Paper/>
    <BikeArt figure={Figure.of(assemble(Drawing(:bicycle)))}/>
  </svg>
}

pub view Paper() {
  <defs>
    <pattern id="squares" width="20" height="20" patternUnits="userSpaceOnUse">
      <path class="squares" d="M 20 0 H 0 V 20"/>
    </pattern>
  </defs>
  <rect fill="url(#squares)" width={sheet_width} height={ground}/>
  <rect class="floor" y={ground} width={sheet_width} height={sheet_height - ground}/>
  <path class="floor-line" d="M 0 {ground} H {sheet_width}"/>
}
