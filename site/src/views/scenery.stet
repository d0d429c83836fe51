// The countryside, and the things that the rider meets in it.
import ../motion/sparks { shower }
import ../rules/part { ground }

// The farther off a layer is, the more slowly it goes by.
pub view Backdrop(scroll: F64) {
  <rect class="sky" width="800" height="500"/>
  <circle class="sun" cx="700" cy="78" r="36"/>
  <Layer scroll={scroll * 0.05}>
    <path class="cloud" d="M 70 92 h 90 M 100 74 h 34 M 470 140 h 110 M 500 122 h 48"/>
  </Layer>
  <Layer scroll={scroll * 0.15}>
    <path class="far-hills" d="M -1 270 Q 180 170 400 270 T 801 270 V 400 H -1 Z"/>
  </Layer>
  <Layer scroll={scroll * 0.45}>
    <path class="trunks" d="M 90 350 v -50 M 620 320 v -60 M 672 320 v -40"/>
    <ellipse class="leaves" cx="90" cy="290" rx="24" ry="32"/>
    <ellipse class="leaves" cx="620" cy="248" rx="26" ry="38"/>
    <ellipse class="leaves" cx="672" cy="272" rx="18" ry="24"/>
    <path class="near-hills" d="M -1 325 Q 200 360 400 325 T 801 325 V 500 H -1 Z"/>
  </Layer>
  <rect class="tarmac" y="378" width="800" height="104"/>
  <path class="dashes" d="M 0 436 H 800" stroke-dashoffset={scroll}/>
}

// Draws a stretch of landscape twice, so that it can scroll without end.
view Layer(scroll: F64, children: view()) {
  <g transform="translate({-scroll.floor_mod(800.0)} 0)">children()</g>
  <g transform="translate({800.0 - scroll.floor_mod(800.0)} 0)">children()</g>
}

pub view Haystack(x: F64) {
  <g class="prop haystack" transform="translate({x} {ground})">
    <path class="hay" d="M -22 14 Q -24 -250 140 -262 Q 304 -250 302 14 Q 140 30 -22 14 Z"/>
    <path
      class="straw"
      d="M 40 -40 l 6 -46 M 96 -20 l 2 -50 M 170 -36 l -2 -48 M 246 -24 l -6 -50 M 70 -130 l 12 -44 M 136 -112 v -48 M 212 -120 l -12 -46 M 118 -200 l 8 -32 M 172 -196 l -8 -32"
    />
  </g>
}

pub view Snail(x: F64) {
  <g class="prop snail" transform="translate({x} {ground + 92})">
    <path
      class="slime"
      d="M -52 0 H 36 Q 54 -2 54 -26 Q 52 -42 40 -38 Q 32 -34 30 -16 Z M 42 -39 l -4 -18 M 50 -37 l 8 -17"
    />
    <circle class="shell" cx="-4" cy="-34" r="30"/>
    <path d="M -4 -34 a 5 5 0 0 1 10 0 a 11 11 0 0 1 -22 0 a 17 17 0 0 1 32 -8"/>
  </g>
}

pub view Bunting(x: F64) {
  <g class="prop bunting" transform="translate({x} {ground})">
    <path d="M -90 -40 V -590 Q 400 -500 890 -590 V -40"/>
    for flag in 1..14 {
      along = F64(flag) / 14.0
      <path
        class="color-{flag % 3}"
        d="M {-90.0 + 980.0 * along} {-590.0 + 180.0 * along * (1.0 - along)} h 22 l -22 44 l -22 -44 Z"
      />
    }
  </g>
}

pub view Train(x: F64, is_open: Bool) {
  <g class="prop train" transform="translate({x} {ground - 46})">
    for axle in [20, 110, 950, 1040] { <circle class="dark" cx={axle} cy="-28" r="28"/> }
    <rect class="carriage" x="-90" y="-440" width="1240" height="400" rx="46"/>
    <rect class="color-0" x="-90" y="-170" width="1240" height="30"/>
    for left in [-40, 170, 380, 880] {
      <rect class="glass" x={left} y="-380" width="170" height="140" rx="18"/>
    }
    <rect
      class={if is_open { "dark" } else { "glass" }}
      x="630"
      y="-390"
      width="180"
      height="350"
      rx="12"
    />
  </g>
}

pub view Sparks(x: Int, seconds: F64) {
  live streaks = shower(seconds).map(it => "M {it.tail.svg()} L {it.head.svg()}").join(" ")

  <g class="sparks" transform="translate({x} {ground})">
    <path class="glow" d={@streaks}/>
    <path class="core" d={@streaks}/>
  </g>
}

pub view Confetti(fallen: F64) {
  if fallen == 0.0 { return }
  for scrap in 0..48 {
    // Multiples of large primes scatter the scraps in the same way each time.
    x = F64(scrap * 7919 % 800) + 18.0 * (F64(scrap) + 7.0 * fallen).sin()
    y = -20.0 + fallen * F64(60 + scrap * 6151 % 430)
    <rect
      class="confetti color-{scrap % 3}"
      width="10"
      height="5"
      transform="translate({x} {y}) rotate({F64(scrap) * 40.0 + 500.0 * fallen})"
    />
  }
}
