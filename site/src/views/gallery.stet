// Other bicycles to send the rider out on. It's only shown after a verdict, so it gives nothing
// away.
import ../motion/figure { Figure }
import ../rules/assembly { assemble }
import ../rules/oddities { oddities }
import ../state/trial
import ./bike_art { BikeArt }

pub view Gallery() {
  <section class="gallery">
    <h2>"Two of these work. Which two?"</h2>
    <div class="rack">
      for oddity in oddities() {
        <button class="plain" on.click={trial.start(oddity.drawing)}>
          <svg viewBox="80 0 640 470" aria-hidden="true">
            <BikeArt figure={Figure.of(assemble(oddity.drawing))}/>
          </svg>
          {oddity.name}
        </button>
      }
    </div>
  </section>
}
