import ./bikes { kickstand, linked, low_locked, low_tandem }
import ./challenge { Challenge }
import ./designs { sound_design }
import ./oddities { oddities }

test "pedals are too low from 40 units above the ground, attached or not, either way round" {
  (y, is_low) = each((0, false), (419, false), (420, true), (460, true))
  for (code, index) in [(low_locked.replace("445", "{y}"), 5)]
      + Challenge.all.map(challenge => ("{challenge.name}_pedals-400-{y}", 0)) {
    for drawing in [linked(code), linked(code).mirrored()] {
      expect low_pedals(drawing) == if is_low { [index] } else { [] }
    }
  }
}

test "each pair of a tandem's pedals is measured on its own" {
  expect low_pedals(linked(low_tandem)) == [14]
  expect low_pedals(linked("tandem_pedals-300-430_saddle-300-100_pedals-500-400")) == [0]
  expect low_pedals(linked("tandem_pedals-500-430_saddle-300-100_pedals-300-460")) == [0, 2]
}

test "no other kind of part is too low" {
  expect low_pedals(linked(kickstand)).is_empty()
  on_the_ground = "folding_tube-1-460-90-460_chain-2-460-90-460_saddle-3-460_handlebars-4-460"
  expect low_pedals(linked("{on_the_ground}_hinge-5-460")).is_empty()
}

test "the sound designs and the gallery's bikes clear the road" {
  for challenge in Challenge.all {
    expect low_pedals(sound_design(challenge).drawing()).is_empty()
  }

  for oddity in oddities() { expect low_pedals(oddity.drawing).is_empty() }
}
