import ./bikes { bicycle, folding_bike, linked }
import ./judging { works_facing_right }

test "each sound design passes, and fails if any one part is taken away" {
  for challenge in Challenge.all {
    whole = sound_design(challenge).drawing()
    expect works_facing_right(whole)
    for index in 0..whole.parts.size {
      var rest = copy whole
      rest.erase(index)
      expect not works_facing_right(rest)
    }
  }
}

test "the other tests' sound bikes are the sound designs" {
  expect Challenge.all.map(challenge => sound_design(challenge).drawing())
    == [linked(bicycle), linked(folding_bike), linked(bikes.tandem)]
}
