import ./assembly { assemble }
import ./bikes { bicycle, folding_bike, linked }
import ./verdict { inspect }

test "each sound design passes, and fails if any one part is taken away" {
  for challenge in Challenge.all {
    whole = sound_design(challenge).drawing()
    expect inspect(assemble(whole).bike).is_sound()
    for index in 0..whole.parts.size {
      var rest = copy whole
      rest.erase(index)
      expect not inspect(assemble(rest).bike).is_sound()
    }
  }
}

test "the other tests' sound bikes are the sound designs" {
  expect Challenge.all.map(challenge => sound_design(challenge).drawing())
    == [linked(bicycle), linked(folding_bike), linked(bikes.tandem)]
}
