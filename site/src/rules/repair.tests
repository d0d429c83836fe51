import ./part { chain, tube }
import ./sketch { diamond, fittings, point, sketch }

const unchained = "{diamond} saddle:S pedals:B handlebars:H"

test "a repair has the drawing, and what its steps make of it" {
  steps = [Step.erase(0), :add(chain(point('B'), point('R')))]
  repair = Repair.of(sketch("XZ {unchained}"), steps) else panic("it was refused")
  expect repair.drawn == sketch("XZ {unchained}")
  expect repair.mended == sketch("{diamond} {fittings}")
  expect repair.stages[1].drawing() == sketch(unchained)
}

test "steps are refused if the bike still fails" {
  expect Repair.of(sketch(unchained), [:add(chain(point('B'), point('F')))]) is none
}

test "a step that isn't allowed is refused, though the bike would pass" {
  minimalist = sketch("RB RS BS SH HF {fittings}")
  expect Repair.of(minimalist, [:add(tube(point('B'), point('H')))]) is not none
  expect Repair.of(minimalist, [:add(tube(point('M'), point('H')))]) is none
}

test "a repair has from one to four steps" {
  count = each(0..=5)
  strays = ["XZ", "XG", "ZG", "ZP", "XP"][..count].map(words => "{words}").join(" ")
  steps = List.filled_by(count, index => Step.erase(index))
  expect (Repair.of(sketch("{strays} {diamond} {fittings}"), steps) is not none)
    == (1 <= count <= 4)
}

test "steps are refused if the bike would only pass the other way round" {
  drawing = sketch("RH HF saddle:K pedals:F handlebars:H chain:RZ")
  expect facing_of(drawing) == :right
  var erased = copy drawing
  erased.erase(5)
  expect inspect(assemble(erased.mirrored()).bike).is_sound()
  expect Repair.of(drawing, [:erase(5)]) is none
}
