import random
import ./bikes { bicycle, linked, near_miss, two_misses, two_slips }
import ./drawing { Drawing }
import ./mechanic { hasty_repair, repair_of }
import ./part { chain, fitting, tube }
import ./sketch { diamond, fittings, point, sketch }
import ./variations { failing_bike }

fn advice_on(code: Str) -> List<Text> {
  instructions(repair_of(linked(code)) else panic("the mechanic gave up"))
}

fn spelled(drawing: Drawing, steps: [Step]) -> List<Text> {
  instructions(Repair.of(drawing, steps) else panic("that's no repair"))
}

test "a gap names what's on each side of it" {
  expect advice_on(near_miss) == ["Close the gap from the joint of tube 1 and tube 4 to tube 3."]
  expect advice_on(two_misses).sorted() == [
    "Close the gap from the front end of tube 4 to tube 6.",
    "Close the gap from the front end of tube 5 to tube 6.",
  ]
  expect advice_on(bicycle.replace("saddle-296-132", "saddle-290-110"))
    == ["Close the gap from the saddle to the top end of tube 3."]
}

test "a move names the end that moves" {
  expect advice_on(two_slips).sorted() == [
    "Move the front end of the chain to the pedals.",
    "Move the front end of tube 6 to the handlebars.",
  ]
  expect spelled(sketch("{diamond} saddle:S pedals:B handlebars:H"), [:move(7, :from, point('R'))])
    == ["Move the pedals to the rear hub."]
}

test "parts keep the report's names, though an earlier step erased one of their kind" {
  expect spelled(sketch("XZ chain:BF {diamond} BF {fittings}"), [:erase(0), :erase(8), :erase(1)])
    == ["Erase tube 1.", "Erase tube 8.", "Erase chain 1."]
}

test "a part that was added has a name for the steps after it" {
  steps: List<Step> = [
    :add(fitting(:pedals, point('B'))),
    :add(chain(point('B'), point('R'))),
    :add(fitting(:saddle, point('S'))),
    :add(tube(point('H'), point('F'))),
  ]
  expect spelled(sketch("RB RS BS SH BH handlebars:H"), steps) == [
    "Add pedals at the joint of tube 1 and tube 3.",
    "Add a chain from the new pedals to the rear hub.",
    "Add a saddle at the joint of tube 2 and tube 3.",
    "Add a tube from the handlebars to the front hub.",
  ]
}

test "a hinge between joints names its tube" {
  expect spelled(sketch("{diamond} {fittings} hinge:T", :folding), [
    :add(fitting(:hinge, point('D'))),
  ]) == ["Add a hinge at a point partway along tube 5."]
}

test "every repair has a sentence for each step" (seed: u32) {
  var rng = random.new(seed)
  repair = hasty_repair(failing_bike(edit rng)) else return
  expect instructions(repair).count(sentence => sentence.ends_with(".")) == repair.steps.size
}
