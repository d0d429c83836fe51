import random
import ./assembly { assemble }
import ./drawing { Drawing }
import ./part { Point, fitting }
import ./sketch { diamond, fittings, sketch }
import ./variations { place_somewhere, variation, with_spare_hinges }
import ./verdict { inspect }
import ./wording { names_in }

// What the report says about the first three checks.
fn riding_report(drawing: Drawing) -> List<Text> {
  bike = assemble(drawing).bike
  inspect(bike).faults
    .filter(fault => fault.flaw.check != :fold)
    .map(fault => "{fault.flaw.name}: {names_in(bike, fault).join(", ")}")
}

fn with_hinge(words: Str, at: Point) -> Drawing {
  var drawing = sketch(words, :folding)
  drawing.add(fitting(:hinge, at)) catch _ { panic("the hinge can't be fitted") }
  drawing
}

test "a hinge where two tubes cross doesn't join them" {
  expect riding_report(with_hinge("RH BS BF saddle:S pedals:R handlebars:B", Point(354, 288)))
    == ["wheels_apart: rear wheel, front wheel"]
}

test "a hinge that touches the fork and the down tube doesn't lock the steering" {
  expect riding_report(with_hinge("{diamond} {fittings}", Point(518, 178))) == []
}

test "a hinge where two tubes cross cuts them both" {
  drawing = with_hinge("RB RH BS SH BH HF {fittings} hinge:D", Point(354, 288))
  expect inspect(assemble(drawing).bike).is_sound()
}

test "a hinge has to be attached, like any other part" {
  expect riding_report(sketch("{diamond} {fittings} hinge:Z", :folding)) == ["loose: hinge"]
  expect riding_report(with_hinge("{diamond} {fittings} ZP", Point(205, 110)))
    == ["loose: tube 7, hinge"]
}

test "hinges don't decide which of two heads a weak frame is blamed by" {
  weak = "RS BS SH BK HK KF saddle:S pedals:B handlebars:K chain:BR {each("", "hinge:H hinge:B")}"
  expect riding_report(sketch(weak, :folding)) == ["unbraced: tube 1, rear wheel"]
}

test "hinges that are attached change nothing that the other checks report" (seed: u32) {
  var rng = random.new(seed)
  for _ in 0..20 {
    var drawing = variation(edit rng, :folding)
    for _ in 0..rng.below(3) { place_somewhere(edit drawing, :hinge, edit rng) }
    if assemble(drawing).bike.loose().any(index => drawing.parts[index].kind == :hinge) { continue }

    unhinged = Drawing.of(:folding, drawing.parts.filter(part => part.kind != :hinge))
    expect unhinged.map(rest => riding_report(rest)) == riding_report(drawing)
  }
}

test "a folding bike that passes still does, wherever more hinges are put on its tubes" (
  seed: u32,
) {
  var rng = random.new(seed)
  for _ in 0..20 {
    expect inspect(assemble(with_spare_hinges(edit rng)).bike).faults == []
  }
}
