import random
import ./assembly { assemble }
import ./bikes { folder, front_hinges, stay_hinges }
import ./drawing { Drawing }
import ./judging { report_on }
import ./part { Point, fitting }
import ./sketch { diamond, fittings, letters_of, sketch }
import ./variations { jackshaft, place_somewhere, variation, with_spare_hinges }
import ./verdict { inspect }
import ./wording { names_in }

// What the report says about the first three checks.
fn riding_report(drawing: Drawing) -> List<Text> {
  bike = assemble(drawing).bike
  inspect(bike).faults
    .filter(fault => fault.flaw.check != :fold)
    .map(fault => "{fault.flaw.name}: {names_in(bike, fault).join(", ")}")
}

fn with_hinge(words: Str, at: Point) -> Drawing {
  var drawing = sketch(words, :folding)
  drawing.add(fitting(:hinge, at)) catch _ { panic("the hinge can't be fitted") }
  drawing
}

test "a hinge where two tubes cross doesn't join them" {
  expect riding_report(with_hinge("RH BS BF saddle:S pedals:R handlebars:B", Point(354, 288)))
    == ["wheels_apart: rear wheel, front wheel"]
}

test "a hinge that touches the fork and the down tube doesn't lock the steering" {
  expect riding_report(with_hinge("{diamond} {fittings}", Point(518, 178))) == []
}

test "a hinge where two tubes cross cuts them both" {
  drawing = with_hinge("RB RH BS SH BH HF {fittings} hinge:D", Point(354, 288))
  expect inspect(assemble(drawing).bike).is_sound()
}

test "a hinge has to be attached, like any other part" {
  expect riding_report(sketch("{diamond} {fittings} hinge:Z", :folding)) == ["loose: hinge"]
  expect riding_report(with_hinge("{diamond} {fittings} ZP", Point(205, 110)))
    == ["loose: tube 7, hinge"]
}

test "a hinge in mid-air falls off a bike that would fold without it" {
  expect report_on("{folder}{front_hinges}_hinge-100-100")
    == ["loose: hinge 3", "passed: drive, steering"]
}

test "hinges don't decide which of two heads a weak frame is blamed by" {
  weak = "RS BS SH BK HK KF saddle:S pedals:B handlebars:K chain:BR {each("", "hinge:H hinge:B")}"
  expect riding_report(sketch(weak, :folding)) == ["unbraced: tube 1, rear wheel"]
}

test "hinges that are attached change nothing that the other checks report" (seed: u32) {
  var rng = random.new(seed)
  for _ in 0..20 {
    var drawing = variation(edit rng, :folding)
    for _ in 0..rng.below(3) { place_somewhere(edit drawing, :hinge, edit rng) }
    if assemble(drawing).bike.loose().any(index => drawing.parts[index].kind == :hinge) { continue }

    unhinged = Drawing.of(:folding, drawing.parts.filter(part => part.kind != :hinge))
    expect unhinged.map(rest => riding_report(rest)) == riding_report(drawing)
  }
}

test "spare hinges on its stays don't fail a folding bike" {
  expect report_on("{folder}{front_hinges}{each("", stay_hinges)}")
    == ["passed: frame, drive, steering, fold"]
}

test "with hinges only on its stays, a bike's chain crosses the fold" {
  expect report_on("{folder}{stay_hinges}")
    == ["chain_across_fold: chain", "passed: frame, drive, steering"]
}

test "a folding bike that passes still does, wherever more hinges are put on its tubes" (
  seed: u32,
) {
  var rng = random.new(seed)
  for _ in 0..20 {
    expect inspect(assemble(with_spare_hinges(edit rng)).bike).faults == []
  }
}

test "a latched hinge that touches both halves doesn't join them" {
  bike = assemble(with_hinge(jackshaft, Point(386, 361))).bike
  expect bike.tubes_through(bike.joint_of(bike.members.size - 1)) == [2, 4]
  expect inspect(bike).is_sound()
}

fn crease_of(words: Str) -> Text {
  drawing = sketch(words, :folding)
  bike = assemble(drawing).bike
  letters_of(drawing, fold_of(bike, inspect(bike).head).crease)
}

test "a bike folds at the clean cut that's nearest its rear wheel" {
  bike = "{diamond} {fittings}"
  expect crease_of("{bike} hinge:T hinge:D hinge:S hinge:B") == "BS"
  expect crease_of("{bike} hinge:T hinge:D hinge:C hinge:Y") == "DT"
  expect crease_of(
    "{bike} {each("hinge:T hinge:B hinge:C hinge:S", "hinge:S hinge:C hinge:B hinge:T")}"
  ) == "BS"
  expect crease_of(
    "{bike} {each("hinge:S hinge:B hinge:C hinge:Y", "hinge:Y hinge:C hinge:B hinge:S")}"
  ) == "BY"
}

// The drawing with each choice of its hinges, and the others rubbed out.
fn with_fewer_hinges(drawing: Drawing) -> List<Drawing> {
  var choices: List<Drawing> = [drawing]
  for index, part in reverse drawing.parts {
    if part.kind != :hinge { continue }
    for choice in copy choices {
      var fewer = copy choice
      fewer.erase(index)
      choices.push(fewer)
    }
  }

  choices
}

test "a latched hinge is as good as none, and no clean cut is nearer than the one taken" (
  seed: u32,
) {
  var rng = random.new(seed)
  for _ in 0..10 {
    var drawing = with_spare_hinges(edit rng)
    place_somewhere(edit drawing, :hinge, edit rng)
    bike = assemble(drawing).bike
    verdict = inspect(bike)
    if verdict.has_failed(:frame) { continue }

    others = with_fewer_hinges(drawing)
      .map(fewer => assemble(fewer).bike)
      .filter(fewer => is_clean(fewer, verdict.head, hinged(fewer)))
    expect verdict.is_sound() == (others.size > 0)

    fold = fold_of(bike, verdict.head)
    if others.is_empty() or is_clean(bike, verdict.head, hinged(bike)) {
      expect fold == fold_at(bike, hinged(bike))
      continue
    }

    taken = swinging_joints(bike, fold)
    for other in others {
      rival = swinging_joints(other, fold_at(other, hinged(other)))
      expect rival.size <= taken.size or taken.any(joint => not rival.has(joint))
    }
  }
}

// This leaves out where there's only a hinge, since those joints' numbers depend on the other
// hinges.
fn swinging_joints(bike: Bike, fold: Fold) -> List<Joint> {
  fold.swinging.filter(joint => bike.tubes_at(joint).size > 0)
}
