import random
import ./assembly { assemble }
import ./bike { Member }
import ./bikes { linked }
import ./challenge { Challenge }
import ./drawing { Drawing }
import ./judging { report_on }
import ./part { Part, Point, chain }
import ./sketch { Slip, diamond, fittings, misremembered, point, sketch, spell }
import ./variations { variation }

fn faults_of(words: Str, challenge: Challenge = :bicycle) -> List<Text> {
  inspect(assemble(sketch(words, challenge)).bike).faults.map(fault => spell(fault, words))
}

test "an ordinary bicycle passes, in each way that people draw it" {
  expect faults_of("{diamond} {fittings}") == []
  expect faults_of("RB RS BS SH BK HK KF {fittings}") == []
  expect faults_of("RB RS BS SH BK HF {fittings}") == []
  expect faults_of("RB RS BP SH BH HF HG saddle:P pedals:B handlebars:G chain:RB") == []
  expect faults_of("RB RS BS SP SH BK HK KF HG GX saddle:P pedals:B handlebars:X chain:BR") == []
}

test "unusual designs pass" {
  penny_farthing = "RS SF saddle:Y pedals:F handlebars:S"
  pedals_on_rear_hub = "RH RS SH HF saddle:S pedals:R handlebars:H"
  two_chains = "{diamond} saddle:S pedals:D handlebars:H chain:DM chain:MR"
  front_drive = "{diamond} saddle:S pedals:K handlebars:H chain:KF"
  expect faults_of(each(penny_farthing, pedals_on_rear_hub, two_chains, front_drive)) == []
}

test "an empty sheet lacks everything, with the worst first" {
  expect faults_of("") == [
    "wheels_apart: rear wheel, front wheel",
    "no_saddle: no saddle",
    "no_pedals: no pedals",
    "no_handlebars: no handlebars",
  ]
}

test "two bare wheels, and a tube between them, are short of everything else" {
  missing: List<Text> = [
    "no_saddle: missing saddle",
    "no_pedals: missing pedals",
    "no_handlebars: missing handlebars",
  ]
  expect report_on("bicycle") == ["wheels_apart: rear wheel, front wheel"] + missing + ["passed: "]
  expect report_on("bicycle_tube-220-350-580-350")
    == missing[..2] + ["fork_locked: tube 1, front wheel", missing[2], "passed: "]
}

test "pedals need a chain that reaches a hub" {
  unchained = "{diamond} saddle:S pedals:B handlebars:H"
  expect faults_of(unchained) == ["undriven: pedals:B, no chain"]
  expect faults_of("{unchained} chain:BC") == ["undriven: pedals:B, chain:BC"]
  expect faults_of("{unchained} chain:BZ chain:ZR")
    == ["loose: chain:BZ, chain:ZR", "undriven: pedals:B, chain:BZ, chain:ZR"]
}

test "a chain to the front wheel stops it from steering" {
  unchained = "{diamond} saddle:S pedals:B handlebars:H"
  expect faults_of("{unchained} chain:BF") == ["chain_on_fork: chain:BF"]
  expect faults_of("{unchained} chain:RF")
    == ["undriven: pedals:B, chain:RF", "chain_on_fork: chain:RF"]
}

test "a chain to the fork stops it from steering, even if its own tube is the head tube" {
  var drawing = sketch("RB RS BS SH BK HF {fittings}")
  drawing.add(chain(point('B'), Point(565, 303)))
  expect flaws_of(drawing) == [:chain_on_fork]
}

test "a tube from the frame to the front hub locks the fork" {
  expect faults_of("{diamond} BF {fittings}") == ["fork_locked: HF, BF, front wheel"]
  expect faults_of("{diamond} BF {fittings} chain:BF")
    == ["fork_locked: HF, BF, front wheel", "chain_on_fork: chain:BF"]
}

test "a saddle or pedals that lock the fork by weighing on its head tube are named" {
  frame = "RB RS BS SH BK HF handlebars:H"
  expect faults_of("{frame} saddle:K pedals:B chain:BR")
    == ["unbraced: SH, BK, HF, front wheel", "fork_locked: HF, saddle:K, front wheel"]
  expect faults_of("{frame} HG saddle:G pedals:B chain:BR").last()
    == "fork_locked: HF, saddle:G, front wheel"
  expect faults_of("{frame} saddle:S pedals:K chain:KR").last()
    == "fork_locked: HF, pedals:K, front wheel"
}

test "a fork that ends at the pedals or the saddle is locked, and names just the one that's there" {
  frame = "RB RS BS SH BH pedals:B handlebars:H chain:BR"
  expect faults_of("{frame} FB saddle:S")
    == ["unbraced: FB, front wheel", "fork_locked: FB, pedals:B, front wheel"]
  expect faults_of("{frame} FS saddle:S")
    == ["unbraced: FS, front wheel", "fork_locked: FS, saddle:S, front wheel"]
  expect faults_of("{frame} FS SP saddle:P").last() == "fork_locked: FS, saddle:P, front wheel"
}

test "handlebars belong on the fork, and the saddle doesn't" {
  driven = "pedals:B chain:BR"
  expect faults_of("{diamond} {driven} saddle:S handlebars:T")
    == ["handlebars_astray: handlebars:T"]
  expect faults_of("{diamond} {driven} TG saddle:S handlebars:G")
    == ["handlebars_astray: handlebars:G"]
  expect faults_of("RB RS BS SH BH FD {fittings}") == ["handlebars_astray: handlebars:H"]
  expect faults_of("{diamond} {driven} saddle:K handlebars:H") == ["saddle_on_fork: saddle:K"]
}

test "a frame with just one run of tubes to its front wheel folds up, wherever it's steered from" {
  seat = each("BS saddle:S", "BS SP saddle:P", "BP saddle:P")
  (front, along) = each(("SH HF", "THKF"), ("BH HF", "DHKF"), ("SH HX XF", "THXF"))
  at = Char(along[each(0..4)])
  bars = each("handlebars:{at}", "{at}G handlebars:G", "handlebars:M", "")
  (challenge, stoker) = each((Challenge.bicycle, ""), (Challenge.tandem, "handlebars:C"))
  words = "RB RS {seat} pedals:B chain:BR {front} {stoker} {bars}"
  expect flaws_of(sketch(words, challenge)).first() == :unbraced
}

test "a tandem needs two of everything, both riders' power, and one captain" {
  one = "{diamond} {fittings}"
  two = "{one} saddle:T pedals:D"
  expect faults_of(one, :tandem)
    == ["no_saddle: no saddle", "no_pedals: no pedals", "no_handlebars: no handlebars"]
  expect faults_of("{two} handlebars:T", :tandem) == ["undriven: pedals:D, no chain"]
  expect faults_of("{two} handlebars:K chain:DB", :tandem)
    == ["two_captains: handlebars:H, handlebars:K"]
  expect faults_of("{two} handlebars:T chain:D{each("B", "R")}", :tandem) == []
}

test "a folding bike needs a hinge in every run of tubes, and its chain on one side" {
  bike = "{diamond} {fittings}"
  expect faults_of(bike, :folding) == ["no_hinge: no hinge"]
  expect faults_of("{bike} hinge:T", :folding) == ["fold_blocked: RB, BH, hinge:T"]
  expect faults_of("{bike} hinge:Y hinge:C", :folding) == ["chain_across_fold: chain:BR"]
  expect faults_of("{bike} hinge:T hinge:D", :folding) == []
  expect faults_of("{bike} hinge:S hinge:B", :folding) == []
}

test "a spare hinge at a chain's end doesn't let it cross the fold" {
  bike = "{diamond} saddle:S pedals:D handlebars:H"
  expect faults_of("{bike} chain:DR hinge:Y hinge:C hinge:D", :folding)
    == ["chain_across_fold: chain:DR"]
  expect faults_of("{bike} chain:DM chain:MR hinge:S hinge:B hinge:M", :folding)
    == ["chain_across_fold: chain:DM"]
  expect faults_of("{bike} chain:DB chain:BR hinge:S hinge:B", :folding) == []
}

test "a hinge at a hub, at the head or on the fork doesn't fold the frame" {
  hinge = "hinge:{each("R", "H", "K", "F")}"
  expect faults_of("{diamond} {fittings} {hinge}", :folding) == ["fold_blocked: RB, BH, {hinge}"]
}

test "a hinge on the bend of a fork doesn't make the bike collapse" {
  code = "folding_tube-225-388-365-385_tube-225-388-320-200_tube-365-385-320-200"
    + "_tube-320-200-520-180_tube-365-385-520-180_tube-520-180-535-300_tube-535-300-575-388"
    + "_saddle-320-200_pedals-365-385_handlebars-520-180_chain-365-385-225-388"
    + "_hinge-420-190_hinge-442-283{each("", "_hinge-535-300")}"
  expect flaws_of(linked(code)) == []
}

test "a fork carries on past any fitting on its bend, other than handlebars" {
  bent = "RB RS BS SH BH HX XF"
  expect faults_of("{bent} saddle:S pedals:X handlebars:H chain:XF") == []
  expect faults_of("{bent} saddle:X pedals:B handlebars:H chain:BR") == ["saddle_on_fork: saddle:X"]
  expect faults_of("{bent} {fittings} chain:BX") == ["chain_on_fork: chain:BX"]
  expect faults_of("{bent} saddle:S pedals:B handlebars:X chain:BR")
    == ["unbraced: HX, front wheel"]
}

fn outcomes_of(words: Str) -> List<Outcome> {
  bike = assemble(sketch(words)).bike
  [Check.frame, :drive, :steering].map(check => inspect(bike).outcome(bike, check))
}

test "a check doesn't pass on parts that fell off" {
  expect outcomes_of("{diamond} {fittings}") == [:passed, :passed, :passed]
  expect outcomes_of("{diamond} saddle:S pedals:Z handlebars:G") == [:failed, :untested, :untested]
  expect outcomes_of("RB RS BS SH BH {fittings}") == [:failed, :passed, :untested]
}

test "a frame that only its chain ties to the rear wheel isn't taken for the steering" {
  no_stays = "BS SH BK {each("HF", "HK KF")} {fittings}"
  expect faults_of(no_stays) == ["wheels_apart: rear wheel, front wheel"]
  expect outcomes_of(no_stays) == [:failed, :passed, :untested]
}

fn flaws_of(drawing: Drawing) -> List<Flaw> {
  inspect(assemble(drawing).bike).faults.map(fault => fault.flaw)
}

test "the order and direction of the strokes make no difference" (
  challenge: Challenge,
  slips: List<Slip>,
) {
  drawing = misremembered(challenge, slips)
  backward = drawing.parts.reversed().map(part => Part { ..part, from: part.to, to: part.from })
  expect Drawing.of(challenge, backward).map(redrawn => flaws_of(redrawn)) == flaws_of(drawing)
}

test "shuffling and reversing the strokes makes no difference to other designs" (
  challenge: Challenge,
  seed: u32,
) {
  var rng = random.new(seed)
  for _ in 0..20 {
    drawing = variation(edit rng, challenge)
    var parts = drawing.parts.map(part => Part { ..part, from: part.to, to: part.from })
    rng.shuffle(edit parts)
    expect Drawing.of(challenge, parts).map(redrawn => flaws_of(redrawn)) == flaws_of(drawing)
  }
}

test "only parts that were drawn are blamed, and none twice" (
  challenge: Challenge,
  slips: List<Slip>,
) {
  drawing = misremembered(challenge, slips)
  for fault in inspect(assemble(drawing).bike).faults {
    expect Set.of(fault.culprits).size == fault.culprits.size
    for culprit in fault.culprits {
      if culprit is :part(index) { expect 0 <= index < drawing.parts.size }
    }
  }
}

test "a stray tube is blamed for falling off, and changes no other finding" (
  challenge: Challenge,
  seed: u32,
) {
  var rng = random.new(seed)
  for _ in 0..10 {
    built = assemble(variation(edit rng, challenge))
    ends: List<Joint> = [built.points.size, built.points.size + 1]
    var littered = copy built.bike
    littered.members.push(Member { kind: :tube, joints: ends, path: ends })
    (before, after) = (inspect(built.bike).faults, inspect(littered).faults)
    expect after.any(fault => fault.flaw == :loose and fault.blames(built.bike.members.size))
    expect after.filter(it => it.flaw != :loose) == before.filter(it => it.flaw != :loose)
  }
}
