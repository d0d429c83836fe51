import random
import ./assembly { assemble }
import ./bike { Joint, Member, rear_hub }
import ./bikes { top_tube_only }
import ./challenge { Challenge }
import ./judging { report_on }
import ./sketch { diamond, fittings, sketch, spell }
import ./variations { variation }
import ./verdict { inspect }

fn faults_of(words: Str) -> List<Text> {
  bike = assemble(sketch(words)).bike
  frame_faults(bike, free_heads(bike).last()).map(fault => spell(fault, words))
}

test "frames that are made of triangles stand" {
  with_head_tube = "RB RS BS SH BK HK KF"
  step_through = "RB RS BS MH BK HF"
  dropped_stays = "RB RM BS SH BH HF"
  expect faults_of("{each(diamond, with_head_tube, step_through, dropped_stays)} {fittings}") == []
}

test "a diamond frame needs each of its tubes" {
  expect faults_of("RS BS SH BH HF {fittings}") == ["unbraced: RS, rear wheel"]
  expect faults_of("RB BS SH BH HF {fittings}") == ["unbraced: RB, rear wheel"]
  expect faults_of("RB RS BS BH HF {fittings}") == ["unbraced: BH, front wheel"]
  expect faults_of("RB RS BS SH HF {fittings}") == ["unbraced: SH, front wheel"]
  expect faults_of("RB RS SH BH HF {fittings}")
    == ["unbraced: RB, RS, SH, BH, rear wheel, front wheel, pedals:B, saddle:S"]
  expect faults_of("RB RS BS SH BH {fittings}") == ["wheels_apart: rear wheel, front wheel"]
}

test "a bike with no down tube folds up, though its handlebars are on the fork" {
  on_post = top_tube_only.replace("saddle-320-180", "saddle-307-130") + "_tube-320-180-307-130"
  expect report_on("{each(top_tube_only, on_post)}_handlebars-532-198")
    == ["unbraced: tube 4, front wheel", "passed: drive, steering"]
}

test "a bike with no down tube folds up, with handlebars on its top tube or with none" {
  expect report_on("{top_tube_only}_handlebars-480-164")
    == ["unbraced: tube 4, front wheel", "handlebars_astray: handlebars", "passed: drive"]
  expect report_on(top_tube_only)
    == ["unbraced: tube 4, front wheel", "no_handlebars: missing handlebars", "passed: drive"]
}

test "a saddle may stand on one post, but not on a post on a post" {
  expect faults_of("{diamond} SP saddle:P") == []
  expect faults_of("{diamond} SP PZ saddle:Z") == ["unbraced: SP, saddle:Z"]
}

test "pedals can't hang from a lone tube" {
  expect faults_of("RS SH RH HF SB {fittings}") == ["unbraced: SB, pedals:B"]
}

test "a rack does no harm, and isn't blamed for a weak frame" {
  expect faults_of("{diamond} SZ ZP {fittings}") == []
  expect faults_of("RB RS BS SH HF SZ ZP {fittings}") == ["unbraced: SH, front wheel"]
}

test "a locked fork has to be braced like the rest of the frame" {
  expect faults_of("RB RS BS SH BK HK KF FB {fittings}") == []
  expect faults_of("RB RS BS SH HF FB {fittings}") == ["unbraced: SH, HF, FB, front wheel"]
}

test "a locked fork doesn't let a low top tube pass for a head tube" {
  expect faults_of("RB RS BS MH HF FB {fittings}") == ["unbraced: MH, HF, FB, front wheel"]
}

test "a bent fork doesn't collapse when it's locked, even with its handlebars on a stalk" {
  bent = "RB RS BS SH BH HX XF BF saddle:S pedals:B"
  expect faults_of("{bent} {each("handlebars:H", "FG handlebars:G")}") == []
}

fn with_front_hub_tied(bike: Bike, joint: Joint) -> Bike {
  tie = Member { kind: :tube, joints: [front_hub, joint], path: [front_hub, joint] }
  Bike { ..bike, members: bike.members + [tie] }
}

test "tying the wheels together gives a frame no head tube that it didn't have" {
  var rng = random.new(1), weak = 0
  for round in 0..1500 {
    bike = assemble(variation(edit rng, Challenge.all[round % 3])).bike
    if not bike.has_wheels_joined() or bike.tubes_at(front_hub).size != 1 { continue }

    (locked, heads) = (with_front_hub_tied(bike, rear_hub), free_heads(bike))
    stiff = heads.map(head => Head { ..head, turning: [] }) + [Head { joints: [], turning: [] }]
    if (heads + stiff).all(head => bracing_faults(locked, head) != []) {
      expect inspect(locked).worst()?.flaw == :unbraced
      weak += 1
    }
  }

  expect weak >= 100
}

test "locking a sound bike's fork never makes it collapse" (challenge: Challenge, seed: u32) {
  var rng = random.new(seed)
  bike = assemble(variation(edit rng, challenge)).bike
  if not inspect(bike).is_sound() { return }

  for joint in Set.of(bike.links(:tube).flatten()) {
    if joint == front_hub { continue }
    verdict = inspect(with_front_hub_tied(bike, joint))
    if verdict.head is none { expect not verdict.has_failed(:frame) }
  }
}

test "parts in mid-air are loose, and so is a chain that ends there" {
  expect faults_of("{diamond} PZ saddle:P chain:RX") == ["loose: PZ, saddle:P, chain:RX"]
}

test "there has to be a saddle" { expect faults_of(diamond) == ["no_saddle: no saddle"] }
