// Particular bikes, as their links spell them, and the reports that they get.
import ./bikes {
  basket, bicycle, folder, front_hinges, frontless, linked, rear_triangle, stay_hinges,
  step_through, tandem, top_tube_only, unchained,
}
import ./facing { facing_of }
import ./judging { goes_straight, report_on, rides }
import ./link { encode }
import ./oddities { oddities }

// The bicycle with its fork, head tube and stem drawn as three tubes.
const drawn_apart = bicycle.replace(
  "_tube-580-350-514-130",
  "_tube-580-350-538-210_tube-538-210-526-170_tube-526-170-514-130",
)

// It has no fork. Its stem meets an upright tube in the middle of the frame at both ends.
const longer_frame = "{frontless}_tube-311-182-430-180_tube-368-372-450-300_tube-430-180-450-300"
  + "_tube-430-180-526-170_tube-450-300-526-170_tube-526-170-514-130"

test "a bike with no down tube folds up, though its handlebars are on the fork" {
  on_post = top_tube_only.replace("saddle-320-180", "saddle-307-130") + "_tube-320-180-307-130"
  expect report_on("{each(top_tube_only, on_post)}_handlebars-532-198")
    == ["unbraced: tube 4, front wheel", "passed: drive, steering"]
}

test "a bike with no down tube folds up, with handlebars on its top tube or with none" {
  expect report_on("{top_tube_only}_handlebars-480-164")
    == ["unbraced: tube 4, front wheel", "handlebars_astray: handlebars", "passed: drive"]
  expect report_on(top_tube_only)
    == ["unbraced: tube 4, front wheel", "no_handlebars: missing handlebars", "passed: drive"]
}

test "a bike doesn't steer at its pedals, and they're named for locking its fork" {
  scooter = "{rear_triangle}_tube-370-370-580-350_tube-580-350-520-130_handlebars-520-130"
  locked = "fork_locked: tube 4, tube 5, pedals, front wheel"
  expect report_on(scooter) == ["unbraced: tube 4, front wheel", locked, "passed: drive"]
  expect report_on("{scooter}_tube-370-370-520-130") == [locked, "passed: frame, drive"]
}

test "a bent fork rides" {
  front = "_tube-320-180-520-160_tube-370-370-520-160_tube-520-160-540-300_tube-540-300-580-350"
  expect report_on("{rear_triangle}{front}_handlebars-520-160") == rides
}

test "a penny-farthing rides with its saddle on the head, and handlebars there or on a stem" {
  frame = "bicycle_tube-220-350-520-160_tube-520-160-580-350_saddle-520-160_pedals-580-350"
  bars = each("_handlebars-520-160", "_tube-520-160-570-110_handlebars-570-110")
  expect report_on("{frame}{bars}") == rides
}

test "the checks don't look at shape, so README.md's girder, square and low ride" {
  girder = "bicycle_tube-220-350-380-370_tube-220-350-320-180_tube-380-370-320-180"
    + "_tube-320-180-520-160_tube-380-370-520-160_tube-520-160-580-350_tube-380-370-573-328"
    + "_saddle-320-180_pedals-380-370_handlebars-520-160_chain-380-370-220-350"
  square = "bicycle_tube-220-350-380-370_tube-220-350-320-180_tube-380-370-520-160"
    + "_tube-320-180-520-160_tube-520-160-580-350_saddle-320-180_pedals-220-350_handlebars-520-160"
  low = "{rear_triangle}_tube-345-275-520-160_tube-520-160-580-350_handlebars-532-198"
  expect report_on(each(girder, square, low)) == rides
}

test "a saddle isn't blamed for moving the head, in README.md's seated" {
  seated = "bicycle_tube-220-350-380-370_tube-220-350-320-180_tube-380-370-320-180"
    + "_tube-320-180-520-160_tube-380-370-535-207_tube-520-160-535-207_tube-535-207-580-350"
    + "_saddle-520-160_pedals-380-370_handlebars-520-160_chain-380-370-220-350"
  expect report_on(seated) == [
    "unbraced: tube 4, tube 5, tube 6, front wheel",
    "handlebars_astray: handlebars",
    "passed: drive",
  ]
}

test "spare hinges on its stays don't fail a folding bike" {
  expect report_on("{folder}{front_hinges}{each("", stay_hinges)}")
    == ["passed: frame, drive, steering, fold"]
}

test "with hinges only on its stays, a bike's chain crosses the fold" {
  expect report_on("{folder}{stay_hinges}")
    == ["chain_across_fold: chain", "passed: frame, drive, steering"]
}

test "a hinge in mid-air falls off a bike that would fold without it" {
  expect report_on("{folder}{front_hinges}_hinge-100-100")
    == ["loose: hinge 3", "passed: drive, steering"]
}

test "two bare wheels, and a tube between them, are short of everything else" {
  missing: List<Text> = [
    "no_saddle: missing saddle",
    "no_pedals: missing pedals",
    "no_handlebars: missing handlebars",
  ]
  expect report_on("bicycle") == ["wheels_apart: rear wheel, front wheel"] + missing + ["passed: "]
  expect report_on("bicycle_tube-220-350-580-350")
    == missing[..2] + ["fork_locked: tube 1, front wheel", missing[2], "passed: "]
}

test "each bike in the gallery gets its own report" {
  expect oddities().map(oddity => report_on(encode(oddity.drawing)).join("; ")) == [
    "undriven: pedals, chain; chain_on_fork: chain; passed: frame",
    "passed: frame, drive, steering",
    "fork_locked: tube 5, tube 7, front wheel; passed: frame, drive",
    "unbraced: tube 4, front wheel; passed: drive, steering",
    "passed: frame, drive, steering",
    "chain_on_fork: chain 2; passed: frame, drive",
  ]
}

test "a bike with a basket rides, either way round" {
  code = each(
    "{bicycle}{basket}",
    "{drawn_apart}{basket}",
    "{tandem}_tube-609-135-735-205_tube-735-205-675-355",
  )
  mirrored = linked(code).mirrored()
  expect report_on(code) == rides and report_on(encode(mirrored)) == rides
  expect facing_of(linked(code)) == :right and facing_of(mirrored) == :left
}

test "a bike with a basket and no chain fails only its drive" {
  expect report_on("{unchained}{basket}")
    == ["undriven: pedals, missing chain", "passed: frame, steering"]
}

test "the fork's own tube is a stem for a basket, wherever the handlebars are" {
  bare = bicycle.replace("_handlebars-514-130", "") + basket
  expect report_on("{bare}_handlebars-{each("520-150", "526-170", "565-300")}") == rides
  expect report_on(bare) == ["no_handlebars: missing handlebars", "passed: frame, drive"]
}

test "a saddle on the head tube of a bike with a basket is named for locking its fork" {
  expect report_on(bicycle.replace("saddle-296-132", "saddle-526-170") + basket)
    .has("fork_locked: tube 6, tube 8, saddle, front wheel")
}

test "a basket that's tied to the top tube locks the fork" {
  expect report_on("{bicycle}{basket}_tube-640-200-420-176")
    == ["fork_locked: tube 6, tube 8, front wheel", "passed: frame, drive"]
}

test "struts lock the fork if they start on the head tube, or hold the handlebars themselves" {
  from_head_tube = bicycle + basket.replace("514-130", each("526-170", "532-190"))
  expect report_on(from_head_tube).any(line => line.starts_with("fork_locked"))
  on_strut = drawn_apart.replace("handlebars-514-130", "handlebars-610-275") + basket
  expect report_on(on_strut).any(line => line.starts_with("fork_locked"))
}

test "a fork isn't taken for a basket on a down tube that carries no pedals" {
  girder = "bicycle_tube-220-350-368-372_tube-220-350-311-182_tube-368-372-296-132_saddle-296-132"
    + "_pedals-220-350_handlebars-514-130_tube-311-182-526-170_tube-368-372-526-170"
    + "_tube-580-350-514-130_tube-368-372-580-350"
  expect report_on(girder) == ["fork_locked: tube 6, tube 7, front wheel", "passed: frame, drive"]
}

test "a bend in the down tube, the top tube or the fork doesn't free a locked fork" {
  bent_top_tube = "{frontless}_tube-311-182-420-215_tube-420-215-526-170_tube-580-350-526-170"
    + "_tube-526-170-514-130_tube-311-182-580-350"
  bent_fork = "{frontless}_tube-368-372-538-210_tube-580-350-540-300_tube-540-300-538-210"
    + "_tube-538-210-514-130_tube-368-372-580-350"
  longer_and_bent = "{longer_frame}_tube-526-170-540-300_tube-540-300-580-350_tube-450-300-580-350"
  (code, names) = each(
    (step_through, "tube 6, tube 8, pedals"),
    (bent_top_tube, "tube 6, tube 8, saddle"),
    (bent_fork, "tube 5, tube 8, pedals"),
    (longer_and_bent, "tube 11, tube 12"),
  )
  mirrored = linked(code).mirrored()
  expect report_on(code) == goes_straight(names)
  expect report_on(encode(mirrored)) == goes_straight(names)
  expect facing_of(linked(code)) == :right and facing_of(mirrored) == :left
}

test "a real basket locks the fork of a bike that steers at its pedals" {
  steers_at_pedals = "{frontless}_tube-368-372-580-350_tube-368-372-514-130"
  expect report_on(steers_at_pedals) == rides
  expect report_on("{steers_at_pedals}{basket}") == goes_straight("tube 4, tube 7, pedals")
}

test "a real basket locks the fork of a stem that meets its head tube twice" {
  steers_midway = "{longer_frame}_tube-450-300-580-350"
  expect report_on(steers_midway) == rides
  expect report_on("{steers_midway}{basket}") == goes_straight("tube 10, tube 12")

  // With one more brace, the stem's lower tube will do as the head tube.
  expect report_on("{steers_midway}{basket}_tube-311-182-450-300") == rides
}

test "the fork's own tube is a stem above the head, so a brace from there isn't a second place" {
  braced = bicycle.replace("handlebars-514-130", "handlebars-570-110")
    + "_tube-514-130-570-110_tube-570-110-640-200_tube-640-200-580-350"
  expect report_on("{braced}_tube-526-170-570-110") == rides
  expect report_on("{braced}_tube-532-190-570-110").has(goes_straight("tube 6, tube 9")[0])
}

test "a basket rides on a head tube, and on a single joint that holds no load" {
  own_tube = "{frontless}_tube-311-182-526-170_tube-368-372-538-210_tube-580-350-514-130"
  separate = "{frontless}_tube-311-182-526-170_tube-368-372-538-210_tube-580-350-538-210"
    + "_tube-538-210-526-170_tube-526-170-514-130"
  single_joint = "{frontless}_tube-311-182-526-170_tube-368-372-526-170_tube-580-350-526-170"
    + "_tube-526-170-514-130"
  expect report_on("{each(own_tube, separate, single_joint)}{basket}") == rides
  expect report_on("{separate}_tube-514-130-640-200_tube-640-200-559-280") == rides
}

test "a tandem's chain between its pedals isn't blamed for an undriven wheel" {
  (drive, timing) = ("_chain-268-375-125-355", "_chain-478-375-268-375")
  (code, names) = each(
    (tandem.replace(drive, ""), "pedals 1, pedals 2, missing chain"),
    (tandem.replace(drive, "_chain-268-375-211-185"), "pedals 1, pedals 2, chain 1"),
    (tandem.replace(timing, ""), "pedals 2, missing chain"),
  )
  expect report_on(code) == ["undriven: {names}", "passed: frame, steering"]
}
