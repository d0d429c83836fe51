import ./assembly { assemble }
import ./sketch { diamond, fittings, letters_of, sketch }

// Each head's joints, and after a slash the joints that turn.
fn heads_of(words: Str) -> List<Text> {
  drawing = sketch(words)
  free_heads(assemble(drawing).bike)
    .map(head => "{letters_of(drawing, head.joints)}/{letters_of(drawing, head.turning)}")
}

test "the fork and the stem turn at the corner of a diamond frame" {
  expect heads_of("{diamond} HG saddle:S pedals:B handlebars:G") == ["H/FG"]
}

test "a head tube can serve, as well as the joint under it" {
  expect heads_of("RB RS BS SH BK HK KF {fittings}") == ["K/F", "HK/F"]
}

test "a fork may have a bend in it" {
  expect heads_of("RB RS BS SH BH HX XF {fittings}").has("H/FX")
}

test "a second tube from the front hub to any part of the frame leaves no head" {
  expect heads_of("{diamond} F{each("B", "S", "R", "D", "M", "T")} {fittings}").is_empty()
}

test "a frame with no down tube doesn't steer at its saddle" {
  expect heads_of("RB RS BS SH HF {fittings}") == ["H/F"]
}

test "a low top tube isn't taken for a head tube" {
  expect heads_of("RB RS BS MH BH HF {fittings}") == ["H/F"]
}

test "a tube isn't a head tube if a saddle stands on a post beyond it" {
  no_seat_tube = "RB RS SH BH HF SP pedals:B handlebars:H"
  expect heads_of("{no_seat_tube} saddle:Y") == ["H/F", "HS/F"]
  expect heads_of("{no_seat_tube} saddle:P") == ["H/F"]
}

test "a third tube on a bend ends the fork there" {
  expect heads_of("RB RS BS SH BH HX XF XG {fittings}") == ["X/F"]
}

test "a tube can't run on through the head from the frame to the fork" {
  expect heads_of("{diamond} saddle:S pedals:B handlebars:K") == ["H/FK"]
}

test "a head tube needs two of the frame's tubes to end on it, and no pedals" {
  expect heads_of("RB RS BS SK BK HK KF {fittings}") == ["K/FH"]

  // Moving the pedals from the down tube to the head tube swaps which of them could serve.
  expect heads_of("RB RS BS SH BK HK KF saddle:S pedals:H handlebars:H") == ["K/F", "BK/F"]
}

test "pedals on the front hub don't stop the fork's own tube from being the head tube" {
  expect heads_of("RB RS BS SH BK HF saddle:S pedals:F handlebars:H") == ["HK/F"]
}

test "a fork can't reach a head tube by two ways" {
  expect heads_of("RB RS BS SH BK HK KF HX XF {fittings}").is_empty()
}

test "handlebars end the fork only if they're on the bend itself" {
  bent = "RB RS BS SH HF saddle:Y pedals:B"
  expect heads_of("{bent} handlebars:H") == ["H/F"]
  expect heads_of("{bent} handlebars:K") == ["H/FK", "S/FHK"]
}

test "a joint that holds a load is the head only with handlebars on it, or on a stem" {
  frame = "RH RS SH HF {each("pedals:H", "saddle:H", "HP saddle:P", "HP PZ saddle:Z")}"
  expect heads_of("{frame} handlebars:H") == ["H/F"]
  expect heads_of("{frame} HG handlebars:G") == ["H/FG"]
  for elsewhere in ["", "handlebars:K", "KX handlebars:X", "handlebars:S", "handlebars:X"] {
    expect heads_of("{frame} {elsewhere}") == []
  }
}

test "the fork's own tube is a stem where it runs on above the head" {
  expect heads_of("RK HF saddle:K pedals:F handlebars:H") == ["K/FH"]
}

test "a basket turns with the fork on a head tube, and on a joint that holds no load" {
  basket = each("GX XF", "GX XF GZ ZF")
  (frame, head) = each(
    ("RB RS BS SH BH HF HG saddle:S pedals:B", "H"),
    ("RB RS BS SH BK HK KF HG saddle:S", "HK"),
    ("RB RS BS SH BK HF HG saddle:S", "HK"),
  )
  turning = if basket.has('Z') { "FGXZ" } else { "FGX" }
  expect heads_of("{frame} {basket} handlebars:G") == ["{head}/{turning}"]
}

test "a stem has no basket on a joint that holds a load, or if it meets a head tube twice" {
  frame = each(
    "RH RS SH HF HG saddle:H",
    "RH RS SH HF HG pedals:H",
    "RH RS SH HF HG HP saddle:P",
    "RB RS BS SH BK HK KF HG GK saddle:S",
  )
  expect heads_of("{frame} {each("GF", "GX XF", "GX XF GZ ZF")} handlebars:G") == []
}

test "a joint that holds a load is still the head with handlebars right on it, and a basket" {
  expect heads_of("RH RS SH HF HG GX XF {each("saddle", "pedals")}:H handlebars:H") == ["H/FGX"]
}

test "a basket may go round a bent fork" {
  expect heads_of("RB RS BS SH BK HK KX XF HG GZ ZF saddle:S pedals:B handlebars:G") == ["HK/FGXZ"]
}

test "one strut makes a basket too" {
  expect heads_of("RH RS SH HF HG GK saddle:S handlebars:G") == ["H/FGK"]
  expect heads_of("RB RS BS SH BK HK KF HX XF saddle:S handlebars:X") == ["HK/FX"]
}

test "a stem on a loaded joint that also reaches the fork by another way is part of the fork" {
  expect heads_of("RH RS SH HF HG GK saddle:H handlebars:G") == []
}

test "a tube from a basket to the frame leaves no head, even where the frame meets the head tube" {
  frame = "RB RS BS SH BK {each("HF", "HK KF")} HG saddle:S pedals:B handlebars:G"
  expect heads_of("{frame} GX XF X{each("H", "K", "T", "B")}") == []
}

test "a strut that ends on a bend ends the fork there" {
  expect heads_of("RB RS BS SH BK HK KX XF HG GX saddle:S handlebars:G") == ["X/F", "KX/F", "GX/F"]
}

test "the front of a frame with a locked fork isn't taken for a stem with a basket" {
  bars = each("handlebars:H", "HG handlebars:G")
  frame = each("SH BH BF", "BH BF pedals:B", "SH SF saddle:S")
  expect heads_of("RB RS BS HF {frame} {bars}") == []
}

test "a joint doesn't hold a saddle that's on a second post, or in mid-air" {
  expect heads_of("RH RS SH HF {each("HP SP saddle:P", "saddle:Z", "ZP saddle:P")}").has("H/F")
}
