// Each screen, for a bike that faces left.
import json
import test_tabs { BrowserTab, css, open_tab, wait }
import ../player { aim, ask_mechanic, draw, start_ride, tube_line, verdict_on }
import ../rules/bikes { front_heavy, left, left_no_down_tube, left_unchained, linked, near_miss }
import ../rules/challenge { Challenge }
import ../rules/designs { sound_design }
import ../rules/link { encode }
import ../rules/sketch { diamond, fittings, point, sketch }

with test_tabs

// Where the middle of each match is seen, in the sheet's units.
fn places(tab: BrowserTab, selector: Str) -> List<(F64, F64)> {
  picture = tab.bounding_box(css(".easel > svg"))
  scale = 800.0 / picture.width
  tab.bounding_boxes(css(".easel > svg {selector}")).map(
    box => (
      (box.x + box.width / 2.0 - picture.x) * scale,
      (box.y + box.height / 2.0 - picture.y) * scale,
    )
  )
}

fn across(tab: BrowserTab, selector: Str) -> F64 { places(tab, selector)[0].0 }

test "a sound bicycle rides when it's drawn facing left" {
  tab = verdict_on(left)
  expect tab.texts(css("#report h2")) == ["It rides!"]
  tab.click("Copy link")
  expect (tab.copied() else "").ends_with("?bike={left}")
}

test "it rides off to the left, with its fork leading" {
  tab = verdict_on(left)
  tab.type("Time", "20")
  haystack = across(tab, ".haystack")
  expect haystack < across(tab, "[data-part='9']") < across(tab, ".saddle")
  tab.type("Time", "30")
  expect across(tab, ".haystack") > haystack
}

test "the sound folding bike and tandem pass when they're mirrored" {
  (challenge, praise) =
    each((Challenge.folding, "It rides, and it folds!"), (Challenge.tandem, "It carries two!"))
  tab = verdict_on(encode(sound_design(challenge).drawing().mirrored()))
  expect tab.texts(css("#report h2")) == [praise] and tab.count(css("#road .mirrored")) == 1
}

test "a mirrored folding bike folds at both its hinges, and misses the train with one" {
  code = encode(sound_design(:folding).drawing().mirrored())
  tab = verdict_on(code)
  fork = across(tab, "[data-part='9']")
  expect places(tab, ".hinge").map(hinge => hinge.0 < fork) == [true, true]

  blocked = verdict_on(code.replace("_hinge-385-358", ""))
  expect blocked.texts(css("#report h2")) == ["It misses the train."]
  expect blocked.texts(css(".culprit")) == ["tube 1", "tube 5", "hinge"]
}

test "with no down tube, it's the left wheel that's blamed as the front one" {
  tab = verdict_on(left_no_down_tube)
  expect tab.texts(css("#report h2")) == ["It folds up under the rider."]
  expect tab.texts(css(".culprit")) == ["tube 4", "front wheel"]
  tab.click("The fault")
  expect across(tab, ".wheel.marked .hub").is_near(220.0, 1.0)
  expect tab.attribute(css(".tag", text: "front wheel"), "transform") == "translate(220 479)"
}

test "with two tubes on each hub, the locked fork is the one by the handlebars" {
  tab = verdict_on("{left_unchained}_tube-432-372-220-350")
  expect tab.texts(css(".culprit"))
    == ["pedals", "missing chain", "tube 6", "tube 7", "front wheel"]
}

test "a bike with more on its front hub rides the way that it passes" {
  for (drawing, mirrors) in [(linked(front_heavy), 0), (linked(front_heavy).mirrored(), 1)] {
    tab = verdict_on(encode(drawing))
    expect tab.texts(css("#report h2")) == ["It rides!"] and tab.count(css(".mirrored")) == mirrors
  }
}

// How the sheet's saddle and handlebars are flipped. With no flip, they point right.
fn flips_on(tab: BrowserTab) -> List<Text?> {
  [".saddle", ".handlebars"].map(part => tab.attribute(css("#sheet {part} > g > g"), "transform"))
}

test "a player who draws it finds it unchanged afterward, with its saddle pointing left" {
  set_time_limit(120s)
  tab = open_tab("/")
  draw(tab, linked(left))
  for button in ["Send in the test rider", "Skip to the verdict", "Copy link"] { tab.click(button) }
  expect tab.texts(css("#report h2")) == ["It rides!"]
  expect (tab.copied() else "").ends_with("?bike={left}")
  tab.click("Back to my drawing")
  expect tab.stored(:local, "drawings") == json.fill(`{"drawings":[?]}`, linked(left))
  expect tube_line(tab, 9) == "M 220 350 L 262 210 L 274 170 L 286 130"
  expect flips_on(tab) == ["scale(-1 1)", "scale(-1 1)"]
}

test "the fittings on the sheet, and the one in hand, follow the way that the drawing faces" {
  tab = open_tab("/")
  draw(tab, sketch("RS FH saddle:S handlebars:H"))
  expect flips_on(tab) == ["scale(1 1)", "scale(1 1)"]
  draw(tab, sketch("FB"))
  expect flips_on(tab) == ["scale(-1 1)", "scale(-1 1)"]
  tab.click("Saddle")
  aim(tab, point('B'))
  expect tab.attribute(css(".draft > g > g"), "transform") == "scale(-1 1)"
  tab.click("Undo")
  expect flips_on(tab) == ["scale(1 1)", "scale(1 1)"]
}

fn repair_on(code: Str) -> BrowserTab {
  tab = open_tab("/?bike={code}")
  ask_mechanic(tab)
  tab
}

// Rides the repair, which has to go left, and returns the bike in its link.
fn ride_left(tab: BrowserTab) -> Text {
  for button in ["Ride the repair", "Skip to the verdict", "Copy link"] { tab.click(button) }
  expect tab.texts(css("#report h2")) == ["It rides!"] and tab.count(css("#road .mirrored")) == 1
  (tab.copied() else "").cut('=').1 else panic("no link was copied")
}

test "the mechanic's front is the bike's own" {
  tab = repair_on(left_no_down_tube)
  expect tab.texts(css(".steps li")) == ["Add a tube from the pedals to the front end of tube 4."]
  expect ride_left(tab) == "{left_no_down_tube}_tube-432-372-274-170"
}

test "a player who left out the chain keeps a repair that adds it, and nothing else" {
  set_time_limit(120s)
  tab = open_tab("/")
  draw(tab, linked(left_unchained))
  for button in ["Send in the test rider", "Skip to the verdict"] { tab.click(button) }
  expect tab.texts(css("#report h2")) == ["All legs and no go."]
  expect tab.texts(css(".stamp")) == ["Passed", "Failed", "Passed"]
  tab.click("A sound design")
  tab.type("Time", "100")
  expect across(tab, ".mirrored > .bike .handlebars") < across(tab, ".mirrored > .bike .saddle")

  tab.click("The repair")
  wait(100ms)
  expect tab.texts(css(".steps li")) == ["Add a chain from the pedals to the rear hub."]
  mended = "{left_unchained}_chain-432-372-580-350"
  expect ride_left(tab) == mended
  tab.click("Keep the repair")
  expect tab.stored(:local, "drawings") == json.fill(`{"drawings":[?]}`, linked(mended))
}

test "a missed join is ringed where it is, and its number isn't mirrored" {
  code = encode(linked(near_miss).mirrored())
  tab = repair_on(code)
  expect tab.texts(css(".steps li")).size == 1 and tab.texts(css(".disc")) == ["1"]
  expect tab.attribute(css(".ring"), "cx") == "483.5"
    and tab.attribute(css(".ring"), "cy") == "181.5"
  expect tab.count(css(".mirrored .bike")) == 2 and tab.count(css(".mirrored .pin")) == 0
  expect ride_left(tab) == code.replace("477-179", "490-184")
}

test "a repair that passes both ways round is ridden the way that its drawing faces" {
  either_way = "RS SF saddle:S pedals:F handlebars:S"
  expect ride_left(repair_on(encode(sketch("{either_way} chain:FZ")))) == encode(sketch(either_way))
}

test "a repair of the mirror image of the player's drawing can't be kept" {
  drawing = each(linked(left_unchained), linked(left_unchained).mirrored())
  tab = start_ride(drawing)
  tab.visit("/?bike={encode(drawing.mirrored())}")
  ask_mechanic(tab)
  expect tab.is_visible("Ride the repair") and not tab.is_visible("Keep the repair")
}

fn speech_x(tab: BrowserTab) -> F64 {
  tab.attribute(css(".speech text"), "x")?.to_float() else panic("the words have no place")
}

// Every stroke of one picture is opposite the other's, and yet its words read the same way.
fn expect_mirror_images(tab: BrowserTab, other: BrowserTab) {
  shapes = ":is(path, circle, ellipse, rect):not(defs *)"
  (seen, opposite) = (places(tab, shapes), places(other, shapes))
  expect seen.size == opposite.size > 0
  for index, (x, y) in seen {
    expect opposite[index].0.is_near(800.0 - x, 1.0) and opposite[index].1.is_near(y, 1.0)
  }

  expect other.count(css(".mirrored")) == 1 and other.count(css(".mirrored text")) == 0
  expect other.texts(css("svg text")) == tab.texts(css("svg text"))
  if tab.count(css(".speech")) > 0 { expect speech_x(other).is_near(800.0 - speech_x(tab), 0.01) }
  expect other.texts(css("#report")) == tab.texts(css("#report"))
}

test "in each kind of ride, every screen is the mirror image's, mirrored" {
  set_time_limit(120s)
  (challenge, words) = each(
    (Challenge.bicycle, "RB RS BS SH HF {fittings}"),
    (Challenge.bicycle, "{diamond} BF {fittings}"),
    (Challenge.folding, "{diamond} {fittings} hinge:Y hinge:C"),
    (Challenge.tandem, "{diamond} {fittings} saddle:T pedals:D handlebars:T"),
  )
  drawing = sketch(words, challenge)
  tabs = [drawing, drawing.mirrored()].map(it => verdict_on(encode(it)))
  for button in ["The ride", "A sound design"] {
    for tab in tabs { tab.click(button) }
    for percent in ["5", "60", "100"] {
      for tab in tabs { tab.type("Time", percent) }
      expect_mirror_images(tabs[0], tabs[1])
    }
  }

  for button in ["The fault", "The repair"] {
    for tab in tabs { tab.click(button) }
    expect_mirror_images(tabs[0], tabs[1])
  }

  wait(100ms)
  for tab in tabs { tab.type("Time", "60") }
  expect_mirror_images(tabs[0], tabs[1])
}
