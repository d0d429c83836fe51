import test_tabs { BoundingBox, BrowserTab, css, wait }
import ../motion/vector { Vector }
import ../player { start_ride, tube_line, verdict_on }
import ../rules/bikes {
  folder, folding_bike, front_hinges, linked, stay_hinges, step_through, tandem, top_tube_only,
}
import ../rules/challenge { Challenge }
import ../rules/part { Kind }
import ../rules/sketch { diamond, fittings, sketch }

with test_tabs

test "the road shows the parts that were drawn and no others, from start to end" {
  drawing =
    sketch(each("", "RS SH HF saddle:P", "{diamond} saddle:S chain:RF", "{diamond} BF {fittings}"))
  tab = start_ride(drawing)
  for percent in ["1", "50", "100"] {
    tab.type("Time", percent)
    for kind in Kind.all {
      expect tab.count(css("#road .part.{kind.name}")) == drawing.count(kind)
    }
  }
}

test "a sound bike keeps its shape, and pulls out round the haystack" {
  tab = start_ride(sketch("{diamond} {fittings}"))
  tab.type("Time", "50")
  expect tab.attribute(css(".lane"), "transform") == "translate(0 85)"
  expect tube_line(tab, 3) == "M 320 180 L 520 160"
  tab.type("Time", "100")
  expect tab.count(css(".confetti")) > 0 and tab.count(css(".marked")) == 0
}

test "a locked fork ends with its front tire in the haystack" {
  tab = start_ride(sketch("{diamond} BF {fittings}"))
  tab.type("Time", "100")
  expect tab.attribute(css(".haystack"), "transform") == "translate(690 460)"
  expect tab.texts(css(".speech")) == ["It won’t turn!"]
  expect tab.count(css(".confetti")) == 0 and tab.count(css(".part.marked")) == 2
}

test "a step-through bike with a tube from its pedals to its front hub only goes straight" {
  tab = start_ride(linked(step_through))
  tab.type("Time", "100")
  expect tab.is_visible("It only goes straight.")
  expect tab.texts(css(".culprit")) == ["tube 6", "tube 8", "pedals", "front wheel"]
}

test "a ride plays to its end, stops where it's wound to, and can be replayed" {
  tab = start_ride(sketch(""))
  tab.set_frame_rate(5)
  wait(5s)
  expect tab.value("Time") == "100"
  tab.click("Replay")
  wait(1s)
  expect tab.value("Time").to_int() is some(15..=30)
  tab.type("Time", "60")
  wait(5s)
  expect tab.value("Time") == "60"
}

test "the unbraced tube is the one that buckles, and its wheel is the one that's marked" {
  tab = start_ride(sketch("RS BS SH BH HF {fittings}"))
  tab.type("Time", "100")
  expect (tube_line(tab, 0) else "").has('Q') and not (tube_line(tab, 1) else "Q").has('Q')
  expect tab.count(css(".wheel.marked")) == 1 and tab.count(css(".wheel.marked:first-child")) == 1
}

test "a tandem that lacks its drive chain has no chain marked" {
  tab = start_ride(linked(tandem.replace("_chain-268-375-125-355", "")))
  tab.type("Time", "100")
  expect tab.texts(css(".culprit")) == ["pedals 1", "pedals 2", "missing chain"]
  expect tab.count(css(".pedals.marked")) == 2 and tab.count(css(".chain.marked")) == 0
}

test "a tandem with both pairs of handlebars on its fork has two captains, who argue" {
  tab = verdict_on(tandem.replace("handlebars-325-148", "handlebars-624-185"))
  expect tab.texts(css("#report h2")) == ["It has two captains."]
  expect tab.texts(css(".culprit")) == ["handlebars 1", "handlebars 2"]
  expect tab.texts(css(".stamp")) == ["Passed", "Passed", "Failed"]
  expect tab.texts(css(".speech")) == ["Left! No, right!"]
}

test "the train waits for a bike that folds, and leaves without one that doesn't" {
  (hinges, x) = each(("hinge:T hinge:D", 0), ("hinge:T", 1200))
  tab = start_ride(sketch("{diamond} {fittings} {hinges}", :folding))
  tab.type("Time", "100")
  expect tab.attribute(css(".train"), "transform") == "translate({x} 414)"
}

test "a bike with spare hinges is seen to fold at its front pair, and catches the train" {
  tab = start_ride(linked("{folder}{front_hinges}{stay_hinges}"))
  tab.type("Time", "100")
  expect tab.texts(css(".stamp")) == ["Passed", "Passed", "Passed", "Passed"]
  expect tube_line(tab, 0) == "M 225 388 L 302 379 L 380 370"
  expect tube_line(tab, 1) == "M 225 388 L 272 284 L 320 180"
  expect tube_line(tab, 3) == "M 320 180 L 420 170 L 358.1 160"
  expect tube_line(tab, 4) == "M 380 370 L 424.7 265 L 358.1 160"
}

test "a folding bike's basket swings with its front half, and ends up behind its front hub" {
  tab = verdict_on("{folding_bike}_tube-512-136-640-220_tube-640-220-575-388")
  expect tab.texts(css("#report h2")) == ["It rides, and it folds!"]

  // This strut runs from the basket's corner to the front hub.
  expect tube_line(tab, 13) == "M 201 220 L 262.8 388"
}

fn is_inside(inner: BoundingBox, outer: BoundingBox) -> Bool {
  inner.x >= outer.x
    and inner.y >= outer.y
    and inner.x + inner.width <= outer.x + outer.width
    and inner.y + inner.height <= outer.y + outer.height
}

// The bubble's outline starts at the tip of its tail. This is in the window's pixels.
fn tail_tip(tab: BrowserTab, road: BoundingBox) -> Vector {
  outline = tab.attribute(css(".speech path"), "d") else panic("the bubble has no outline")
  numbers = outline.words().list().filter_map(word => word.to_float())
  Vector(road.x, road.y) + Vector(numbers[0], numbers[1]) * (road.width / 800.0)
}

fn expect_rider_to_speak(tab: BrowserTab, seat: Int = 0) {
  (road, face) = (tab.bounding_box(css("#road")), tab.bounding_box(css(".seat-{seat} path.skin")))
  (bubble, words) = (tab.bounding_box(css(".speech path")), tab.bounding_box(css(".speech text")))
  expect is_inside(bubble, road) and is_inside(words, bubble) and not words.overlaps(face)
  head = Vector(face.x + face.width / 2.0, face.y + face.height / 2.0)
  expect tail_tip(tab, road).distance(head) < min(face.width, face.height)
}

test "after a collapse, the bubble's tail ends by the rider on the road" {
  tab = start_ride(linked("{top_tube_only}_handlebars-520-160"))
  tab.resize(each(1280, 360), 800)
  tab.type("Time", "100")
  expect tab.texts(css(".speech")) == ["Is it meant to bend?"]
  expect_rider_to_speak(tab)
}

test "in each kind of ride, the bubble follows the speaker from their first word to the end" {
  set_time_limit(120s)
  (challenge, words, first_percent) = each(
    (Challenge.bicycle, "{diamond} BF {fittings}", 45),
    (Challenge.bicycle, "{diamond} saddle:C pedals:B handlebars:H", 45),
    (Challenge.bicycle, "{diamond} pedals:B handlebars:H chain:BR", 32),
    (Challenge.folding, "{diamond} {fittings} hinge:T", 73),
    (Challenge.tandem, "RB saddle:R saddle:B", 32),
  )
  tab = start_ride(sketch(words, challenge))
  for percent in reverse first_percent..=100 by 9 {
    tab.type("Time", "{percent}")
    expect_rider_to_speak(tab)
  }
}

test "on a tandem, the rider who lacks a part asks for it, either way round" {
  set_time_limit(120s)
  (front, rear) = ("_saddle-406-135", "_saddle-196-135")
  unsaddled = tandem.replace(front, "").replace(rear, "")
  (code, seat, words) = each(
    (tandem.replace(front, ""), 0, "Where do I sit?"),
    (tandem.replace(rear, ""), 1, "Where do I sit?"),
    (unsaddled, 0, "Where do I sit?"),
    ("{unsaddled}_saddle-301-185", 1, "Where do I sit?"),
    ("{unsaddled}_saddle-300-185", 0, "Where do I sit?"),
    (tandem.replace("_handlebars-609-135", ""), 0, "Look, no hands!"),
    (tandem.replace("_pedals-268-375", ""), 1, "What do my feet do?"),
  )
  tab = start_ride(each(linked(code), linked(code).mirrored()))
  tab.type("Time", "100")
  expect tab.texts(css(".speech")) == [words]
  expect_rider_to_speak(tab, seat: seat)
}
