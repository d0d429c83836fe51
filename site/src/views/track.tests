import test_tabs { css, open_tab, wait }
import ../player { click_at, draw, start_ride, tube_line }
import ../rules/challenge { Challenge }
import ../rules/part { Point }
import ../rules/sketch { diamond, fittings, sketch }

with test_tabs

test "a player draws a locked fork, is told which tubes, erases one, and moves on" {
  set_time_limit(120s)
  tab = open_tab("/")
  draw(tab, sketch("{diamond} BF {fittings}"))
  tab.click("Send in the test rider")
  tab.click("Skip to the verdict")
  expect tab.texts(css("#report h2")) == ["It only goes straight."]
  expect tab.texts(css(".stamp")) == ["Passed", "Passed", "Failed"]
  expect tab.texts(css(".culprit")) == ["tube 6", "tube 7", "front wheel"]
  expect not tab.is_visible("Next: a folding bike")

  tab.click("Back to my drawing")
  tab.click("Eraser")
  click_at(tab, Point(480, 360))
  tab.click("Send in the test rider")
  tab.click("Skip to the verdict")
  expect tab.texts(css("#report h2")) == ["It rides!"]
  expect tab.texts(css(".stamp")) == ["Passed", "Passed", "Passed"]

  tab.click("Next: a folding bike")
  expect tab.is_visible("Hinge") and tab.count(css("#sheet .part")) == 0
}

test "the report waits for the ride to end" {
  tab = start_ride(sketch("", :folding))
  tab.set_frame_rate(5)
  wait(3s)
  expect tab.count(css(".stamp")) == 0
  wait(2s)
  expect tab.texts(css(".stamp")) == ["Failed", "Failed", "Failed", "Failed"]
  expect tab.texts(css(".culprit")).join(", ")
    == "rear wheel, front wheel, missing saddle, missing pedals, missing handlebars, missing hinge"
}

test "each fault in the report can be picked out on the drawing" {
  // Without the spur RZ, it would have more on its right hub, and so face left.
  tab = start_ride(sketch("BS SH RS BH HF saddle:S pedals:B handlebars:H chain:BF RZ"))
  tab.click("Skip to the verdict")
  tab.click("The fault")
  expect tab.texts(css(".tag")) == ["tube 3", "rear wheel"]
  expect tab.attribute(css(".part.marked"), "data-part") == "2"
  expect tube_line(tab, 2) == "M 220 350 L 320 180"
  expect tab.attribute(css(".tag", text: "tube 3"), "transform") == "translate(270 265)"

  tab.click(css(".finding", showing: "ties the steering"))
  expect tab.texts(css(".tag")) == ["chain"]
  expect tab.attribute(css(".part.marked"), "data-part") == "8"
}

test "leaving partway through a ride doesn't cut the next one short" {
  tab = start_ride(sketch(""))
  tab.set_frame_rate(5)
  wait(3s)
  tab.click("Tandem")
  tab.click("Send in the test rider")
  wait(2s)
  expect tab.is_visible("Skip to the verdict") and tab.count(css(".rider")) == 2
}

test "the morph goes from the drawing to a sound design, and leaves the drawing alone" {
  tab = start_ride(sketch("RF chain:RF"))
  tab.click("Skip to the verdict")
  tab.click("Morph it into a sound design")
  tab.type("Time", "1")
  expect tab.attribute(css("#makeover > .bike .tube-paint"), "d") == "M 220 350 L 580 350"
  tab.type("Time", "100")
  expect tab.count(css("#makeover > .bike .part")) == 10
  expect tab.texts(css(".tag")).join(", ")
    == "chain stay, seat stay, seat tube, top tube, down tube, fork"
  expect tab.is_visible("Next: a folding bike")

  tab.click("The ride")
  expect tab.count(css("#road .part")) == 2
  tab.click("Back to my drawing")
  expect tab.count(css("#sheet .part")) == 2
}

test "someone who prefers less motion goes straight to the verdict" {
  tab = open_tab("/")
  tab.set_reduced_motion(true)
  tab.click("Send in the test rider")
  expect tab.texts(css("#report h2")) == ["It’s two unicycles."]
}

test "just two of the gallery's bicycles work, as it says" {
  tab = start_ride(sketch("RS"))
  expect not tab.is_visible("The giraffe")
  tab.click("Skip to the verdict")
  for (name, headline) in [
    ("The long loop", "All legs and no go."),
    ("The giraffe", "It rides!"),
    ("The girder", "It only goes straight."),
    ("The minimalist", "It folds up under the rider."),
    ("The boneshaker", "It rides!"),
    ("The tractor", "It only goes straight."),
  ] {
    tab.click(name)
    tab.click("Skip to the verdict")
    expect tab.texts(css("#report h2")) == [headline]
  }

  expect tab.count(css(".gallery button")) == 6
  tab.click("Back to my drawing")
  expect tab.count(css("#sheet .part")) == 1
}

test "each challenge morphs into its own kind of machine" {
  (challenge, saddles, hinges) = each((Challenge.folding, 1, 2), (Challenge.tandem, 2, 0))
  tab = start_ride(sketch("RS", challenge))
  tab.click("Skip to the verdict")
  tab.click("A sound design")
  tab.type("Time", "100")
  expect tab.count(css("#makeover .saddle")) == saddles
  expect tab.count(css("#makeover .hinge")) == hinges
}
