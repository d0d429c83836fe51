import random
import test_tabs { css, open_blank_tab, open_tab, wait }
import ./player { draw, start_ride, tube_line, verdict_on }
import ./rules/bikes { bicycle }
import ./rules/part { Point, tube }
import ./rules/sketch { diamond, fittings, sketch }

with test_tabs

test "README.md's example runs as it's shown there" {
  tab = verdict_on("{bicycle}_tube-368-372-580-350")
  expect tab.texts(css("#report h2")) == ["It only goes straight."]
  expect tab.texts(css(".stamp")) == ["Passed", "Passed", "Failed"]
  expect tab.texts(css(".culprit")) == ["tube 6", "tube 7", "front wheel"]
  tab.click("Ask the mechanic")
  wait(100ms)
  expect tab.texts(css(".steps li")) == ["Erase tube 7."]
  for button in ["Ride the repair", "Skip to the verdict"] { tab.click(button) }
  expect tab.texts(css("#report h2")) == ["It rides!"]
}

test "each challenge keeps its own drawing, through a reload" {
  tab = open_tab("/")
  draw(tab, sketch("RS SH"))
  expect not tab.is_visible("Hinge")
  tab.click("Folding bike")
  expect tab.is_disabled("Undo")
  draw(tab, sketch("RS hinge:S", :folding))
  tab.reload()
  expect tab.texts(css(".used")) == ["2"] and tube_line(tab, 0) == "M 220 350 L 320 180"
  tab.click("Folding bike")
  expect tab.texts(css(".used")) == ["1", "1"] and tube_line(tab, 0) == "M 225 388 L 320 180"
}

test "a drawing that was cleared can be brought back after a look at another challenge" {
  tab = start_ride(sketch("RS SH"))
  for button in ["Back to my drawing", "Clear", "Tandem", "Bicycle", "Undo"] { tab.click(button) }
  expect tab.count(css("#sheet .tube")) == 2
}

test "each challenge's Undo and Redo outlast any trip to the others or to a ride" {
  set_time_limit(120s)
  tab = open_tab("/")
  for challenge in Challenge.all {
    tab.click(challenge.label)
    tab.click("Saddle")
    tab.press_in(css("#sheet"), "enter")
  }

  var rng = random.new(1), has_saddle = List.filled(Challenge.all.size, true)
  for _ in 0..30 {
    index = rng.below(Challenge.all.size)
    tab.click(Challenge.all[index].label)
    expect tab.count(css("#sheet .part")) == if has_saddle[index] { 1 } else { 0 }
    expect tab.is_disabled(if has_saddle[index] { "Redo" } else { "Undo" })
    tab.click(if has_saddle[index] { "Undo" } else { "Redo" })
    has_saddle[index] = not has_saddle[index]
    if rng.chance(0.3) {
      tab.click("Send in the test rider")
      tab.click(Challenge.all[index].next()?.label else "Back to my drawing")
    }
  }
}

test "two tabs draw on one sheet, and neither can undo the other's work" {
  (first, second) = (open_tab("/"), open_tab("/"))
  draw(first, sketch("RS"))
  draw(second, sketch("SH"))
  expect first.count(css("#sheet .tube")) == 2 and first.is_disabled("Undo")
}

test "the sheet works with a damaged save and no room for another" {
  tab = open_blank_tab()
  tab.store(:local, "drawings", `{"drawings":[["bicycle",[{"kind":"tube"}]]]}`)
  tab.visit("/")
  tab.set_storage_full(true)
  draw(tab, sketch("RS SH"))
  expect tab.count(css("#sheet .tube")) == 2
}

test "a friend who opens a copied link sees that ride, and then gets a blank sheet" {
  tab = start_ride(sketch("RS saddle:S", :tandem))
  tab.click("Copy link")
  link = tab.copied() else ""
  expect link.starts_with("http")
    and link.ends_with("/?bike=tandem_tube-125-355-320-180_saddle-320-180")

  friend = open_tab("/?{link.cut('?').1 else ""}", browser: "friend")
  expect tube_line(friend, 0) == "M 125 355 L 320 180" and friend.count(css(".rider")) == 2
  friend.click("Skip to the verdict")
  friend.click("Draw my own")
  expect friend.count(css("#sheet .wheel")) == 2 and friend.count(css("#sheet .part")) == 0
  expect friend.address() == "/"
}

test "opening a link leaves the player's own drawing alone" {
  tab = start_ride(sketch("RS SH"))
  tab.visit("/?bike=bicycle_saddle-300-100")
  tab.click("Back to my drawing")
  expect tab.texts(css(".used")) == ["2"]
  tab.visit("/?bike=bicycle_sadd")
  expect tab.has_text(css(".toast"), "That link is damaged") and tab.texts(css(".used")) == ["2"]
}

test "a link that loses its last digit is another bike, but losing a whole number damages it" {
  shifted = verdict_on(bicycle.replace("580-350-514-130", "580-350-514-13"))
  expect shifted.count(css(".toast")) == 0
  expect shifted.texts(css("#report h2")) == ["It’s two unicycles."]
  expect shifted.count(css(".finding")) == 2
  expect shifted.texts(css(".culprit")) == ["rear wheel", "front wheel", "handlebars"]

  damaged = open_tab("/?bike={bicycle.replace("580-350-514-130", "580-350-514")}")
  expect damaged.has_text(css(".toast"), "That link is damaged, so its bike can’t be ridden.")
  expect damaged.count(css("#road")) == 0
}

test "every screen fits a phone" {
  tab = open_tab("/")
  tab.resize(360, 740)
  tab.click("Folding bike")
  for button in [
    "Hinge",
    "Send in the test rider",
    "Skip to the verdict",
    "The fault",
    "Ask the mechanic",
    "A sound design",
  ] {
    tab.click(button)
    expect not tab.overflows_horizontally(css("html, .bar, .clipboard"))
  }
}

test "a tangle of all 24 tubes is ridden to its verdict, and mended" {
  set_time_limit(120s)
  var drawing = sketch("{diamond} BF {fittings}")
  for step in 0..17 {
    drawing.add(tube(Point(230 + 20 * step, 355), Point(520 - 12 * step, 165)))
  }

  tab = start_ride(drawing)
  wait(7s)
  expect tab.count(css("#road .tube")) == 24
  expect tab.texts(css("#report h2")) == ["It only goes straight."]
  tab.click("Ask the mechanic")
  wait(100ms)
  expect tab.texts(css(".steps li")) == ["Erase tube 7."]
}

test "random clicks and keys don't break the page" {
  set_time_limit(120s)
  tab = start_ride(sketch("{diamond} {fittings} hinge:T", :folding))
  tab.set_frame_rate(5)
  tab.run_random_steps(60)
}
