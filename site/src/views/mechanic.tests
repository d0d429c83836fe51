import test_tabs { BrowserTab, css, open_tab, wait }
import ../player { ask_mechanic, draw, start_ride, tube_line }
import ../rules/bikes { linked, near_miss, two_misses, two_slips, unchained }
import ../rules/sketch { sketch }

with test_tabs

const just_missed = "You remembered the bike, and just missed a join."

fn steps_on(tab: BrowserTab) -> List<Text> { tab.texts(css(".steps li")) }

fn mended_line(tab: BrowserTab, index: Int) -> Text? {
  tab.attribute(css("#repair > .bike [data-part='{index}'] .tube-paint"), "d")
}

test "a near miss gets a ring, and morphs shut over its own ghost" {
  tab = open_tab("/?bike={near_miss}")
  tab.click("Skip to the verdict")
  expect tab.texts(css("#report h2")) == ["It folds up under the rider."]
  expect tab.texts(css("#report .primary")) == ["Ask the mechanic"]
  tab.click("Ask the mechanic")
  expect tab.texts(css("#report h2")) == ["The mechanic is looking…"]
  wait(100ms)
  expect tab.texts(css("#report h2")) == ["The repair"] and tab.is_visible(just_missed)
  expect steps_on(tab) == ["Close the gap from the joint of tube 1 and tube 4 to tube 3."]
  expect tab.attribute(css(".ring"), "cx") == "316.5"
    and tab.attribute(css(".ring"), "cy") == "181.5"
  expect mended_line(tab, 0) == "M 323 179 L 537 178"

  tab.set_frame_rate(5)
  wait(4s)
  expect mended_line(tab, 0) == "M 310 184 L 537 178"
  expect tab.attribute(css("#repair > g > .bike [data-part='0'] .tube-paint"), "d")
    == "M 323 179 L 537 178"
}

test "two near misses get two rings" {
  tab = open_tab("/?bike={two_misses}")
  tab.click("Skip to the verdict")
  expect tab.texts(css("#report h2")) == ["It’s two unicycles."]
  tab.click("The repair")
  wait(100ms)
  expect tab.is_visible(just_missed) and tab.count(css(".ring")) == 2
  expect tab.texts(css(".disc")) == ["1", "2"]
}

test "the gallery's bikes that fail each get their own repair, and the others get no mechanic" {
  set_time_limit(120s)
  tab = start_ride(sketch("RS"))
  tab.click("Skip to the verdict")
  for (name, step, touch, index) in [
    ("The minimalist", "Add a tube from the pedals to the handlebars.", "added", "9"),
    ("The long loop", "Move the front end of the chain to the pedals.", "moved", "9"),
    ("The girder", "Erase tube 7.", "erased", "9"),
    ("The tractor", "Erase chain 2.", "erased", "10"),
  ] {
    tab.click(name)
    ask_mechanic(tab)
    expect steps_on(tab) == [step] and tab.texts(css(".disc")) == ["1"]
    expect tab.attribute(css("[data-touch]"), "data-touch") == touch
    expect tab.attribute(css("[data-touch]"), "data-part") == index
    expect not tab.is_visible(just_missed) and tab.count(css(".ring")) == 0
  }

  for name in ["The giraffe", "The boneshaker"] {
    tab.click(name)
    tab.click("Skip to the verdict")
    expect not tab.is_visible("Ask the mechanic") and not tab.is_visible("The repair")
  }
}

test "a gap isn't called the only trouble if there was more" {
  tab = start_ride(linked("{near_miss}_tube-100-100-200-60"))
  ask_mechanic(tab)
  expect steps_on(tab).size == 2 and steps_on(tab).has("Erase tube 7.")
  expect tab.count(css(".ring")) == 1 and not tab.is_visible(just_missed)
}

test "with two bare wheels, the mechanic offers the sound design" {
  tab = start_ride(sketch(""))
  ask_mechanic(tab)
  expect tab.texts(css("#report h2")) == ["The mechanic found no small repair."]
  expect tab.texts(css("#report button"))
    == ["Morph it into a sound design", "Back to my drawing", "Copy link"]
  tab.click(css("#report .primary"))
  expect tab.is_visible("One way to build it")
}

test "a player can leave while the mechanic looks, and that answer never turns up later" {
  tab = start_ride(linked(unchained))
  tab.click("Skip to the verdict")
  tab.click("Ask the mechanic")
  expect tab.is_visible("The mechanic is looking…")
  tab.click("The girder")
  wait(100ms)
  tab.click("Skip to the verdict")
  tab.click("Ask the mechanic")
  expect tab.is_visible("The mechanic is looking…")
  tab.click("Back to my drawing")
  wait(100ms)
  expect tab.count(css("#sheet .part")) == 9
  tab.click("Clear")
  tab.click("Send in the test rider")
  ask_mechanic(tab)
  expect tab.texts(css("#report h2")) == ["The mechanic found no small repair."]
}

test "an answer that comes while the player is on another screen waits for them" {
  tab = start_ride(linked(unchained))
  for button in ["Skip to the verdict", "Ask the mechanic", "The fault"] { tab.click(button) }
  wait(100ms)
  expect tab.count(css("#diagram")) == 1
  tab.click("Ask the mechanic")
  expect steps_on(tab) == ["Add a chain from the pedals to the rear hub."]
}

test "a repair that's found while a ride is on show doesn't start that ride again" {
  tab = start_ride(linked(unchained))
  for button in ["Skip to the verdict", "Ask the mechanic", "The ride"] { tab.click(button) }
  tab.type("Time", "60")
  wait(1s)
  expect tab.value("Time") == "60"
  tab.click("The repair")
  expect steps_on(tab).size == 1 and tab.value("Time") == "0"
}

test "a gap's ring is easy to see on a phone" {
  tab = open_tab("/?bike={near_miss}")
  tab.resize(360, 740)
  ask_mechanic(tab)
  expect tab.bounding_box(css(".ring")).width >= 30.0
  expect tab.bounding_box(css(".disc circle")).width >= 20.0
  expect not tab.overflows_horizontally(css("html, .bar, .clipboard"))
}

const as_drawn = "This is exactly what was drawn. Nothing has been added or mended."

fn is_marked_as_mended(tab: BrowserTab) -> Bool {
  tab.is_visible("The mechanic’s version") and not tab.is_visible(as_drawn)
}

test "a player rides a repair, and their drawing has no chain until they keep it" {
  set_time_limit(120s)
  tab = open_tab("/")
  draw(tab, linked(unchained))
  tab.click("Send in the test rider")
  expect tab.is_visible(as_drawn) and not tab.is_visible("The mechanic’s version")
  ask_mechanic(tab)
  tab.set_frame_rate(5)
  tab.click("Ride the repair")
  expect tab.count(css("#road .chain")) == 1 and tab.count(css(".stamp")) == 0
  always(() => is_marked_as_mended(tab), () => wait(8s))
  expect tab.texts(css("#report h2")) == ["It rides!"]
  expect tab.has_text(css("#report"), "This is the mechanic’s version.")
  tab.click("Copy link")
  expect (tab.copied() else "").ends_with("?bike={unchained}_chain-368-372-220-350")

  tab.click("Back to my drawing")
  expect tab.count(css("#sheet .part")) == 9 and tab.count(css("#sheet .chain")) == 0
  tab.reload()
  expect tab.count(css("#sheet .part")) == 9 and tab.count(css("#sheet .chain")) == 0

  tab.click("Send in the test rider")
  ask_mechanic(tab)
  tab.click("Keep the repair")
  expect tab.count(css("#sheet .chain")) == 1
  tab.click("Undo")
  expect tab.count(css("#sheet .part")) == 9 and tab.count(css("#sheet .chain")) == 0
  tab.click("Redo")
  tab.reload()
  expect tab.count(css("#sheet .part")) == 10 and tab.count(css("#sheet .chain")) == 1
}

test "a repair can be kept from its ride, and one Undo takes back both of its moves" {
  tab = start_ride(linked(two_slips))
  saved = tab.stored(:local, "drawings")
  ask_mechanic(tab)
  tab.click("Ride the repair")
  if each(false, true) { tab.click("Skip to the verdict") }
  expect tab.stored(:local, "drawings") == saved
  tab.click("Keep the repair")
  chain_line = tab.attribute(css("#sheet .chain-line"), "d")
  expect tube_line(tab, 8) == "M 385 360 L 520 150"
  tab.click("Undo")
  expect tube_line(tab, 8) == "M 385 360 L 580 350" and tab.is_disabled("Undo")
  expect tab.attribute(css("#sheet .chain-line"), "d") != chain_line
}

test "the player's own ride and its link aren't mended by a ride on the repair" {
  tab = start_ride(linked(unchained))
  ask_mechanic(tab)
  tab.click("Ride the repair")
  if each(false, true) { tab.click("Skip to the verdict") }
  tab.click("Back to the repair")
  expect steps_on(tab).size == 1
  tab.click("The ride")
  expect tab.count(css("#road .part")) == 9
    and tab.texts(css("#report h2")) == ["All legs and no go."]
  expect not tab.is_visible("The mechanic’s version") and not tab.is_visible("Keep the repair")
  tab.click("Copy link")
  expect (tab.copied() else "").ends_with("?bike={unchained}")
}

test "whoever opens the link to a repair isn't told that it was mended" {
  unpowered = unchained.replace("_pedals-368-372", "")
  tab = start_ride(linked(unpowered))
  ask_mechanic(tab)
  expect steps_on(tab) == ["Add pedals at the rear hub."]
  for button in ["Ride the repair", "Copy link"] { tab.click(button) }
  query = (tab.copied() else "").cut('?').1 else panic("no link was copied")
  expect query == "bike={unpowered}_pedals-220-350"

  friend = open_tab("/?{query}", browser: "friend")
  expect friend.is_visible(as_drawn) and not friend.screen().contains("mechanic")
  friend.click("Skip to the verdict")
  expect friend.is_visible("It rides!") and not friend.screen().contains("mechanic")
}

test "a repair of someone else's bike can be seen and ridden, but not kept" {
  tab = start_ride(sketch("RS SH"))
  saved = tab.stored(:local, "drawings")
  if each(false, true) {
    tab.visit("/?bike={near_miss}")
  } else {
    tab.click("Skip to the verdict")
    tab.click("The girder")
  }

  ask_mechanic(tab)
  for button in ["Ride the repair", "Skip to the verdict", "Back to my drawing"] {
    expect not tab.is_visible("Keep the repair")
    tab.click(button)
  }

  expect tab.count(css("#sheet .part")) == 2 and tab.stored(:local, "drawings") == saved
}

test "a guest can ride the repair of a link, and then draw their own" {
  tab = open_tab("/?bike={near_miss}")
  ask_mechanic(tab)
  expect tab.is_visible("Draw my own") and not tab.is_visible("Keep the repair")
  tab.click("Ride the repair")
  tab.click("Skip to the verdict")
  expect is_marked_as_mended(tab) and tab.texts(css("#report .primary")) == ["Draw my own"]
  tab.click("Draw my own")
  expect tab.count(css("#sheet .part")) == 0
}

test "a repair can't be kept once the drawing has changed in another tab" {
  tab = start_ride(linked(unchained))
  ask_mechanic(tab)
  if each(false, true) { tab.click("Ride the repair") }
  expect tab.is_visible("Keep the repair")

  other = open_tab("/")
  other.click("Clear")
  expect not tab.is_visible("Keep the repair")
  other.click("Undo")
  expect tab.is_visible("Keep the repair")
}

test "a ride from the gallery isn't the mechanic's, though it follows one that was" {
  tab = start_ride(linked(unchained))
  ask_mechanic(tab)
  for button in ["Ride the repair", "Skip to the verdict", "The giraffe"] { tab.click(button) }
  expect tab.is_visible(as_drawn) and not tab.is_visible("The mechanic’s version")
}
