// Each screen, for a bike whose pedals hit the road.
import json
import test_tabs { BrowserTab, css }
import ../player { ask_mechanic, start_ride, verdict_on }
import ../rules/bikes {
  bicycle, kickstand, linked, low_but_sound, low_locked, low_tandem, low_unchained,
}
import ../rules/challenge { Challenge }
import ../rules/designs { sound_design }
import ../rules/link { encode }
import ../rules/oddities { oddities }

with test_tabs

const finding = "The pedals hit the road."
const locked_fork = "The front wheel is fixed to the frame, so it can’t swivel."

// Each finding's sentence, from the top of the report down.
fn findings_on(tab: BrowserTab) -> List<Text> {
  tab.texts(css("#report .finding")).map(words => "{words.cut('.').0}.")
}

fn showers_at(tab: BrowserTab, percent: Int) -> Int {
  tab.type("Time", "{percent}")
  tab.count(css("#road .sparks"))
}

fn pick_finding(tab: BrowserTab) { tab.click(css(".finding", showing: finding)) }

// The picture marks this part and labels it, and nothing else.
fn expect_picked(tab: BrowserTab, index: Int, name: Str) {
  expect tab.attribute(css("#diagram .marked"), "data-part") == "{index}"
  expect tab.texts(css("#diagram .tag")) == [name] and tab.texts(css(".caption")) == [finding]
  expect tab.has_text(css(".finding[aria-pressed='true']"), finding)
}

test "low pedals are reported below a locked fork, and can be picked out, either way round" {
  (drawing, tag_x) = each((linked(low_locked), 368), (linked(low_locked).mirrored(), 432))
  tab = verdict_on(encode(drawing))
  expect tab.texts(css("#report h2")) == ["It only goes straight."]
  expect tab.texts(css(".stamp")) == ["Passed", "Passed", "Failed"]
  expect findings_on(tab) == [locked_fork, finding]
  expect tab.texts(css(".culprit")) == ["tube 6", "tube 7", "front wheel", "pedals"]

  pick_finding(tab)
  expect_picked(tab, 5, "pedals")
  expect tab.attribute(css(".tag"), "transform") == "translate({tag_x} 482)"
  expect tab.attribute("The fault", "aria-pressed") == "true"
  tab.click("The fault")
  expect tab.texts(css(".tag")) == ["tube 6", "tube 7", "front wheel"]
  expect tab.texts(css(".caption")) == [locked_fork]
}

test "sparks fly as the bike rolls, and not before it sets off or in the haystack" {
  tab = verdict_on(low_locked)
  expect [0, 16, 17, 50, 73, 74, 100].map(percent => showers_at(tab, percent))
    == [0, 0, 1, 1, 1, 0, 0]
}

// The sound bike has pulled out round the haystack by then.
test "on a phone, a large shower flies back from the road under the pedals, either way round" {
  (drawing, faces_left) = (linked(each(low_locked, low_but_sound)), each(false, true))
  tab = verdict_on(encode(if faces_left { drawing.mirrored() } else { drawing }))
  tab.resize(360, 740)
  tab.type("Time", "50")
  (sparks, axle) = (tab.bounding_box(css(".sparks")), tab.bounding_box(css("#road .pedals .brass")))
  source = if faces_left { sparks.x } else { sparks.x + sparks.width }
  expect axle.x <= source <= axle.x + axle.width
  expect axle.y + axle.height / 2.0 < sparks.y + sparks.height < axle.y + 2.0 * axle.height
  expect sparks.width >= 50.0 and sparks.height >= 25.0
}

test "pedals at 420 are reported and make sparks, and at 419 they do neither" {
  low = verdict_on(low_locked.replace("445", "420"))
  expect findings_on(low) == [locked_fork, finding] and showers_at(low, 50) == 1
  clear = verdict_on(low_locked.replace("445", "419"))
  expect findings_on(clear) == [locked_fork] and showers_at(clear, 50) == 0
}

test "a bike that stalls gets the finding after its other two, and makes no sparks" {
  tab = verdict_on(low_unchained)
  expect tab.texts(css("#report h2")) == ["All legs and no go."]
  expect findings_on(tab) == ["No chain carries the pedals’ power to a hub.", locked_fork, finding]
  for percent in 0..=100 by 20 { expect showers_at(tab, percent) == 0 }
}

test "a tandem's finding and sparks are for just the pair that's low" {
  tab = verdict_on(low_tandem)
  expect tab.texts(css("#report h2")) == ["It only goes straight."]
  expect tab.texts(css(".remark .culprit")) == ["pedals 2"]
  expect showers_at(tab, 50) == 1
  expect tab.attribute(css(".sparks"), "transform") == "translate(478 460)"
  pick_finding(tab)
  expect_picked(tab, 14, "pedals 2")
}

test "two low pairs share one finding, and each makes sparks" {
  tab = verdict_on(low_tandem.replace("268-375", "268-450"))
  expect findings_on(tab) == [locked_fork, finding]
  expect tab.texts(css(".remark .culprit")) == ["pedals 1", "pedals 2"]
  expect showers_at(tab, 50) == 2
  pick_finding(tab)
  expect tab.texts(css(".tag")) == ["pedals 1", "pedals 2"]
  expect tab.count(css(".marked")) == 2 and tab.count(css(".pedals.marked")) == 2
}

test "loose pedals go by where they were drawn, and not by where they fall" {
  (low, high) = (verdict_on("folding_pedals-400-460"), verdict_on("folding_pedals-400-300"))
  expect low.texts(css("#report h2")) == ["It’s two unicycles."]
  expect low.texts(css(".check")) == high.texts(css(".check"))
  expect findings_on(low) == findings_on(high) + [finding] and not findings_on(high).has(finding)
  expect low.texts(css(".remark .culprit")) == ["pedals"]
  expect showers_at(low, 50) == 0 and showers_at(high, 100) == 0
}

test "bikes whose pedals clear the road get no finding or sparks, even with a kickstand" {
  set_time_limit(120s)
  designs = Challenge.all.map(challenge => sound_design(challenge).drawing())
  for drawing in designs + oddities().map(oddity => oddity.drawing) + [linked(kickstand)] {
    tab = verdict_on(encode(drawing))
    expect not findings_on(tab).has(finding) and tab.count(css(".remark")) == 0
    expect showers_at(tab, 40) == 0
  }
}

test "a sound bike with low pedals still passes, and is told about them" {
  tab = start_ride(linked(low_but_sound))
  tab.click("Skip to the verdict")
  expect tab.texts(css("#report h2")) == ["It rides!"] and findings_on(tab) == [finding]
  expect tab.texts(css(".stamp")) == ["Passed", "Passed", "Passed"]
  expect tab.count(css(".confetti")) > 0 and tab.count(css(".marked")) == 0

  pick_finding(tab)
  expect_picked(tab, 5, "pedals")
  expect tab.is_visible("Next: a folding bike") and not tab.is_visible("Ask the mechanic")
  tab.click("The ride")
  expect showers_at(tab, 50) == 1
}

fn ride_repair_of(code: Str) -> BrowserTab {
  tab = start_ride(linked(code))
  ask_mechanic(tab)
  for button in ["Ride the repair", "Skip to the verdict"] { tab.click(button) }
  expect tab.texts(css("#report h2")) == ["It rides!"]
  tab
}

test "picking a repair's low pedals stays on the mechanic's version, which can still be kept" {
  tab = ride_repair_of(low_locked)
  pick_finding(tab)
  expect_picked(tab, 5, "pedals")
  expect tab.count(css("#diagram .tube")) == 6 and findings_on(tab) == [finding]
  expect tab.is_visible("The mechanic’s version") and tab.is_visible("Back to the repair")

  tab.click("Back to the ride")
  expect tab.count(css("#road .tube")) == 6 and showers_at(tab, 50) == 1
  pick_finding(tab)
  tab.click("Keep the repair")
  expect tab.stored(:local, "drawings") == json.fill(`{"drawings":[?]}`, linked(low_but_sound))
}

test "a repair goes by where it has put the pedals" {
  raised = bicycle.replace("pedals-368-372", "pedals-368-450")
  expect findings_on(verdict_on(raised)).has(finding)
  mended = ride_repair_of(raised)
  expect findings_on(mended).is_empty() and showers_at(mended, 50) == 0

  no_pedals = low_but_sound.replace("_pedals-368-445", "")
  expect not findings_on(verdict_on(no_pedals)).has(finding)
  tab = ride_repair_of(no_pedals)
  pick_finding(tab)
  expect_picked(tab, 9, "pedals")
}
