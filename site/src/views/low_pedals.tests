// Each screen, for a bike whose pedals hit the road.
import json
import test_tabs { BrowserTab, css, open_tab }
import ../player { ask_mechanic, start_ride, tube_line }
import ../rules/challenge { Challenge }
import ../rules/designs { sound_design }
import ../rules/examples { kickstand, linked, low_but_sound, low_locked, low_tandem, low_unchained }
import ../rules/link { encode }
import ../rules/oddities { oddities }

with test_tabs

const finding = "The pedals hit the road."
const locked_fork = "The front wheel is fixed to the frame, so it can’t swivel."

fn verdict_on(code: Str) -> BrowserTab {
  tab = open_tab("/?bike={code}")
  tab.click("Skip to the verdict")
  tab
}

// Each finding's sentence, from the top of the report down.
fn findings_on(tab: BrowserTab) -> List<Text> {
  tab.texts(css("#report .finding")).map(words => "{words.cut('.').0}.")
}

fn pick_finding(tab: BrowserTab) { tab.click(css(".finding", showing: finding)) }

// The picture marks this part and labels it, and nothing else.
fn expect_picked(tab: BrowserTab, index: Int, name: Str) {
  expect tab.attribute(css("#diagram .marked"), "data-part") == "{index}"
  expect tab.texts(css("#diagram .tag")) == [name] and tab.texts(css(".caption")) == [finding]
  expect tab.has_text(css(".finding[aria-pressed='true']"), finding)
}

test "low pedals are reported below a locked fork, and can be picked out, either way round" {
  (drawing, tag_x) = each((linked(low_locked), 368), (linked(low_locked).mirrored(), 432))
  tab = verdict_on(encode(drawing))
  expect tab.texts(css("#report h2")) == ["It only goes straight."]
  expect tab.texts(css(".stamp")) == ["Passed", "Passed", "Failed"]
  expect findings_on(tab) == [locked_fork, finding]
  expect tab.texts(css(".culprit")) == ["tube 6", "tube 7", "front wheel", "pedals"]

  pick_finding(tab)
  expect_picked(tab, 5, "pedals")
  expect tab.attribute(css(".tag"), "transform") == "translate({tag_x} 482)"
  expect tab.attribute("The fault", "aria-pressed") == "true"
  tab.click("The fault")
  expect tab.texts(css(".tag")) == ["tube 6", "tube 7", "front wheel"]
  expect tab.texts(css(".caption")) == [locked_fork]
}

test "pedals at 420 are reported, and at 419 they aren't" {
  expect findings_on(verdict_on(low_locked.replace("445", "420"))) == [locked_fork, finding]
  expect findings_on(verdict_on(low_locked.replace("445", "419"))) == [locked_fork]
}

test "a bike that stalls gets the finding after its other two" {
  tab = verdict_on(low_unchained)
  expect tab.texts(css("#report h2")) == ["All legs and no go."]
  expect findings_on(tab) == ["No chain carries the pedals’ power to a hub.", locked_fork, finding]
}

test "a tandem's finding names just the pair that's low" {
  tab = verdict_on(low_tandem)
  expect tab.texts(css("#report h2")) == ["It only goes straight."]
  expect tab.texts(css(".remark .culprit")) == ["pedals 2"]
  pick_finding(tab)
  expect_picked(tab, 14, "pedals 2")
}

test "two low pairs share one finding" {
  tab = verdict_on(low_tandem.replace("268-375", "268-450"))
  expect findings_on(tab) == [locked_fork, finding]
  expect tab.texts(css(".remark .culprit")) == ["pedals 1", "pedals 2"]
  pick_finding(tab)
  expect tab.texts(css(".tag")) == ["pedals 1", "pedals 2"]
  expect tab.count(css(".marked")) == 2 and tab.count(css(".pedals.marked")) == 2
}

test "loose pedals go by where they were drawn, and not by where they fall" {
  (low, high) = (verdict_on("folding_pedals-400-460"), verdict_on("folding_pedals-400-300"))
  expect low.texts(css("#report h2")) == ["It’s two unicycles."]
  expect low.texts(css(".check")) == high.texts(css(".check"))
  expect findings_on(low) == findings_on(high) + [finding] and not findings_on(high).has(finding)
  expect low.texts(css(".remark .culprit")) == ["pedals"]
}

test "bikes whose pedals clear the road get no finding, even with a kickstand" {
  set_time_limit(120s)
  designs = Challenge.all.map(challenge => sound_design(challenge).drawing())
  for drawing in designs + oddities().map(oddity => oddity.drawing) + [linked(kickstand)] {
    tab = verdict_on(encode(drawing))
    expect not findings_on(tab).has(finding) and tab.count(css(".remark")) == 0
  }
}

test "a sound bike with low pedals still passes, and is told about them" {
  tab = start_ride(linked(low_but_sound))
  tab.click("Skip to the verdict")
  expect tab.texts(css("#report h2")) == ["It rides!"] and findings_on(tab) == [finding]
  expect tab.texts(css(".stamp")) == ["Passed", "Passed", "Passed"]
  expect tab.count(css(".confetti")) > 0 and tab.count(css(".marked")) == 0

  pick_finding(tab)
  expect_picked(tab, 5, "pedals")
  expect tab.is_visible("Next: a folding bike") and not tab.is_visible("Ask the mechanic")
  tab.click("The ride")
  expect tab.count(css("#road")) == 1
}

fn ride_repair_of(code: Str) -> BrowserTab {
  tab = start_ride(linked(code))
  ask_mechanic(tab)
  for button in ["Ride the repair", "Skip to the verdict"] { tab.click(button) }
  expect tab.texts(css("#report h2")) == ["It rides!"]
  tab
}

test "picking a repair's low pedals stays on the mechanic's version, which can still be kept" {
  tab = ride_repair_of(low_locked)
  pick_finding(tab)
  expect_picked(tab, 5, "pedals")
  expect tab.count(css("#diagram .tube")) == 6 and findings_on(tab) == [finding]
  expect tab.is_visible("The mechanic’s version") and tab.is_visible("Back to the repair")

  tab.click("Back to the ride")
  expect tab.count(css("#road .tube")) == 6
  pick_finding(tab)
  tab.click("Keep the repair")
  expect tab.stored(:local, "drawings") == json.fill(`{"drawings":[?]}`, linked(low_but_sound))
}

test "a repair goes by where it has put the pedals" {
  raised = low_but_sound.replace("445", "372").replace("pedals-368-372", "pedals-368-450")
  expect findings_on(verdict_on(raised)).has(finding)
  expect findings_on(ride_repair_of(raised)).is_empty()

  no_pedals = low_but_sound.replace("_pedals-368-445", "")
  expect not findings_on(verdict_on(no_pedals)).has(finding)
  tab = ride_repair_of(no_pedals)
  pick_finding(tab)
  expect_picked(tab, 9, "pedals")
}
