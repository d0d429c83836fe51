// What a player does, for the page tests.
import json
import test_tabs { BrowserTab, becomes_true, css, open_blank_tab, open_tab }
import ./rules/drawing { Drawing }
import ./rules/part { Point }

pub fn aim(tab: BrowserTab, at: Point) { tab.point_at(css("#sheet"), F64(at.x), F64(at.y)) }

pub fn drag(tab: BrowserTab, from: Point, to: Point) {
  aim(tab, from)
  tab.pointer_down()
  aim(tab, to)
  tab.pointer_up()
}

pub fn click_at(tab: BrowserTab, at: Point) { drag(tab, at, at) }

pub fn draw(tab: BrowserTab, drawing: Drawing) {
  for part in drawing.parts {
    tab.click(part.kind.label)
    drag(tab, part.from, part.to)
  }
}

// The line that's drawn for the tube at this index of the drawing.
pub fn tube_line(tab: BrowserTab, index: Int) -> Text? {
  tab.attribute(css(".easel .bike [data-part='{index}'] .tube-paint"), "d")
}

// Opens the page with this drawing already on its sheet, and sends the rider in.
pub fn start_ride(drawing: Drawing) -> BrowserTab {
  tab = open_blank_tab()
  tab.store(:local, "drawings", json.fill(`{"drawings": [?]}`, drawing))
  tab.visit("/")
  tab.click(drawing.challenge.label)
  tab.click("Send in the test rider")
  tab
}

// Opens a link to this bike, and skips its ride.
pub fn verdict_on(code: Str) -> BrowserTab {
  tab = open_tab("/?bike={code}")
  tab.click("Skip to the verdict")
  tab
}

// Skips the ride, and waits for the mechanic's answer.
pub fn ask_mechanic(tab: BrowserTab) {
  tab.click("Skip to the verdict")
  tab.click("Ask the mechanic")
  expect becomes_true(60s, () => not tab.is_visible("The mechanic is looking…"))
}
