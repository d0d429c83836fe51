// A phone that's held on its side.
import test_tabs { BoundingBox, BrowserTab, css, open_blank_tab }
import ../player { ask_mechanic, tube_line }
import ../rules/bikes { bicycle }
import ../rules/challenge { Challenge }
import ../rules/designs { sound_design }
import ../rules/link { encode }

with test_tabs

fn open_phone(address: Str, size: (Int, Int)) -> BrowserTab {
  tab = open_blank_tab()
  tab.add_touch_screen()
  tab.resize(size.0, size.1)
  tab.visit(address)
  tab
}

fn is_in_view(box: BoundingBox, size: (Int, Int)) -> Bool {
  box.x >= 0.0
    and box.y >= 0.0
    and box.x + box.width <= F64(size.0)
    and box.y + box.height <= F64(size.1)
}

// Each match that's cut off by the window's edge.
fn cut_off(tab: BrowserTab, selector: Str, size: (Int, Int)) -> List<BoundingBox> {
  tab.bounding_boxes(css(selector)).filter(box => not is_in_view(box, size))
}

test "a new page shows every tool, both wheels and the ground" {
  size = each((844, 390), (667, 375))
  tab = open_phone("/", size)
  expect cut_off(tab, ".bar button, #sheet, #sheet .wheel, #sheet .floor", size) == []
  expect tab.bounding_box(css("#sheet")).width >= 360.0
}

test "a drag between the hubs draws a tube, and a swipe beside the sheet only scrolls" {
  tab = open_phone("/", each((844, 390), (667, 375)))
  sheet = css("#sheet")
  before = tab.bounding_box(sheet)
  tab.finger_down(sheet, 220.0, 350.0)
  tab.finger_move(sheet, 580.0, 350.0)
  tab.finger_up()
  expect tube_line(tab, 0) == "M 220 350 L 580 350" and tab.bounding_box(sheet) == before

  beside = before.x + before.width + 30.0
  tab.finger_down(css("main"), beside, 300.0)
  tab.finger_move(css("main"), beside, 100.0)
  tab.finger_up()
  expect tab.bounding_box(sheet).y < before.y - 100.0 and tab.count(css("#sheet .part")) == 1
}

test "a ride shows the rider and the road together" {
  size = each((844, 390), (667, 375))
  tab = open_phone("/?bike={bicycle}", size)
  tab.type("Time", "50")
  expect cut_off(tab, "#road, .rider, #road .wheel", size) == []
}

// The picture and all of the controls round it are in view, with a thumb's room on either side.
fn expect_easel_to_fit(tab: BrowserTab, size: (Int, Int)) {
  expect cut_off(tab, ".easel, .easel > *, .easel button", size) == []
  expect not tab.overflows_horizontally(css("html, .bar, .bar button, .clipboard"))
  picture = tab.bounding_box(css(".easel > svg"))
  expect picture.width >= 360.0 and (picture.width / picture.height).is_near(1.6, 0.01)
  expect picture.x >= 48.0 and picture.x + picture.width <= F64(size.0) - 48.0
}

test "every screen of every challenge fits a phone on its side" {
  set_time_limit(120s)
  size = each((844, 390), (667, 375), (740, 360), (932, 430))
  challenge = each(Challenge.all)
  tab = open_phone("/", size)
  tab.set_frame_rate(5)
  for button in [challenge.label, "Send in the test rider", "Back to my drawing"] {
    tab.click(button)
    expect_easel_to_fit(tab, size)
  }

  var unchained = sound_design(challenge).drawing()
  unchained.erase(2)
  tab.visit("/?bike={encode(unchained)}")
  ask_mechanic(tab)
  for button in ["The fault", "A sound design", "The ride", "The repair", "Ride the repair"] {
    tab.click(button)
    expect_easel_to_fit(tab, size)
  }
}
