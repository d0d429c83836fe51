import test_tabs { css, open_tab }
import ../player { aim, click_at, drag, draw, tube_line }
import ../rules/part { Point }
import ../rules/sketch { diamond, fittings, point, sketch }

with test_tabs

test "the sheet starts with two wheels and nothing else" {
  tab = open_tab("/")
  expect tab.count(css("#sheet .wheel")) == 2
  expect tab.count(css("#sheet .part")) == 0
}

test "a tube is dragged or clicked, and its ends snap to what's near" {
  tab = open_tab("/")
  drag(tab, Point(228, 344), Point(320, 180))
  click_at(tab, Point(325, 170))
  click_at(tab, Point(520, 160))
  expect tube_line(tab, 0) == "M 220 350 L 320 180"
  expect tube_line(tab, 1) == "M 320 180 L 520 160"
}

test "a click that slips out of a hub's reach draws nothing" {
  tab = open_tab("/")
  drag(tab, Point(239, 350), Point(241, 350))
  expect tab.count(css("#sheet .part")) == 0 and tab.count(css(".anchor")) == 1
}

test "an unsteady click only starts a stroke, wherever it is among the joints" {
  set_time_limit(120s)
  tab = open_tab("/")
  drag(tab, point('R'), Point(250, 350))
  tab.click(each("Tube", "Chain"))

  // Each click starts where the last one slipped to, so they cross the edge of every snap.
  for x in 170..290 by 6 {
    drag(tab, Point(x, 350), Point(x + 6, 350))
    expect tab.count(css("#sheet .part")) == 1 and tab.count(css(".anchor")) == 1
    tab.press("escape")
  }
}

test "a stroke is dropped by a second click, a change of tool, or letting go off the sheet" {
  tab = open_tab("/")
  click_at(tab, point('S'))
  expect tab.count(css(".anchor")) == 1
  match each(0..3) {
    0 => click_at(tab, point('S'))
    1 => tab.click("Chain")
    else => {
      tab.pointer_down()
      tab.point_at(css("#sheet"), 400.0, -30.0)
      tab.pointer_up()
    }
  }

  expect tab.count(css(".anchor")) == 0 and tab.count(css("#sheet .part")) == 0
}

test "a second finger is ignored, and an interrupted touch draws nothing" {
  tab = open_tab("/")
  sheet = css("#sheet")
  tab.finger_down(sheet, 220.0, 350.0)
  tab.finger_down(sheet, 600.0, 100.0, finger: 2)
  tab.finger_up(finger: 2)
  tab.finger_move(sheet, 580.0, 350.0)
  tab.finger_up()
  tab.finger_down(sheet, 100.0, 100.0)
  tab.finger_move(sheet, 300.0, 100.0)
  tab.cancel_touch()
  expect tab.count(css("#sheet .part")) == 1 and tube_line(tab, 0) == "M 220 350 L 580 350"
}

test "erasing and clearing can be undone and redone" {
  tab = open_tab("/")
  draw(tab, sketch("{diamond} {fittings}"))
  tab.click("Eraser")
  aim(tab, point('T'))
  expect tab.attribute(css("#sheet .marked"), "data-part") == "3"
  click_at(tab, point('T'))
  expect tab.texts(css(".used")) == ["5", "1", "1", "1", "1"]
  tab.click("Clear")
  expect tab.count(css("#sheet .part")) == 0
  tab.click("Undo")
  tab.click("Undo")
  expect tab.count(css("#sheet .part")) == 10
  tab.click("Redo")
  expect tab.count(css("#sheet .part")) == 9
}

test "a second saddle moves the first, and a third chain is refused" {
  tab = open_tab("/")
  draw(tab, sketch("chain:RB chain:BF saddle:S"))
  click_at(tab, point('H'))
  expect tab.attribute(css("#sheet .saddle > g"), "transform") == "translate(520 160) rotate(0)"
  draw(tab, sketch("chain:RF"))
  expect tab.is_visible("There are no chains left in the box. Erase one to use it again.")
  expect tab.count(css("#sheet .chain")) == 2
}

test "a saddle that just missed its tube can be moved onto it" {
  tab = open_tab("/")
  draw(tab, sketch("SH"))
  tab.click("Saddle")
  click_at(tab, Point(420, 142))
  click_at(tab, point('T'))
  expect tab.attribute(css("#sheet .saddle > g"), "transform") == "translate(420 170) rotate(0)"
}

test "a tube can be drawn with the keyboard alone" {
  tab = open_tab("/")
  tab.focus(css("#sheet"))
  for key in ["enter", "shift+up", "shift+right", "right", "enter"] { tab.press(key) }
  expect tube_line(tab, 0) == "M 220 350 L 280 300"
}

test "Space clicks too, and a tube that's drawn again from its other end is refused" {
  tab = open_tab("/")
  tab.focus(css("#sheet"))
  for key in ["space", "shift+up", "shift+right", "right", "space"] { tab.press(key) }
  expect tube_line(tab, 0) == "M 220 350 L 280 300" and not tab.is_visible("That's there already.")
  for key in ["space", "shift+down", "shift+left", "left", "space"] { tab.press(key) }
  expect tab.is_visible("That's there already.") and tab.count(css("#sheet .part")) == 1
}

test "Escape or Undo drops a half-drawn stroke, and no shortcut works behind a ride" {
  tab = open_tab("/")
  draw(tab, sketch("RS SH"))
  click_at(tab, point('H'))
  tab.press(each("escape", "ctrl+z"))
  expect tab.count(css(".anchor")) == 0 and tab.count(css("#sheet .part")) == 2
  tab.click("Send in the test rider")
  tab.press("ctrl+z")
  tab.click("Back to my drawing")
  tab.press("ctrl+z")
  expect tab.count(css("#sheet .part")) == 1
  tab.press("ctrl+shift+z")
  expect tab.count(css("#sheet .part")) == 2
}

test "a tube that brushes past a joint shows a ring there, and is joined to it" {
  tab = open_tab("/")
  draw(tab, sketch("SH"))
  click_at(tab, point('F'))
  aim(tab, Point(560, 100))
  expect tab.count(css(".joined")) == 0
  aim(tab, Point(516, 100))
  expect tab.attribute(css(".joined"), "cx") == "520"
  click_at(tab, Point(516, 100))
  expect tube_line(tab, 1) == "M 580 350 L 520 160 L 516 100"
}
