// Each screen, for a bike that faces left.
import test_tabs { css, open_tab }
import ../rules/examples { left }

with test_tabs

test "a sound bicycle rides when it's drawn facing left" {
  tab = open_tab("/?bike={left}")
  tab.click("Skip to the verdict")
  expect tab.texts(css("#report h2")) == ["It rides!"]
}
