import test_tabs { css, open_tab }

with test_tabs

test "the sheet starts with two wheels and nothing else" {
  tab = open_tab("/")
  expect tab.count(css("#sheet .wheel")) == 2
  expect tab.count(css("#sheet .part")) == 0
}
