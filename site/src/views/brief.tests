import test_tabs { css, open_tab }

test "each check opens to show its own rule, and only a folding bike has to fold" with test_tabs {
  tab = open_tab("/")
  expect tab.count(css(".checks details")) == 3
  tab.click("Folding bike")
  (title, words) = each(
    ("A braced frame", "even under a hinge"),
    ("A driven wheel", "linked to one by chains"),
    ("A free steering fork", "handlebars on that bend"),
    ("A free steering fork", "every saddle is on the rear wheel’s side"),
    ("A free steering fork", "a saddle’s post is the head only if handlebars are on that joint"),
    ("A free steering fork", "touch nothing else. They turn with the fork and don’t lock it"),
    ("A free steering fork", "A stem has no basket if it stands on a single joint that holds"),
    ("A free steering fork", "in two places. The number of tubes and bends makes no difference"),
    ("A clean fold", "Some of the hinges, with the rest left latched"),
    ("A clean fold", "no chain crosses that fold"),
    ("Either way round", "faces the way that passes every check"),
    ("Either way round", "more tubes and chains on its hub"),
    ("Room for the pedals", "40 units or less above the ground, which is two squares"),
  )
  tab.click(css("summary", showing: title))
  expect tab.has_text(css("details[open]"), words)
}
