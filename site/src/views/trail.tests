import test_tabs { css }
import ../helpers { open_page }

with test_tabs

test "arcs join each misused value to its mistake, and each mistake to its consequences" {
  tab = open_page()
  expect tab.texts(css(".stop .words small"))
    == ["Early rounding", "Consequence of step 3", "Outdated given"]
  expect tab.count(css(".arc")) == 3

  // The middles of the rows are at 20 for v0, 180 for step 2, 220 for step 3, and 300 and 340 for
  // the answers.
  expect tab.attribute(css(".arc.misused:first-child"), "d") == "M36 180 C19 180 19 220 36 220"
  expect tab.attribute(css(".arc.spread"), "d") == "M36 220 C14 220 14 300 36 300"
  expect tab.attribute(css(".arc.misused:last-child"), "d") == "M36 20 C-10 20 -10 340 36 340"
}

test "a line in the trail leads to its field" {
  tab = open_page()
  tab.click("Go to step 3")
  expect tab.is_focused("Result of step 3")
}
