import test_tabs { css }
import ../helpers { open_page, remarks }

with test_tabs

test "a minus key that's held down doesn't crash the page" {
  tab = open_page()
  tab.type("Formula of step 1", "-".repeat(399) + "g")
  expect remarks(tab).starts_with("Check the formula.")
}
