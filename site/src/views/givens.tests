import test_tabs { css }
import ../helpers { open_page, remarks }

with test_tabs

test "changing a given remembers its old value, and blames that for the stale results" {
  tab = open_page()
  tab.click("Use 59.9 m, and correct 1 consequence")
  tab.click("Use 10.5 m")
  for typed in ["4", "40", "40.0°"] { tab.type("Value of given 2", typed) }
  expect tab.count(css("#row-2 .chip")) == 1 and tab.has_text(css("#row-2 .chip"), "35.0°")
  expect remarks(tab) == "Outdated given." + " Consequence of step 1.".repeat(5)

  // The range is 25.0² sin 80° / 9.81.
  tab.click("Use 16.07 m/s, and correct 5 consequences")
  expect tab.value("Printed answer 1") == "62.7 m" and tab.is_visible("Ready for the editor")
}

test "an earlier value can be entered by hand" {
  tab = open_page()
  tab.type("Result of step 1", "12.5 m/s")
  expect remarks(tab).starts_with("Doesn’t follow.")
  tab.click("Add an earlier value of given 2")
  tab.type("Earlier values of given 2", "30°")
  tab.press("enter")
  expect remarks(tab).starts_with("Outdated given.")
}

test "a constant takes the place of an empty given" {
  tab = open_page()
  tab.click("New problem")
  for constant in ["Planck constant", "Speed of light"] {
    tab.click("Add a constant")
    tab.click(constant)
  }

  tab.type("Symbol of step 1", "x")
  tab.type("Formula of step 1", "h c")
  tab.type("Result of step 1", "1240 eV nm")
  expect remarks(tab) == "Agrees. Unfinished."
}
