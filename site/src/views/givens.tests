import test_tabs { css }
import ../helpers { downloaded_text, go_to, headline, open_page, open_with, remarks }
import ../rules/helpers as rules { from_rest, problem_of }

with test_tabs

test "changing a given remembers its old value, and blames that for the stale results" {
  tab = open_page()
  tab.click("Use 59.9 m, and correct 1 consequence")
  tab.click("Use 10.5 m")
  for typed in ["4", "40", "40.0°"] { tab.type("Value of given 2", typed) }
  expect tab.count(css("#row-2 .chip")) == 1 and tab.has_text(css("#row-2 .chip"), "35.0°")
  expect remarks(tab) == "Outdated given." + " Consequence of step 1.".repeat(5)

  // The range is 25.0² sin 80° / 9.81.
  tab.click("Use 16.07 m/s, and correct 5 consequences")
  expect tab.value("Printed answer 1") == "62.7 m" and tab.is_visible("Ready for the editor")
}

test "an earlier value can be entered by hand" {
  tab = open_page()
  tab.type("Result of step 1", "12.5 m/s")
  expect remarks(tab).starts_with("Doesn’t follow.")
  tab.click("Add an earlier value of given 2")
  tab.type("Earlier values of given 2", "30°")
  tab.press("enter")
  expect remarks(tab).starts_with("Outdated given.")
}

test "an earlier value that can't be read is marked, and doesn't fail the check" {
  tab = open_with([problem_of(["m = 2.0 kg", "a = 3.0 m/s^2", "F = m a = 6.0 N", "6.0 N"])], [])
  go_to(tab, "Solution")
  tab.click("Add an earlier value of given 1")
  tab.type("Earlier values of given 1", "3 blorp")
  tab.press("enter")
  expect tab.has_text(css("#row-1 .chip"), "3 blorp (can’t be read)")
  expect headline(tab) == "Ready for the editor"
}

test "a constant takes the place of an empty given" {
  tab = open_page()
  tab.click("New problem")
  for constant in ["Planck constant", "Speed of light"] {
    tab.click("Add a constant")
    tab.click(constant)
  }

  tab.type("Symbol of step 1", "x")
  tab.type("Formula of step 1", "h c")
  tab.type("Result of step 1", "1240 eV nm")
  expect remarks(tab) == "Agrees. Unfinished."
}

test "the book's values are offered first, in place of the constants that they cover" {
  tab = open_with([], ["k = 9.0e9 blorp", "g = 9.80 m/s^2", "L = 2 m"])
  tab.type("Meaning of row 2", "‘standard’ gravity")
  tab.click("New problem")
  tab.click("Add a constant")
  offered = tab.texts(css("[role=menuitem]"))
  expect offered[..3] == ["g = 9.80 m/s², ‘standard’ gravity", "L = 2 m", "Gravitational constant"]
  expect offered.size == 14 and offered.has("Coulomb constant")
  tab.click(offered[0])
  expect tab.value("Symbol of given 1") == "g" and tab.value("Value of given 1") == "9.80 m/s^2"
  expect tab.value("Meaning of given 1") == "‘standard’ gravity"
}

test "a bare zero stays as it was typed, on the form, in the editor's copy and in the text" {
  tab = open_with([from_rest(speed: "0.0", distance: "18.0 m")], [])
  go_to(tab, "Solution")
  expect remarks(tab) == "Agrees. Doesn’t follow. Consequence of step 2."
  tab.click("Use 9.00 m, and correct 1 consequence")
  expect tab.value("Value of given 1") == "0" and tab.value("Value of given 2") == "0.0"
  go_to(tab, "Editor’s copy")
  expect tab.texts(css(".stamp")) == ["Checked"] and tab.count(css(".query")) == 0
  expect tab.texts(css(".part-given .result")) == ["= 0", "= 0.0", "= 2.00 m/s²", "= 3.00 s"]
  expect downloaded_text(tab).contains("    x0 = 0\n  Given v0:\n    v0 = 0.0\n")
}

test "the form asks for the unit of a temperature that's a bare zero" {
  tab = open_with(
    [problem_of(["T1 = 0", "T2 = 20.0 °C", "DeltaT = T2 - T1 = 20.0 K", "20.0 K"])],
    [],
  )
  go_to(tab, "Solution")
  expect remarks(tab) == "Unit needed." + " Waiting on given T1.".repeat(2)
  expect tab.has_text(css("#row-1 .remark"), "T1 is a temperature, so write its unit")
  tab.type("Value of given 1", "0 °C")
  expect tab.is_visible("Ready for the editor")
}
