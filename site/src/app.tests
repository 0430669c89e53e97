import test_tabs { css }
import ./helpers { go_to, headline, open_page, open_with, reload, remarks }
import ./rules/helpers as rules { problem_of }

with test_tabs

test "the first screen shows a solution with its mistakes traced" {
  tab = open_page()
  expect headline(tab) == "2 mistakes"
  expect tab.texts(css(".remark p")) == [
    "Agrees. At full precision it’s 14.3394 m/s.",
    "Agrees. At full precision it’s 2.9234 s.",
    "Early rounding. This is what you get with t rounded to 2.9 s, as step 2 displays it. "
      + "At full precision it’s 59.868 m.",
    "Agrees. At full precision it’s 10.480 m.",
    "Consequence of step 3. This follows from what went wrong there. "
      + "At full precision it’s 59.868 m.",
    "Outdated given. This is what you get with the earlier v0 = 22.0 m/s, which is now 25.0 m/s. "
      + "At full precision it’s 10.480 m.",
  ]
}

test "an author fills in a new problem, and it's still there after a reload" {
  tab = open_page()
  tab.click("New problem")
  expect headline(tab) == "Not finished yet" and tab.is_focused("Problem number")
  tab.type("Symbol of given 1", "d")
  tab.type("Value of given 1", "100.0 m")
  tab.click("Add a given")
  expect tab.is_focused("Symbol of given 2")
  tab.type("Symbol of given 2", "t")
  tab.type("Value of given 2", "9.58 s")
  tab.type("Symbol of step 1", "v")
  tab.type("Formula of step 1", "d + t")
  tab.type("Result of step 1", "10.4 m/s")
  tab.type("Printed answer 1", "37.6 km/h")
  expect remarks(tab) == "Units clash. Waiting on step 1."
  tab.type("Formula of step 1", "d / t")
  expect headline(tab) == "Ready for the editor"

  reload(tab)
  expect tab.value("Formula of step 1") == "d / t" and headline(tab) == "Ready for the editor"
}

test "README.md's example works as it's shown" {
  tab = open_page()
  tab.click("New problem")
  tab.click("Add a given")
  tab.click("Add a step")
  for (field, text) in [
    ("Symbol of given 1", "h"),
    ("Value of given 1", "20.0 m"),
    ("Symbol of given 2", "g"),
    ("Value of given 2", "9.81 m/s^2"),
    ("Symbol of step 1", "t"),
    ("Formula of step 1", "sqrt(2 h/g)"),
    ("Result of step 1", "2.0 s"),
    ("Symbol of step 2", "v"),
    ("Formula of step 2", "g t"),
    ("Result of step 2", "19.6 m/s"),
    ("Printed answer 1", "19.6 m/s"),
  ] {
    tab.type(field, text)
  }

  expect remarks(tab) == "Agrees. Early rounding. Consequence of step 2."
  expect tab.texts(css(".is-mistake .remark p")) == [
    "Early rounding. This is what you get with t rounded to 2.0 s, as step 1 displays it. "
      + "At full precision it’s 19.809 m/s.",
  ]
  tab.click("Use 19.8 m/s, and correct 1 consequence")
  expect headline(tab) == "Ready for the editor"
  go_to(tab, "Editor’s copy")
  expect tab.texts(css(".stamp")) == ["Checked"]
}

test "a conversion by hand says what to write, and offers no number" {
  tab = open_page()
  tab.click("New problem")
  tab.type("Symbol of given 1", "T_C")
  tab.type("Value of given 1", "27.0 °C")
  tab.type("Symbol of step 1", "T")
  tab.type("Formula of step 1", "T_C + 273.15")
  tab.type("Result of step 1", "300 K")
  tab.type("Printed answer 1", "300 K")
  expect tab.texts(css(".remark p")) == [
    "Converted by hand. The page converts between °C and K itself, so the 273 should be left out, "
      + "as in T = T_C.",
    "Waiting on step 1. This can’t be checked until that’s put right.",
  ]
  expect headline(tab) == "1 mistake" and tab.count(css(".remark button")) == 0
  tab.type("Formula of step 1", "T_C")
  expect headline(tab) == "Ready for the editor"
}

test "a temperature in doubt has advice in place of a button" {
  tab = open_page()
  tab.click("New problem")
  tab.click("Add a given")
  for (field, text) in [
    ("Symbol of given 1", "T1"),
    ("Value of given 1", "20 °C"),
    ("Symbol of given 2", "T2"),
    ("Value of given 2", "85 °C"),
    ("Symbol of step 1", "rise"),
    ("Formula of step 1", "T2 - T1"),
    ("Result of step 1", "65 °C"),
    ("Printed answer 1", "65 °C"),
  ] {
    tab.type(field, text)
  }

  expect tab.texts(css(".is-mistake .remark p")) == [
    "Unit not converted. This is what you get with T1 put in as 20, unconverted from °C. "
      + "The page converts between °C, °F and K itself, as in T = T_C. "
      + "For a difference of temperature, start the symbol with Δ or Delta. "
      + "At full precision it’s −208.2 °C.",
  ]
  expect headline(tab) == "1 mistake" and tab.count(css(".remark button")) == 0
  tab.type("Symbol of step 1", "DeltaT")
  expect headline(tab) == "Ready for the editor"
  tab.type("Result of step 1", "66 °C")
  expect tab.texts(css(".remark button")) == ["Use 65 °C"]
}

test "an answer whose step is removed doesn't move to another" {
  tab = open_page()
  tab.click("Remove step 4")
  expect remarks(tab) == "Agrees. Agrees. Early rounding. Consequence of step 3. Unfinished."
  tab.type("Step of answer 2", "Step 2: t")
  tab.type("Printed answer 2", "2.92 s")
  expect remarks(tab).ends_with("step 3. Agrees.")
}

test "each step is typeset as it was read" {
  tab = open_page()
  tab.type("Formula of step 1", "sqrt(g / 2)")
  expect tab.texts(css(".preview .root .fraction > span")) == ["g", "over", "2"]
  expect tab.texts(css(".preview .result")) == ["= 14.34 m/s", "= 2.9 s", "= 59.4 m", "= 10.5 m"]
}

test "a step that's moved above what it uses can't be worked out" {
  tab = open_page()
  tab.focus(css(".steps li:nth-child(2) > button"))
  for key in ["space", "up", "space"] { tab.press(key) }
  expect tab.value("Symbol of step 1") == "t"
  expect remarks(tab).starts_with("Check the formula. Agrees. Waiting on step 1. Agrees.")
}

test "a statement that's revised without its givens is queried" {
  tab = open_page()
  tab.type("Problem statement", "A ball is kicked at 28.0 m/s and 35.0°.")
  expect tab.texts(css("#row-1 .query"))
    == ["Query. The problem says 28.0 m/s, but v0 is 25.0 m/s. Is one of them out of date?"]
  expect tab.is_visible("There’s 1 query to consider.")
}

test "a step that's converted by hand has no button, and nor do the lines that wait on it" {
  rows = ["v = 72 km/h", "t = 5.0 s", "u = v/3.6 = 20 m/s", "d = u t = 100 m", "100 m"]
  tab = open_with([problem_of(rows)], [])
  go_to(tab, "Solution")
  expect remarks(tab) == "Converted by hand. Waiting on step 1. Waiting on step 1."
  expect headline(tab) == "1 mistake" and tab.count(css(".remark button")) == 0
  tab.type("Formula of step 1", "v")
  expect headline(tab) == "Ready for the editor"
}

test "the help opens and closes" {
  tab = open_page()
  tab.click("How to write it")
  expect tab.is_visible("1/2 m v^2")
  expect tab.screen().contains("f, ν (nu), n or N, with or without a subscript")
  expect tab.screen().contains("A zero needs no unit.")
  expect tab.screen().contains("tick “Own value”")
  expect tab.screen().contains("The page converts units itself")
  tab.click("Close")
  expect not tab.is_visible("1/2 m v^2")
}

test "only a sample is introduced as one" {
  tab = open_page()
  expect tab.count(css(".welcome")) == 1
  tab.click("New problem")
  expect tab.count(css(".welcome")) == 0
}

test "every screen fits a phone" {
  set_time_limit(120s)
  tab = open_page()
  tab.resize(360, 740)
  for screen in ["Solution", "Editor’s copy", "All problems", "Book's values"] {
    go_to(tab, screen)
    expect not tab.overflows_horizontally(css("html"))
  }
}

test "the page survives being used at random" {
  set_time_limit(120s)
  open_page().run_random_steps(120)
}
