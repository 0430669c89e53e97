import test_tabs { css }
import ../helpers { downloaded_text, go_to, open_page }

with test_tabs

test "a copy is stamped as checked only once its mistakes are mended" {
  tab = open_page()
  tab.click("Editor’s copy")
  expect tab.texts(css(".stamp")) == ["Needs correction"]
  expect tab.texts(css(".is-mistake .remark strong")) == ["Early rounding.", "Outdated given."]

  go_to(tab, "Solution")
  tab.click("Use 59.9 m, and correct 1 consequence")
  tab.click("Use 10.5 m")
  tab.click("Editor’s copy")
  expect tab.texts(css(".stamp")) == ["Checked"]
  expect tab.texts(css(".part-given .result")) == ["= 25.0 m/s", "= 35.0°", "= 9.81 m/s²"]
  expect tab.texts(css(".part-step .result")) == ["= 14.34 m/s", "= 2.9 s", "= 59.9 m", "= 10.5 m"]
  expect tab.texts(css(".part-answer .result")) == ["= 59.9 m", "= 10.5 m"]
}

test "every problem can be shown and downloaded under the author's name" {
  tab = open_page()
  tab.click("Editor’s copy")
  tab.type("Your name", "Ada")
  tab.click("Every problem")
  expect tab.texts(css(".stamp")) == ["Needs correction", "Needs correction", "Checked"]
  text = downloaded_text(tab)
  expect text.starts_with("3.14 A long kick\nSolution by Ada\nNEEDS CORRECTION")
  expect text.contains("14.6 Boiling a kettle\nSolution by Ada\nCHECKED")
}
