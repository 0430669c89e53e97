import test_tabs { becomes_true, wait }
import ./helpers { headline, open_page, remarks }

with test_tabs

test "corrections make the sample ready, and can be undone and redone" {
  tab = open_page()
  tab.click("Use 59.9 m, and correct 1 consequence")
  tab.click("Use 10.5 m")
  expect headline(tab) == "Ready for the editor" and tab.value("Printed answer 1") == "59.9 m"
  tab.click("Undo")
  tab.click("Undo")
  expect headline(tab) == "2 mistakes" and tab.is_disabled("Undo")
  tab.click("Redo")
  expect headline(tab) == "1 mistake"
}

test "a stay in one field is one step to undo" {
  tab = open_page()
  tab.type("Title", "A")
  tab.type("Title", "A punt")
  tab.click("Remove step 1")
  tab.click("Undo")
  expect tab.value("Symbol of step 1") == "v_y" and tab.value("Title") == "A punt"
  tab.click("Undo")
  expect tab.value("Title") == "A long kick"
}

test "Undo never reaches into another problem" {
  tab = open_page()
  tab.type("Title", "A punt")
  tab.click("New problem")
  expect tab.is_disabled("Undo")
}

test "two tabs share their changes, and neither can undo the other's" {
  (first, second) = (open_page(), open_page())
  first.type("Title", "A punt")
  expect becomes_true(5s, () => second.value("Title") == "A punt")
  second.type("Problem number", "3.15")
  expect becomes_true(5s, () => first.value("Problem number") == "3.15")
  expect first.value("Title") == "A punt" and first.is_disabled("Undo")
}
