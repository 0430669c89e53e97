import test_tabs { becomes_true, css }
import ../helpers { exported, headline, open_page, reload }

with test_tabs

test "problems are listed in the book's order, with their outcomes" {
  tab = open_page()
  tab.type("Problem number", "4.10")
  tab.click("All problems")
  expect tab.texts(css("td .link")) == ["Stopping distance", "A long kick", "Boiling a kettle"]
  expect tab.texts(css(".pill")) == ["Needs correction", "Needs correction", "Checked"]
  expect tab.texts(css(".stats dd")) == ["2", "0", "1"]
  tab.click("Stopping distance")
  expect headline(tab) == "1 mistake" and tab.value("Formula of step 3") == "t1 + d2"
}

test "a duplicate is changed without touching its original" {
  tab = open_page()
  tab.click("All problems")
  tab.click("Actions for 14.6 Boiling a kettle")
  tab.click("Duplicate")
  tab.type("Printed answer 1", "")
  tab.click("All problems")
  expect tab.texts(css(".stats dd")) == ["2", "1", "1"]
}

test "a deleted problem can be restored" {
  tab = open_page()
  tab.click("All problems")
  tab.click("Actions for 3.14 A long kick")
  tab.click("Delete")
  expect tab.count(css(".pill")) == 2
  tab.click("Restore")
  expect tab.count(css(".pill")) == 3
}

test "the samples don't come back once they've been deleted" {
  tab = open_page()
  tab.click("All problems")
  for name in ["3.14 A long kick", "4.7 Stopping distance", "14.6 Boiling a kettle"] {
    tab.click("Actions for {name}")
    tab.click("Delete")
  }

  reload(tab)
  expect tab.is_visible("There’s nothing to check yet. Start with “New problem”.")
}

test "an exported file brings back what's missing, and doubles nothing" {
  tab = open_page()
  tab.add_file("sent.json", "application/json", exported(tab).bytes)
  tab.click("Actions for 14.6 Boiling a kettle")
  tab.click("Delete")
  tab.drop_files(css(".drop-zone"), ["sent.json"])
  expect becomes_true(2s, () => tab.is_visible("Added 1 problem. 2 were already here."))
  expect tab.texts(css(".stats dd")) == ["2", "0", "1"]
}

test "a file of another kind is refused" {
  tab = open_page()
  tab.click("All problems")
  tab.add_file("notes.txt", "text/plain", "F = ma".bytes)
  tab.drop_files(css(".drop-zone"), ["notes.txt"])
  expect becomes_true(2s, () => tab.is_visible("notes.txt isn’t a file of worked solutions."))
  expect tab.count(css(".pill")) == 3
}
