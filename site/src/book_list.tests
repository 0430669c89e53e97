// These keep a list of the book's values, and read back what it does to the problems.
import test_tabs { BrowserTab, becomes_true, css, open_tab, wait }
import ./helpers {
  bring_in, downloaded_text, exported, go_to, headline, open_with, reload, remarks, statuses,
  wait_until_loaded,
}
import ./rules/helpers as rules { climb, earth, fall, moon }

with test_tabs

const list_screen = "Book's values"

// The symbol and value of each row.
fn listed(tab: BrowserTab) -> List<Text> {
  go_to(tab, list_screen)
  List.filled_by(
    tab.count(css(".book-row")),
    at => "{tab.value("Symbol of row {at + 1}")} = {tab.value("Value of row {at + 1}")}",
  )
}

test "the list starts empty, says why a row is ignored, and is kept" {
  tab = open_with([], [])
  expect tab.is_visible("There are no values yet. Add one, such as g = 9.80 m/s^2.")
  tab.click("Add a value")
  expect tab.is_focused("Symbol of row 1")
  expect tab.texts(css(".remark")) == ["Ignored. Give this a symbol."]
  tab.type("Symbol of row 1", "k")
  tab.type("Value of row 1", "9.0e9 blorp")
  expect tab.texts(css(".remark"))
    == ["Ignored. “blorp” isn’t a known unit. Write units apart and powers with ^, as in kg m/s^2."]
  tab.click("Add a value")
  tab.type("Symbol of row 2", "g")
  tab.type("Value of row 2", "9.80 m/s^2")
  tab.type("Meaning of row 2", "gravity")
  tab.click("Remove row 1")
  reload(tab)
  expect listed(tab) == [earth] and tab.value("Meaning of row 1") == "gravity"
  expect tab.count(css(".remark")) == 0
}

test "a held given's button corrects the solution, as one step to undo" {
  tab = open_with([climb()], [earth])
  before = exported(tab)
  tab.click("Climb")
  expect headline(tab) == "1 mistake"
  expect remarks(tab) == "Not the book's value." + " Consequence of given g.".repeat(3)
  tab.click("Use 9.80 m/s², and correct 3 consequences")
  fields = ["Value of given 3", "Result of step 1", "Result of step 2", "Printed answer 1"]
  expect fields.map(field => tab.value(field)) == ["9.80 m/s^2", "637 N", "7.64 kJ", "7.64 kJ"]
  expect tab.has_text(css("#row-3 .chip"), "9.81 m/s^2") and headline(tab) == "Ready for the editor"
  tab.click("Undo")
  expect tab.is_disabled("Undo") and exported(tab) == before
}

test "the editor's copy marks a given that's the book's value" {
  tab = open_with([fall(gravity: "980 cm/s^2")], [earth, "h = 6.626e-34 J s"])
  expect downloaded_text(tab).contains("g = 980 cm/s²\n    [Book's value.]")
  expect tab.texts(css(".part-given .margin")) == ["", "Book's value"]
  expect tab.texts(css(".stamp")) == ["Checked"]
}

fn expect_queried(tab: BrowserTab) {
  query = "Query. The book has g = 9.80 m/s². This problem keeps its own value."
  go_to(tab, "Solution")
  expect tab.is_checked("Own value of given 2") and tab.texts(css(".query")) == [query]
  expect downloaded_text(tab).contains("[{query}]")
  expect tab.texts(css(".stamp")) == ["Checked"] and tab.texts(css(".query")) == [query]
}

test "an own value is queried after a reload, in a duplicate and in another browser" {
  set_time_limit(120s)
  tab = open_with([moon()], [earth])
  expect statuses(tab) == ["Moon: Needs correction"]
  tab.click("Moon")
  expect tab.texts(css(".own-value")) == ["Own value"]
  tab.click("Own value of given 2")
  expect_queried(tab)
  reload(tab)
  expect_queried(tab)
  file = exported(tab)
  tab.click("Actions for Moon")
  tab.click("Duplicate")
  expect tab.value("Title") == "Moon (copy)"
  expect_queried(tab)

  second = open_with([], [earth], browser: "second")
  bring_in(second, file, "Added 1 problem.")
  expect_queried(second)

  third = open_with([], [], browser: "third")
  bring_in(third, file, "Added 1 problem.")
  expect statuses(third) == ["Moon: Checked"]
  third.click("Moon")
  expect third.count(css(".query")) == 0 and third.count(css(".own-value")) == 0
}

test "a change to the list shows at once, and changes no problem" {
  tab = open_with([climb()], [earth])
  before = exported(tab)
  for (value, status) in [("9.81 m/s^2", "Checked"), ("9.80 m/s^2", "Needs correction")] {
    go_to(tab, list_screen)
    tab.type("Value of row 1", value)
    expect statuses(tab) == ["Climb: {status}"] and exported(tab) == before
    go_to(tab, "Editor’s copy")
    expect tab.texts(css(".stamp")) == [status]
  }

  go_to(tab, list_screen)
  tab.click("Remove row 1")
  expect statuses(tab) == ["Climb: Checked"] and exported(tab) == before
}

test "two tabs share the list, and keep each other's rows" {
  first = open_with([climb()], [earth, "c = 3.00e8 m/s"])
  wait(1s)
  second = open_tab("/", browser: "editor")
  wait_until_loaded(second)
  expect headline(second) == "1 mistake"
  first.type("Value of row 1", "9.81 m/s^2")
  expect becomes_true(5s, () => headline(second) == "Ready for the editor")

  go_to(second, list_screen)
  first.type("Value of row 1", "9.8 m/s^2")
  second.type("Value of row 2", "2.998e8 m/s")
  wait(1s)
  expect listed(first) == ["g = 9.8 m/s^2", "c = 2.998e8 m/s"] and listed(second) == listed(first)
}

test "a saved list that can't be read is reported" {
  tab = open_with([], [earth])
  expect tab.count(css(".alert")) == 0
  tab.store(:local, "book_values", `[{"symbol": "g", "val`)
  reload(tab)
  expect listed(tab).is_empty()
  expect tab.is_visible("The saved list can’t be read, so no problem is being held to it.")
}

test "an imported list replaces the author's once they agree, and changes no problem" {
  file = exported(open_with([], [earth]), screen: list_screen)
  author = open_with([climb()], ["c = 3.00e8 m/s"], browser: "author")
  before = exported(author)
  bring_in(author, file, "Replace the whole list?", screen: list_screen)
  author.click("Cancel")
  expect listed(author) == ["c = 3.00e8 m/s"]

  bring_in(author, file, "Replace the whole list?", screen: list_screen)
  author.click("Replace")
  expect listed(author) == [earth]
  reload(author)
  expect listed(author) == [earth]
  expect statuses(author) == ["Climb: Needs correction"] and exported(author) == before
}

test "a file of problems is checked against the importer's list, and never changes it" {
  author = open_with([climb()], each(List<Str>(), ["g = 9.81 m/s^2"]), browser: "author")
  expect statuses(author) == ["Climb: Checked"]
  file = exported(author)

  editor = open_with([], [earth])
  bring_in(editor, file, "sent.json isn’t a file of a book’s values.", screen: list_screen)
  expect listed(editor) == [earth] and statuses(editor).is_empty()
  list = exported(author, screen: list_screen)
  bring_in(editor, list, "sent.json isn’t a file of worked solutions.")
  bring_in(editor, file, "Added 1 problem.")
  expect listed(editor) == [earth] and statuses(editor) == ["Climb: Needs correction"]
}
