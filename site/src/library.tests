// These save problems and pass them between browsers, and read back what became of them.
import test_tabs { BrowserTab, css, open_tab, wait }
import ./helpers {
  bring_in, downloaded_text, exported, go_to, open_page, reload, wait_until_loaded,
}

with test_tabs

fn open_as(name: Str, browser: Str) -> BrowserTab {
  tab = open_tab("/", browser: browser)
  wait_until_loaded(tab)
  go_to(tab, "Editor’s copy")
  tab.type("Your name", name)
  tab
}

fn start_problem(tab: BrowserTab, number: Str) {
  tab.click("New problem")
  tab.type("Problem number", number)
  tab.type("Title", "Problem {number}")
}

// The byline of every problem in the book's order, which has to be the same in the text download.
fn bylines(tab: BrowserTab) -> List<Text> {
  go_to(tab, "Editor’s copy")
  if not tab.is_checked("Every problem") { tab.click("Every problem") }
  text = downloaded_text(tab)
  shown = tab.texts(css(".proof header p"))
  expect text.lines().filter(line => line.starts_with("Solution by")).join("|") == shown.join("|")
  shown.map(line => line.strip_prefix("Solution by ") else panic("that isn't a byline"))
}

test "an editor who imports a freelancer's problem sees the freelancer's name" {
  freelancer = open_as("Author A", "first")
  start_problem(freelancer, "1.1")
  editor = open_as("Editor", "second")
  bring_in(editor, exported(freelancer), "Added 1 problem. 3 were already here.")
  expect bylines(editor) == ["Author A", "Editor", "Editor", "Editor"]
}

test "each problem keeps its own author through an export, a reload and a second export" {
  freelancer = open_as("Author A", "first")
  start_problem(freelancer, "1.2")
  freelancer.type("Author", "Author B")
  start_problem(freelancer, "1.1")
  file = exported(freelancer)
  bring_in(freelancer, file, "Added 0 problems. 5 were already here.")
  reload(freelancer)
  expect freelancer.value("Problem number") == "1.1" and freelancer.value("Author") == ""
  expect bylines(freelancer) == ["Author A", "Author B", "Author A", "Author A", "Author A"]

  editor = open_as("Editor", "second")
  bring_in(editor, file, "Added 2 problems. 3 were already here.")
  expect bylines(editor) == ["Author A", "Author B", "Editor", "Editor", "Editor"]
  reload(editor)
  expect bylines(editor) == ["Author A", "Author B", "Editor", "Editor", "Editor"]

  typesetter = open_as("", "third")
  bring_in(typesetter, exported(editor), "Added 2 problems. 3 were already here.")
  expect bylines(typesetter) == ["Author A", "Author B"]
}

// A problem as it was saved and exported before there were authors.
const old_problem =
  `{"number":"1.1","title":"Old","statement":"","givens":[],"steps":[],"answers":[]}`

test "an older file's problem is by Unknown, until its author is cleared" {
  editor = open_as("Editor", "first")
  bring_in(editor, "\{\"problems\":[{old_problem}]}", "Added 1 problem.")
  editor.click("Old")
  expect editor.value("Author") == "Unknown" and bylines(editor)[0] == "Unknown"
  go_to(editor, "Solution")
  editor.type("Author", "")
  expect bylines(editor)[0] == "Editor"
}

test "a problem that was saved before there were authors opens with a blank one" {
  tab = open_as("Ada", "first")
  tab.store_file("problems/old", old_problem.bytes)
  reload(tab)
  go_to(tab, "All problems")
  tab.click("Old")
  expect tab.value("Author") == "" and bylines(tab) == ["Ada", "Ada", "Ada", "Ada"]
}

// What an editor may do with a problem, short of editing its author.
type Handling = rename_self | edit_and_undo | duplicate | delete_and_restore | reload | pass_on

test "whatever an editor does, an imported problem never takes their name" {
  set_time_limit(120s)
  (name, credit) = each(("Zoë \"Z\" Ng", "Zoë \"Z\" Ng"), (" ", "Unknown"))
  handling = each(Handling.all)
  freelancer = open_as(name, "first")
  start_problem(freelancer, "1.1")
  var editor = open_as("Editor", "second")
  bring_in(editor, exported(freelancer), "Added 1 problem. 3 were already here.")

  match handling {
    :rename_self => {
      go_to(editor, "Editor’s copy")
      editor.type("Your name", "Chief editor")
    }
    :edit_and_undo => {
      editor.click("Problem 1.1")
      editor.type("Title", "Revised")
      editor.click("Undo")
      editor.type("Problem statement", "Revised")
    }
    :duplicate => {
      editor.click("Actions for 1.1 Problem 1.1")
      editor.click("Duplicate")
    }
    :delete_and_restore => {
      editor.click("Actions for 1.1 Problem 1.1")
      editor.click("Delete")
      editor.click("Restore")
    }
    :reload => reload(editor)
    :pass_on => {
      file = exported(editor)
      editor = open_as("Typesetter", "third")
      bring_in(editor, file, "Added 1 problem. 3 were already here.")
    }
  }

  // The three samples come last.
  found = bylines(editor)
  expect found.size == if handling == :duplicate { 5 } else { 4 }
  for imported in found[..found.size - 3] { expect imported == credit }
}

fn notices(tab: BrowserTab) -> List<Text> {
  go_to(tab, "All problems")
  tab.texts(css(".problems .alert"))
}

fn count_exported(tab: BrowserTab) -> Int? { submission.parse(exported(tab))?.size }

test "a damaged problem is reported for as long as it's there, and isn't erased" {
  tab = open_page()
  expect notices(tab).is_empty()
  wait(1s)
  tab.store_file("problems/sample-1", `{"number": "4.7", "tit`.bytes)
  for _ in 0..2 {
    reload(tab)
    expect notices(tab)
      == ["1 saved problem can't be read, and is left out of the list and the export."]
    expect tab.texts(css("td .link")) == ["A long kick", "Boiling a kettle"]
    expect count_exported(tab) == 2
  }

  expect tab.stored_file("problems/sample-1")?.text() == `{"number": "4.7", "tit`
}

// These are empty, cut short, not text, not a problem, and a problem with an id that's not allowed.
const damages: List<List<u8>> = [
  [],
  concat([`{"title": "A`]),
  [0xff, 0xfe],
  concat(["[1]"]),
  concat([`{"steps": [{"id": -1}]}`]),
]

test "every saved problem is either listed and exported, or counted as damaged and left alone" {
  set_time_limit(120s)
  count = each(2, 3)
  first = each(0, 2)
  has_lost_settings = each(false, true)
  tab = open_page()
  wait(1s)
  for at in 0..count { tab.store_file("problems/sample-{at}", damages[first + at]) }
  if has_lost_settings {
    for key in tab.stored_keys(:local) { tab.store(:local, key, none) }
  }

  reload(tab)
  expect notices(tab)
    == ["{count} saved problems can't be read, and are left out of the list and the export."]
  expect tab.count(css(".pill")) == 3 - count

  start_problem(tab, "1.1")
  expect count_exported(tab) == 4 - count
  wait(1s)
  for at in 0..count {
    expect tab.stored_file("problems/sample-{at}")?.body == damages[first + at]
  }
}
