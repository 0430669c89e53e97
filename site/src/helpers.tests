import test_tabs { BrowserTab, becomes_true, css, open_blank_tab, open_tab, wait }
import ./rules/problem { Problem }
import ./rules/submission

// Opens the page, and waits for the saved problems to load.
pub fn open_page() -> BrowserTab {
  tab = open_tab("/")
  wait_until_loaded(tab)
  tab
}

pub fn wait_until_loaded(tab: BrowserTab) {
  expect becomes_true(10s, () => not tab.is_disabled("New problem"))
}

// The titles of the remarks on the form, from top to bottom.
pub fn remarks(tab: BrowserTab) -> Text { tab.texts(css(".remark strong")).join(" ") }

pub fn headline(tab: BrowserTab) -> Text { tab.texts(css(".outcome h2")).join("") }

pub fn go_to(tab: BrowserTab, screen: Str) { tab.click(css("[role=tab]", text: screen)) }

fn download(tab: BrowserTab, screen: Str, button: Str) -> Text {
  go_to(tab, screen)
  tab.click(button)
  tab.downloads().last()?.text() else panic("nothing was downloaded")
}

pub fn downloaded_text(tab: BrowserTab) -> Text {
  download(tab, "Editor’s copy", "Download as text")
}

// "Book's values" has an Export and an Import too.
pub fn exported(tab: BrowserTab, screen: Str = "All problems") -> Text {
  download(tab, screen, "Export")
}

pub fn bring_in(tab: BrowserTab, file: Str, notice: Str, screen: Str = "All problems") {
  go_to(tab, screen)
  tab.add_file("sent.json", "application/json", file.bytes)
  tab.type(css("input[type=file]"), "sent.json")
  expect becomes_true(2s, () => tab.is_visible(notice))
}

pub fn reload(tab: BrowserTab) {
  wait(1s)
  tab.reload()
  wait_until_loaded(tab)
}

// Opens a browser that has these problems and no samples, and rows such as "g = 9.80 m/s^2".
pub fn open_with(problems: [Problem], book: [Str], browser: Str = "editor") -> BrowserTab {
  tab = open_blank_tab(browser: browser)
  tab.store(:local, "has_had_samples", "true")
  tab.visit("/")
  wait_until_loaded(tab)
  if not problems.is_empty() {
    added = problems.size.with_noun("problem", "problems")
    bring_in(tab, submission.write(problems, "Ada"), "Added {added}.")
  }

  go_to(tab, "Book's values")
  for index, row in book {
    (symbol, value) = row.cut_text(" = ")
    tab.click("Add a value")
    tab.type("Symbol of row {index + 1}", symbol)
    tab.type("Value of row {index + 1}", value else "")
  }

  tab
}

// Each problem's title and status in "All problems", by title.
pub fn statuses(tab: BrowserTab) -> List<Text> {
  go_to(tab, "All problems")
  (titles, pills) = (tab.texts(css("td .link")), tab.texts(css(".pill")))
  List.filled_by(titles.size, at => "{titles[at]}: {pills[at]}").sorted()
}
