import test_tabs { BrowserTab, becomes_true, css, open_tab }

// Opens the page, and waits for the saved problems to load.
pub fn open_page() -> BrowserTab {
  tab = open_tab("/")
  wait_until_loaded(tab)
  tab
}

pub fn wait_until_loaded(tab: BrowserTab) {
  expect becomes_true(10s, () => not tab.is_disabled("New problem"))
}

// The titles of the remarks on the form, from top to bottom.
pub fn remarks(tab: BrowserTab) -> Text { tab.texts(css(".remark strong")).join(" ") }

pub fn headline(tab: BrowserTab) -> Text { tab.texts(css(".outcome h2")).join("") }
