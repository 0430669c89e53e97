// Which screen is showing.
import ./desk
import ./library
import ./rules/problem { Problem }

pub table Screen | label: Str {
  form           | "Solution"
  editors_copy   | "Editor’s copy"
  problems       | "All problems"
  book_values    | "Book's values"
}

pub var showing = Screen.form

pub fn show(screen: Screen) { @showing = screen }

pub fn open_problem(key: Str) {
  desk.open(key)
  @showing = :form
  Window.focus("number")
}

pub fn start_problem(problem: Problem) { open_problem(library.add(problem)) }
