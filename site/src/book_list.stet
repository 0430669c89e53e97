// The list of the book's values, which is kept in the browser apart from the problems.
import browser
import storage
import widgets/dialog
import widgets/toasts
import ./rules/book { BookRow, next_id, read_book }
import ./rules/book_file
import ./rules/problem { Id }

live saved = storage.slot("book_values", List<BookRow>())

pub live rows = @saved.value
pub live values = read_book(@rows)
pub live is_damaged = @saved.is_unreadable

pub fn add_row() -> Id {
  @saved.change(it => {
    id = next_id(it)
    it.push(BookRow { id, symbol: "", value: "" })
    id
  })
}

pub fn change_row(id: Id, make_change: pure fn(edit BookRow)) {
  @saved.change(it => if edit it.first_where(row => row.id == id) is some(row) {
    make_change(edit row)
  })
}

pub fn remove_row(id: Id) { @saved.change(it => it.retain(row => row.id != id)) }

pub fn export_file() {
  Files.download(File([book_file.write(@rows)], "book-values.json"))
}

pub action import_file(file: File) {
  queue if running

  text = await Files.read_text(file)
  found = book_file.parse(text else "")
    else return toasts.show("{Files.name(file)} isn’t a file of a book’s values.", kind: :error)

  is_agreed = await dialog.confirm(
    "Replace the whole list?",
    detail: "It has {count_rows(@rows)}, and {Files.name(file)} has {count_rows(found)}.",
    accept: "Replace",
    is_destructive: true,
  )
  if is_agreed { @saved.set(found) }
}

fn count_rows(all: [BookRow]) -> Text { all.size.with_noun("row", "rows") }
