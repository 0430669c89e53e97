// The list of the book's values, which is kept in the browser apart from the problems.
import storage
import ./rules/book { BookRow, next_id, read_book }
import ./rules/problem { Id }

live saved = storage.slot("book_values", List<BookRow>())

pub live rows = @saved.value
pub live values = read_book(@rows)
pub live is_damaged = @saved.is_unreadable

pub fn add_row() -> Id {
  @saved.change(it => {
    id = next_id(it)
    it.push(BookRow { id, symbol: "", value: "" })
    id
  })
}

pub fn change_row(id: Id, make_change: pure fn(edit BookRow)) {
  @saved.change(it => if edit it.first_where(row => row.id == id) is some(row) {
    make_change(edit row)
  })
}

pub fn remove_row(id: Id) { @saved.change(it => it.retain(row => row.id != id)) }
