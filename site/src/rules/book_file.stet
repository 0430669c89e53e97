// The file that carries the book's values from an editor to the authors.
import json { Json }
import ./book { BookRow }

data BookFile { book_values: List<BookRow> }

BookFile is Json

pub fn write(rows: [BookRow]) -> Text { json.encode(BookFile { book_values: rows }) }

// Returns none if the file is damaged, or is some other kind of file. One that was edited by hand
// may repeat an id or have none, so the rows are numbered afresh.
pub fn parse(text: Str) -> List<BookRow>? {
  rows = (try json.try_decode<BookFile>(text)).book_values
  List.filled_by(rows.size, at => BookRow { ..rows[at], id: at })
}
