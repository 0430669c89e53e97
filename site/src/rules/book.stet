// The values that a book prints for its constants, and which givens have to use them.
import json { Json }
import ./holding { is_standing }
import ./line { Line }
import ./measurement { Measurement }
import ./problem { Given, Id, Problem }
import ./recompute { recompute }
import ./symbol { Symbol }

// A row of the list, just as it was typed.
pub data BookRow { key id: Id = 0, symbol: Text, value: Text, meaning: Text = "" }

pub BookRow is Json

// A row that could be read.
pub data BookValue { row: BookRow, symbol: Symbol, value: Measurement }

// How a given compares with the book. One that differs has the first value that covers it.
pub type Standing = uncovered | agrees | own(BookValue) | held(BookValue)

pub fn next_id(rows: [BookRow]) -> Id { (rows.map(row => row.id).max() else 0) + 1 }

pub fn BookRow.as_given(self, id: Id) -> Given {
  Given { id, symbol: @symbol, value: @value, note: @meaning }
}

// Each row is read by itself, since several may have one symbol.
pub fn BookRow.line(self) -> Line { recompute(Problem { givens: [@as_given(@id)] })[0] }

pub fn BookRow.read(self) -> BookValue? {
  line = @line()
  (none, some(symbol), some(value)) = (line.trouble, line.symbol, line.shown) else return none
  BookValue { row: self, symbol, value }
}

pub fn read_book(rows: [BookRow]) -> List<BookValue> { rows.filter_map(row => row.read()) }

pub fn BookValue.text(self) -> Text { "{@symbol.text()} = {@value.text()}" }

pub fn BookValue.covers(self, symbol: Symbol, value: Measurement) -> Bool {
  @symbol == symbol and @value.unit.dimension.matches(value.unit.dimension)
}

// The floats for 980 cm/s² and 9.80 m/s² may differ, but only by their noise.
pub fn BookValue.is_same_as(self, value: Measurement) -> Bool {
  (ours, theirs) = (@value.quantity(), value.quantity())
  (ours.value - theirs.value).abs() <= ours.noise.size + theirs.noise.size
}

pub fn standing_in(
  book: [BookValue],
  symbol: Symbol,
  value: Measurement,
  is_own: Bool,
) -> Standing {
  claim is_standing(result, symbol, value, is_own, book)

  first = book.first_where(it => it.covers(symbol, value)) else return :uncovered
  if book.any(it => it.covers(symbol, value) and it.is_same_as(value)) { return :agrees }
  if is_own { :own(first) } else { :held(first) }
}
