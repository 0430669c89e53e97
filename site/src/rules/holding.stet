// What it means for a solution to be held to the book's values. None of this ever runs.
import ./book { BookValue, Standing }
import ./line { Line }
import ./measurement { Measurement }
import ./problem { Problem }
import ./symbol { Symbol }

// Each given that has a value is compared with the book, and no other line is.
pub spec fn are_held_to(book: [BookValue], problem: Problem, lines: [Line]) -> Bool {
  every at, line in lines {
    if at < problem.givens.size {
      has_its_standing(line, problem.givens[at].is_own, book)
    } else {
      line.standing is :uncovered
    }
  }
}

pub spec fn has_its_standing(line: Line, is_own: Bool, book: [BookValue]) -> Bool {
  if line.trouble is not none { return line.standing is :uncovered }
  line.symbol is some(symbol)
    and line.shown is some(typed)
    and is_standing(line.standing, symbol, typed, is_own, book)
}

pub spec fn is_standing(
  standing: Standing,
  symbol: Symbol,
  typed: Measurement,
  is_own: Bool,
  book: [BookValue],
) -> Bool {
  match standing {
    :uncovered => not is_covered(symbol, typed, book)
    :agrees => is_in_book(symbol, typed, book)
    :own(first) => is_own and differs_from(first, symbol, typed, book)
    :held(first) => not is_own and differs_from(first, symbol, typed, book)
  }
}

spec fn is_about(row: BookValue, symbol: Symbol, typed: Measurement) -> Bool {
  row.symbol == symbol and row.value.unit.dimension.matches(typed.unit.dimension)
}

pub spec fn is_covered(symbol: Symbol, typed: Measurement, book: [BookValue]) -> Bool {
  any row in book { is_about(row, symbol, typed) }
}

pub spec fn is_in_book(symbol: Symbol, typed: Measurement, book: [BookValue]) -> Bool {
  any row in book { is_about(row, symbol, typed) and row.is_same_as(typed) }
}

// It's none of the book's values, and this is the first row that covers it.
spec fn differs_from(
  first: BookValue,
  symbol: Symbol,
  typed: Measurement,
  book: [BookValue],
) -> Bool {
  not is_in_book(symbol, typed, book) and any at, row in book {
    identical(row, first)
      and is_about(row, symbol, typed)
      and every earlier in 0..at { not is_about(book[earlier], symbol, typed) }
  }
}
