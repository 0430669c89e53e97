// Things that a copy editor would ask about. They may be deliberate, so they don't fail the check.
import ./agreement { agrees }
import ./book { BookValue }
import ./line { Line }
import ./measurement { Measurement }
import ./prose { quantities_in }
import ./report { Report }
import ./settling { under_symbol }

pub data Query { at: Size, text: Text }

pub fn queries_on(report: Report, statement: Str) -> List<Query> {
  claim every at, entry in report.entries {
    if entry.verdict is :correct and entry.line.standing is :own(first) {
      result.has(Query { at, text: keeps_its_own(first) })
    }
  }

  stated = quantities_in(statement)
  unused =
    stated.filter(quantity => not report.entries.any(entry => is_stated(entry.line, quantity)))

  var queries = List<Query>()
  for at, entry in report.entries {
    if entry.verdict is not :correct { continue }
    if entry.line.standing is :own(first) { queries.push(Query { at, text: keeps_its_own(first) }) }
    text = match entry.line.role {
      :given => differs_from_statement(entry.line, stated, unused)
      :step => none
      :answer => odd_precision(entry.line)
    }

    queries.push(Query { at, text: text else continue })
  }

  queries
}

pub fn keeps_its_own(first: BookValue) -> Text {
  "The book has {first.text()}. This problem keeps its own value."
}

// When a problem is revised and its solution isn't, the solution agrees with itself but not with
// the book.
fn differs_from_statement(given: Line, stated: [Measurement], unused: [Measurement]) -> Text? {
  if given.need.is_open or stated.any(quantity => is_stated(given, quantity)) { return none }
  shown = try given.shown
  other = try unused.first_where(quantity => quantity.unit.dimension.matches(shown.unit.dimension))
  "The problem says {other.text()}, but {given.symbol_text()} is {shown.text()}. Is one of them out of date?"
}

fn is_stated(line: Line, quantity: Measurement) -> Bool {
  line.shown?.text() == quantity.text()
    or (line.exact is some(exact) and agrees(under_symbol(quantity, line.symbol), exact))
    or (line.is_held()
      and line.shown is some(typed)
      and agrees(under_symbol(quantity, line.symbol), typed.quantity()))
}

// Counting figures is only a rule of thumb, so an answer may have one more or one fewer.
fn odd_precision(answer: Line) -> Text? {
  (figure, supported) = ((try answer.shown).figure, try answer.figures)
  if figure.digits == 0 or (figure.count() - supported).abs() <= 1 { return none }
  count = figure.count().with_noun("significant figure", "significant figures")
  "This has {count}, where its least precise given has {supported}. Is that intended?"
}
