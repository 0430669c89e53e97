// Things that a copy editor would ask about. They may be deliberate, so they don't fail the check.
import ./line { Line }
import ./measurement { Measurement }
import ./report { Report }

pub data Query { at: Size, text: Text }

pub fn queries_on(report: Report, statement: Str) -> List<Query> {
  stated = quantities_in(statement)
  unused =
    stated.filter(quantity => not report.entries.any(entry => is_stated(entry.line, quantity)))

  var queries = List<Query>()
  for at, entry in report.entries {
    if entry.verdict is not :correct { continue }
    text = match entry.line.role {
      :given => differs_from_statement(entry.line, stated, unused)
      :step => none
      :answer => odd_precision(entry.line)
    }

    queries.push(Query { at, text: text else continue })
  }

  queries
}

// When a problem is revised and its solution isn't, the solution agrees with itself but not with
// the book.
fn differs_from_statement(given: Line, stated: [Measurement], unused: [Measurement]) -> Text? {
  if stated.any(quantity => is_stated(given, quantity)) { return none }
  shown = try given.shown
  other = try unused.first_where(quantity => quantity.unit.dimension.matches(shown.unit.dimension))
  "The problem says {other.text()}, but {given.symbol_text()} is {shown.text()}. Is one of them out of date?"
}

fn is_stated(line: Line, quantity: Measurement) -> Bool {
  line.shown?.text() == quantity.text()
    or (line.exact is some(exact) and quantity.under(line.symbol).states(exact))
}

// Counting figures is only a rule of thumb, so an answer may have one more or one fewer.
fn odd_precision(answer: Line) -> Text? {
  (figure, supported) = ((try answer.shown).figure, try answer.figures)
  if figure.digits == 0 or (figure.count() - supported).abs() <= 1 { return none }
  count = figure.count().with_noun("significant figure", "significant figures")
  "This has {count}, where its least precise given has {supported}. Is that intended?"
}

// The longest is something like "6.67 × 10^-11 m^3/(kg s^2)".
const max_words = 5

// Finds each number that has a unit after it.
fn quantities_in(prose: Str) -> List<Measurement> {
  words = prose.replace("\n", " ").split(' ').list().map(word => without_stop(word))
  var found = List<Measurement>(), start = 0
  while start < words.size {
    (quantity, length) = leading_quantity(words[start..]) else {
      start += 1
      continue
    }

    found.push(quantity)
    start += length
  }

  found
}

// Also returns how many words it took.
fn leading_quantity(words: [Text]) -> (Measurement, Int)? {
  for length in 1..=min(max_words, words.size) {
    quantity = Measurement.try_read(words[..length].join(" ")) else continue
    if not quantity.label.is_empty() { return (quantity, length) }
  }

  none
}

fn without_stop(word: Str) -> Text {
  if word.bytes.last() is some('.' | ',' | ';' | ':' | '?' | '!') {
    word[..word.size - 1]
  } else {
    word
  }
}
