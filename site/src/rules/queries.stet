// Things that a copy editor would ask about. They may be deliberate, so they don't fail the check.
import unicode
import ./agreement { agrees }
import ./book { BookValue }
import ./line { Line }
import ./measurement { Measurement }
import ./report { Report }
import ./settling { under_symbol }

pub data Query { at: Size, text: Text }

pub fn queries_on(report: Report, statement: Str) -> List<Query> {
  claim every at, entry in report.entries {
    if entry.verdict is :correct and entry.line.standing is :own(first) {
      result.has(Query { at, text: keeps_its_own(first) })
    }
  }

  stated = quantities_in(statement)
  unused =
    stated.filter(quantity => not report.entries.any(entry => is_stated(entry.line, quantity)))

  var queries = List<Query>()
  for at, entry in report.entries {
    if entry.verdict is not :correct { continue }
    if entry.line.standing is :own(first) { queries.push(Query { at, text: keeps_its_own(first) }) }
    text = match entry.line.role {
      :given => differs_from_statement(entry.line, stated, unused)
      :step => none
      :answer => odd_precision(entry.line)
    }

    queries.push(Query { at, text: text else continue })
  }

  queries
}

pub fn keeps_its_own(first: BookValue) -> Text {
  "The book has {first.text()}. This problem keeps its own value."
}

// When a problem is revised and its solution isn't, the solution agrees with itself but not with
// the book.
fn differs_from_statement(given: Line, stated: [Measurement], unused: [Measurement]) -> Text? {
  if given.need.is_open or stated.any(quantity => is_stated(given, quantity)) { return none }
  shown = try given.shown
  other = try unused.first_where(quantity => quantity.unit.dimension.matches(shown.unit.dimension))
  "The problem says {other.text()}, but {given.symbol_text()} is {shown.text()}. Is one of them out of date?"
}

fn is_stated(line: Line, quantity: Measurement) -> Bool {
  line.shown?.text() == quantity.text()
    or (line.exact is some(exact) and agrees(under_symbol(quantity, line.symbol), exact))
    or (line.is_held()
      and line.shown is some(typed)
      and agrees(under_symbol(quantity, line.symbol), typed.quantity()))
}

// Counting figures is only a rule of thumb, so an answer may have one more or one fewer.
fn odd_precision(answer: Line) -> Text? {
  (figure, supported) = ((try answer.shown).figure, try answer.figures)
  if figure.digits == 0 or (figure.count() - supported).abs() <= 1 { return none }
  count = figure.count().with_noun("significant figure", "significant figures")
  "This has {count}, where its least precise given has {supported}. Is that intended?"
}

// The longest is something like "6.67 × 10^-11 N m^2 kg^-2".
const max_words = 6

// Finds each number that has a unit after it.
fn quantities_in(prose: Str) -> List<Measurement> {
  words = words_in(prose)
  var found = List<Measurement>(), start = 0
  while start < words.size {
    (quantity, length) = leading_quantity(words[start..]) else {
      start += if is_before_reciprocal(words[start..]) { 2 } else { 1 }
      continue
    }

    found.push(quantity)
    start += length
  }

  found
}

// The 1 in "1,200 1/s" is the unit's, even though the number can't be read.
fn is_before_reciprocal(words: [Text]) -> Bool {
  words[0].bytes.last() is some('0'..='9')
    and words[1..min(3, words.size)].join("").starts_with("1/")
}

// A hyphen before a unit is a gap too, as in "a 2.0-kg block".
fn words_in(prose: Str) -> List<Text> {
  chars = prose.chars.list()
  var spaced = ""
  for at, char in chars {
    is_hyphen = char == '-'
      and (at > 0 and chars[at - 1].is_digit())
      and chars.get(at + 1) is some(next)
      and (unicode.is_letter(next) or next == '°')
    is_gap = is_hyphen or char is '=' | '≈' | '—' | '“' | '”' | '"'
    spaced.push_char(if is_gap { ' ' } else { char })
  }

  unicode.words(spaced).map(word => "{word}")
}

// Returns the longest that the words begin with, and how many of them it takes.
fn leading_quantity(words: [Text]) -> (Measurement, Int)? {
  if not words[0].bytes.any(byte => byte.is_digit()) { return none }

  var found: (Measurement, Int)? = none
  for length in 1..=min(max_words, words.size) {
    if found is not none and ends_unit(words[length - 2], words[length - 1]) { break }
    quantity = read_unpunctuated(words[..length].join(" ")) else continue
    if not quantity.label.is_empty() { found = (quantity, length) }
  }

  found
}

// Some units are also words, as in "a 2.0 kg bar" and "5 m in the air".
fn ends_unit(last: Str, next: Str) -> Bool {
  last.ends_with(".")
    or next.starts_with("(")
    or ["in", "bar", "day", "us"].any(word => next.starts_with(word))
}

// A closing bracket may be the sentence's or the unit's, so as little as possible is taken off.
fn read_unpunctuated(text: Str) -> Measurement? {
  var rest = text.strip_prefix("(") else text.strip_prefix("[") else text
  loop {
    if Measurement.try_read(rest) is some(quantity) { return quantity }
    if rest.bytes.last() is not some('.' | ',' | ';' | ':' | '?' | '!' | ')' | ']') { return none }
    rest = rest[..rest.size - 1]
  }
}
