import ./correction { corrections_from }
import ./helpers { book_of, earth, fall, moon, outline, problem_of }

test "the plain text has every line with its verdict" {
  draft = problem_of(["r = 2.0 m", "d = 2 r = 5.0 m", "5.0 m"])
  expect Sheet(Problem { ..draft, number: "1.1", statement: "A radius is 3.0 m." })
      .plain_text("Ada")
    == """
      1.1 Untitled
      Solution by Ada
      NEEDS CORRECTION: Look at step 1. As a consequence, 1 later result is wrong too.

      A radius is 3.0 m.

      Given
        Given r:
          r = 2.0 m
          [Query. The problem says 3.0 m, but r is 2.0 m. Is one of them out of date?]

      Solution
        Step 1:
          d = 2 r = 5.0 m
          [Doesn’t follow. Either the formula or the arithmetic has a slip. At full precision it’s 4.000 m.]

      At the back of the book
        The answer:
          d = 5.0 m
          [Consequence of step 1. This follows from what went wrong there. At full precision it’s 4.000 m.]

      """
}

const odd_values: List<Text> = [
  "",
  "0",
  "0 m",
  "2",
  "-1",
  "2.5 m",
  "1200 m",
  "3 s",
  "90°",
  "0 °C",
  "-459.67 °F",
  "1e200",
  "1e-200 m",
  "9.99999999999e150 fm^6",
  "100000000000000000",
  "1000000000000000e3",
  "0.000000000000001 ly",
  "5 m^(1/999999937)",
  "?",
]

const odd_formulas: List<Text> = [
  "", "a", "a + b", "a - x", "a b x", "a / b", "x^b", "x^-9", "a^(1/3)", "sqrt(x)", "tan(a)",
  "ln(b)", "exp(x)", "0^0", "y", "(", "0 - a", "0 a + x^0", "(a^0.00001)^0.00001 + 0",
]

// Making a sheet's text and its buttons mustn't panic.
fn expect_usable(made: Sheet) {
  expect made.plain_text("").contains("The answer:")
  for at in made.report.positions() { _ = corrections_from(made.report, at) }
}

test "no mixture of odd entries and odd rows stops a sheet from being made" (picks: [u8; 8]) {
  values = picks.map(pick => odd_values[Int(pick) % odd_values.size])
  formulas = picks.map(pick => odd_formulas[Int(pick) % odd_formulas.size])
  odd_book = book_of(["a = {values[5]}", "a = 3{values[0]}", "b = 7{values[2]}"])
  for answer in [values[4], values[5]] {
    draft = problem_of([
      "a = {values[0]} was {values[1]}", "b = {values[2]}", "x = {formulas[6]} = {values[3]}",
      "y = {formulas[7]} = {values[4]}", answer,
    ])
    expect_usable(Sheet(draft))
    expect_usable(Sheet(draft, odd_book))
  }
}

test "the editor sees the point that makes final zeros significant" {
  text = Sheet(problem_of(["d = 100. m", "x = 12 d = 1200. m", "1200. m"])).plain_text("")
  expect text.contains("d = 100. m") and text.contains("x = 12 d = 1200. m")
}

const scraps: List<Text> = [
  "0", "1", "25", "999999999999", "000", ".", "e", "e-200", "e200", " ", " ", "(", ")", "^", "-",
  "+", "/", "*", "×10^", "²", "⁻¹", "₀", "½", "√(", "sin(", "acos(", "ln(", "a", "a", "x", "pi",
  "°", " C", " m", " fm", " rev", " °F", "%", "_", "Delta",
]

type Scraps = List<u8> where it.size <= 8

// The proofs assume that reading a symbol, a formula or a value always returns.
test "no jumble of typed scraps stops a sheet from being made" (jumbles: [Scraps; 4]) {
  texts = jumbles.map(picks => picks.map(pick => scraps[Int(pick) % scraps.size]).join(""))
  draft = problem_of([
    "a = 2{texts[0]} was 3{texts[0]}",
    "x = a{texts[1]} = 4{texts[2]}",
    "{texts[3]} = x = 5",
    "4",
  ])
  expect_usable(Sheet(Problem { ..draft, statement: texts.join(" 1") }))
}

const own_query = "The book has g = 9.80 m/s². This problem keeps its own value."

test "a given that's ticked as its own is checked as it's typed, and is queried" {
  book = book_of([earth, "g = 32 ft/s^2"])
  expect Sheet(moon(), book).outcome.status == :has_mistakes
  ticked = Sheet(moon(is_own: true), book)
  expect outline(ticked) == "Checked | {own_query}"
  expect ticked.plain_text("").contains("    g = 1.62 m/s²\n    [Query. {own_query}]\n")
  expect outline(Sheet(moon(is_own: true))) == "Checked"
  expect outline(Sheet(moon(is_own: true), book_of(["g = 162 cm/s^2"]))) == "Checked"
}

test "an own value that differs from the problem's wording too has both queries" {
  draft = Problem { ..moon(is_own: true), statement: "On Mars, g is 3.71 m/s²." }
  expect Sheet(draft, book_of([earth])).queries.map(query => query.text)
    == [own_query, "The problem says 3.71 m/s², but g is 1.62 m/s². Is one of them out of date?"]
}

test "the text marks the book's values, and says what a held given should be" {
  book = book_of([earth, "h = 6.626e-34 J s"])
  for (typed, shown) in [("980 cm/s^2", "980 cm/s²"), ("9.8 m/s^2", "9.8 m/s²")] {
    expect Sheet(fall(gravity: typed), book)
      .plain_text("")
      .contains("    h = 20.0 m\n  Given g:\n    g = {shown}\n    [Book's value.]\n\n")
  }

  expect Sheet(fall(), book)
    .plain_text("")
    .contains(
      "    g = 9.81 m/s²\n    [Not the book's value. "
        + "The book has g = 9.80 m/s², so that’s what later lines are checked with.]\n"
    )
}
