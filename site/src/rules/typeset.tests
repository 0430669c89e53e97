import ./dimension { Dimension }
import ./evaluate { Scope, evaluate }
import ./helpers { Moves, formula_from }
import ./quantity { Quantity }

// Angle brackets mark what's stacked, raised or under a root.
fn sketch(pieces: [Piece]) -> Text {
  parts: List<Text> = pieces.map(piece => match piece {
    :plain(text) => text
    :symbol(name) => name.text()
    :power(base, exponent) => "{sketch(base)}^<{sketch(exponent)}>"
    :bracketed(inner) => "({sketch(inner)})"
    :fraction(top, bottom) => "<{sketch(top)} over {sketch(bottom)}>"
    :root(index, inner) => "{index}√<{sketch(inner)}>"
  })

  parts.join("")
}

fn printed(text: Str) -> Text { sketch(typeset(Formula.read(text))) }

expect printed("2*pi*sqrt(L/g)") == "2 π √<<L over g>>"
expect printed("(v^2 - u^2) / (2 a)") == "<v^<2> − u^<2> over 2 a>"
expect printed("a - (b - c)") == "a − (b − c)"
expect printed("(a + b) (c)") == "(a + b) c"
expect printed("a (-b c)") == "a (−b c)"
expect printed("(-x)^2 - x^(1/3)") == "(−x)^<2> − x^<1/3>"
expect printed("2 * 3 * (1/2)") == "2 × 3 × <1 over 2>"
expect printed("3e8^2") == "(3 × 10⁸)^<2>"

test "a fraction in an exponent is written with a slash, and with the brackets that it then needs" {
  expect printed("N0 (1/2)^(t/T)") == "N0 × (<1 over 2>)^<t/T>"
  expect printed("(1 - v^2/c^2)^(-1/2)") == "(1 − <v^<2> over c^<2>>)^<−1/2>"
  expect printed("p^((k-1)/k)") == "p^<(k − 1)/k>"
  expect printed("e^(-h f/(k T))") == "e^<−h f/(k T)>"
  expect printed("e^(1/2 a (b/c) - (-1/3e8))") == "e^<(1/2) a (b/c) − (−1/(3 × 10⁸))>"
}

// Types an exponent out again, just as a reader sees it.
fn retyped(pieces: [Piece]) -> Text {
  parts: List<Text> = pieces.map(piece => match piece {
    :plain(text) => text
    :symbol(name) => name.text()
    :power(base, exponent) => "{retyped(base)}^({retyped(exponent)})"
    :bracketed(inner) => "({retyped(inner)})"
    :fraction(_, _) => panic("a fraction is stacked in an exponent")
    :root(index, inner) => "{if index == "" { "sqrt" } else { "cbrt" }}({retyped(inner)})"
  })

  parts.join("")
}

fn value_of(formula: Formula) -> F64? {
  var scope = Scope()
  for (name, value) in [("a", 0.37), ("b", 1.9), ("c", 2.3)] {
    scope[Symbol(name)] = Quantity { value, dimension: Dimension() }
  }

  quantity = evaluate(formula, scope) catch _ { return none }
  quantity.value
}

test "any exponent is set on one line, and reads as the formula that was typed" (moves: Moves) {
  exponent = formula_from(moves)
  [:power(_, pieces)] = typeset(:power(:pi, exponent)) else panic("a power is one piece")

  // The bars of an absolute value can't be typed.
  text = retyped(pieces)
  if text.has('|') { return }

  read_back = value_of(Formula.read(text))
  if value_of(exponent) is some(value) {
    expect read_back is some(it) and (it - value).abs() <= 1e-6 * value.abs()
  }
}
