import ./helpers { Moves, formula_from }

fn reads_as(text: Str, bracketed: Str) -> Bool { Formula.read(text) == Formula.read(bracketed) }

expect reads_as("a - b + c", "(a - b) + c")
expect reads_as("v0 t + 1/2 a t^2", "(v0 * t) + (((1 / 2) * a) * (t^2))")
expect reads_as("-x^2", "-(x^2)")
expect reads_as("a^b^-c", "a^(b^(-c))")
expect reads_as("a / b * c", "(a / b) * c")
expect reads_as("2π √(L/g)", "2 * pi * sqrt(L / g)")
expect reads_as("arctan(y**2)", "atan(y^2)")
expect not reads_as("sin(30°)", "sin(30)")

expect Formula.read("m g sin(theta) - mu m g").symbols().map(name => name.text())
  == ["m", "g", "θ", "μ"]

test "a formula that's broken or could be read two ways is refused" {
  text =
    each("", "a +", "(a", "a)", "sin x", "a = b", "2 3", "v^2 / 2g", "1 / a b", "a / b (c + d)")
  expect Formula.read(text) fails Unreadable { .. }
}

test "the deepest formula that fits on a line is read" {
  expect reads_as("(".repeat(199) + "x" + ")".repeat(199), "x")
}

// How tightly each kind of formula holds together, by the usual rules of algebra.
fn tightness(formula: Formula) -> Int {
  match formula {
    :binary(:plus | :minus, _, _) => 1
    :binary(_, _, _) => 2
    :negative(_) => 3
    :power(_, _) => 4
    else => 5
  }
}

// Writes a formula with only the brackets that it needs.
fn spelled(formula: Formula, needed: Int = 0) -> Text {
  text = match formula {
    :number(figure) => figure.text()
    :degrees(figure) => "{figure.text()}°"
    :pi => "pi"
    :symbol(name) => name.text()
    :negative(inner) => "-{spelled(inner, needed: 3)}"
    :binary(:plus, left, right) => "{spelled(left, needed: 1)} + {spelled(right, needed: 2)}"
    :binary(:minus, left, right) => "{spelled(left, needed: 1)} - {spelled(right, needed: 2)}"
    :binary(:times, left, right) => {
      can_be_silent = right is :symbol(_) | :call(_, _) and left is not :binary(:over, _, _)
      "{spelled(left, needed: 2)}{if can_be_silent { " " } else { " * " }}{spelled(right, needed: 3)}"
    }
    :binary(:over, left, right) => "{spelled(left, needed: 2)} / {spelled(right, needed: 3)}"
    :power(base, exponent) => "{spelled(base, needed: 5)}^{spelled(exponent, needed: 3)}"
    :call(function, inner) => "{function.name}({spelled(inner)})"
  }

  if tightness(formula) < needed { "({text})" } else { text }
}

test "a formula is read by the usual rules of algebra" (moves: Moves) {
  formula = formula_from(moves)
  expect Formula.read(spelled(formula)) == formula
}

test "typeset signs aren't run into their neighbors" {
  text = each("1½ a", "b ³√(a)", "v²₀", "2₁")
  expect Formula.read(text) fails Unreadable { .. }
  expect reads_as("a²e-1", "a^2 * e - 1")
}
