import ./helpers { Moves, formula_from }

fn reads_as(text: Str, bracketed: Str) -> Bool { Formula.read(text) == Formula.read(bracketed) }

expect reads_as("a - b + c", "(a - b) + c")
expect reads_as("v0 t + 1/2 a t^2", "(v0 * t) + (((1 / 2) * a) * (t^2))")
expect reads_as("-x^2", "-(x^2)")
expect reads_as("a^b^-c", "a^(b^(-c))")
expect reads_as("a / b * c", "(a / b) * c")
expect reads_as("2π √(L/g)", "2 * pi * sqrt(L / g)")
expect reads_as("arctan(y**2)", "atan(y^2)")
expect not reads_as("sin(30°)", "sin(30)")

expect Formula.read("m g sin(theta) - mu m g").symbols().map(name => name.text())
  == ["m", "g", "θ", "μ"]

test "a formula that's broken or could be read two ways is refused" {
  text =
    each("", "a +", "(a", "a)", "sin x", "a = b", "2 3", "v^2 / 2g", "1 / a b", "a / b (c + d)")
  expect Formula.read(text) fails Unreadable { .. }
}

test "the deepest formula that fits on a line is read" {
  expect reads_as("(".repeat(199) + "x" + ")".repeat(199), "x")
}

// How tightly each kind of formula holds together, by the usual rules of algebra.
fn tightness(formula: Formula) -> Int {
  match formula {
    :binary(:plus | :minus, _, _) => 1
    :binary(_, _, _) => 2
    :negative(_) => 3
    :power(_, _) => 4
    else => 5
  }
}

// Writes a formula with only the brackets that it needs.
fn spelled(formula: Formula, needed: Int = 0) -> Text {
  text = match formula {
    :number(figure) | :zero(figure, _) => figure.text()
    :degrees(figure) => "{figure.text()}°"
    :pi => "pi"
    :symbol(name) => name.text()
    :negative(inner) => "-{spelled(inner, needed: 3)}"
    :binary(:plus, left, right) => "{spelled(left, needed: 1)} + {spelled(right, needed: 2)}"
    :binary(:minus, left, right) => "{spelled(left, needed: 1)} - {spelled(right, needed: 2)}"
    :binary(:times, left, right) => {
      can_be_silent = right is :symbol(_) | :call(_, _) and left is not :binary(:over, _, _)
      "{spelled(left, needed: 2)}{if can_be_silent { " " } else { " * " }}{spelled(right, needed: 3)}"
    }
    :binary(:over, left, right) => "{spelled(left, needed: 2)} / {spelled(right, needed: 3)}"
    :power(base, exponent) => "{spelled(base, needed: 5)}^{spelled(exponent, needed: 3)}"
    :call(function, inner) => "{function.name}({spelled(inner)})"
  }

  if tightness(formula) < needed { "({text})" } else { text }
}

test "a formula is read by the usual rules of algebra" (moves: Moves) {
  formula = formula_from(moves)
  expect Formula.read(spelled(formula)) == formula
}

test "typeset signs aren't run into their neighbors" {
  text = each("1½ a", "b ³√(a)", "v²₀", "2₁")
  expect Formula.read(text) fails Unreadable { .. }
  expect reads_as("a²e-1", "a^2 * e - 1")
}

// Each of these is a typeset spelling and a plain one.
const bases: List<(Text, Text)> = [
  ("x", "x"), ("x₁₂", "x12"), ("2", "2"), ("½", "(1/2)"), ("√(x)", "sqrt(x)"),
]

const powers: List<(Text, Text)> = [
  ("", ""), ("²", "^2"), ("³", "^3"), ("⁴", "^4"), ("⁻¹", "^-1"), ("¹⁰", "^10"),
]

const sequels: List<(Text, Text)> = [
  ("y", "y"), ("3", "3"), (".5", ".5"), ("e-1", "e - 1"), ("₀", "?"), ("½", "(1/2)"),
  ("√(y)", "sqrt(y)"), ("(y)", "(y)"), ("−y", "- y"), ("·y", "* y"),
]

test "a typeset formula is read as its parts are when they're spelled apart, or is refused" {
  base = bases[each(0..bases.size)]
  power = powers[each(0..powers.size)]
  sequel = sequels[each(0..sequels.size)]
  gap = each("", " ")

  // With nothing typeset between them, letters and digits rightly make one word or one number.
  is_plain = sequel.0 is "y" | "3" | ".5" | "e-1" or (sequel.0 == "₀" and base.0.starts_with("x"))
  if power.0 == "" and gap == "" and is_plain { return }

  before = base.1 + power.1
  may_be_mixed = sequel.0 == "½" and before.bytes.last() is some('0'..='9')
  may_be_an_index = sequel.0 == "√(y)" and gap == "" and power.0 is "³" | "⁴"
  expected = if may_be_mixed or may_be_an_index { none } else { try_read("{before} {sequel.1}") }
  expect try_read(base.0 + power.0 + gap + sequel.0) == expected
}

fn try_read(text: Str) -> Formula? {
  Formula.read(text) catch _ { return none }
}
