// These try formulas that have a part below 10⁻²⁰⁰.
import ./helpers { outline, solved }

fn capacitor(step: Str) -> Text {
  outline(solved(["V0 = 12.0 V", "V1 = 5.00 V", "R = 100 ohm", "C = 10.0 uF", "t = 1.00 s", step]))
}

test "a capacitor's voltage is checked after a thousand time constants" {
  expect capacitor("V = V0 (1 - exp(-t/(R C))) = 12.0 V") == "Checked"
  expect capacitor("V = V1 + V0 exp(-t/(R C)) = 5.00 V") == "Checked"
  expect capacitor("V = V0 (1 - exp(-t/(R C))) = 11.9 V")
    == "Needs correction"
      + " | step 1: Misrounded, use 12.0 V | the answer: Consequence of step 1, use 12.0 V"
}

test "a tiny part isn't dropped where it's all that's left, or where it grows back" {
  (step, title) = each(
    ("x = exp(-a) = 0", "No value"),
    ("x = 1 - exp(-a) - 1 = 0", "Terms nearly cancel"),
    ("x = 1 + exp(-a) exp(a/2) exp(a/2) = 1.00", "No value"),
  )
  expect outline(solved(["a = 800", step]))
    == "Needs correction | step 1: {title} | the answer: Waiting on step 1"
}

// Each of these is 10 to the power −k, give or take its sign and a factor of two. "#" is k's
// digits.
table Tiny     | formula: Str {
  written      | "10^-#"
  tenth        | "0.1^#"
  by_symbol    | "10^(-k)"
  halved       | "0.5^(k / log(2))"
  decay        | "exp(-k ln(10))"
  product      | "10^(-k/2) * 10^(-k/2)"
  quotient     | "10^(150 - k) / 1e150"
  square       | "(-(10^(-k/2)))^2"
  root         | "sqrt(abs(-(10^(-2 k))))"
  negative_odd | "cbrt(-(10^(-3 k)))"
  raised       | "(0.1^k)^(k / k)"
  oscillation  | "10^(-k) cos(3)"
  sine         | "sin(10^(-k))"
  pair         | "(10^(-k) + 10^(-2 k))"
}

type Smallness = Int where 201 <= it <= 700
type Growth = Int where 0 <= it <= 195
type Power = Int where -200 <= it <= 199

// The term's size is 10^(growths[0] + growths[1] − smallness), and it's added to b.
fn rows_with(tiny: Tiny, smallness: Smallness, growths: [Growth; 2], power: Power) -> List<Text> {
  formula = tiny.formula.replace("#", "{smallness}")
  sum = each("b + #", "b - #", "# + b", "-(# - b)", "# + # + b")
    .replace("#", "({formula}) * g0 * g1")
  [
    "k = {smallness}",
    "g0 = 1e{growths[0]} m",
    "g1 = 1e{growths[1]}",
    "b = 1.5e{power} m",
    "x = {sum} = 1.50000000000e{power} m",
  ]
}

fn outline_of(rows: [Text]) -> Text { outline(solved(rows)) }

test "a tiny term of any shape is passed over if it's negligible, and never if it isn't" (
  tiny: Tiny,
  smallness: Smallness,
  growths: [Growth; 2],
  drawn_power: Power,
) {
  size = growths[0] + growths[1] - smallness
  power = Power.of(each(drawn_power, size + 19, size + 10)) else return
  is_checked = outline_of(rows_with(tiny, smallness, growths, power)).starts_with("Checked")
  if size <= power - 19 { expect is_checked }
  if size >= power - 10 { expect not is_checked }
}

test "what a tiny term leaves is never passed or offered as zero, even a step later" (
  tiny: Tiny,
  smallness: Smallness,
  power: Power,
) {
  if -smallness > power - 19 { return }

  rest = each("x - b = 0 m", "b - abs(x) = 1 m", "ln(x / b) = 0", "sin(pi x / b) = 0")
  found = outline_of(rows_with(tiny, smallness, [0, 0], power) + ["y = {rest}"])
  expect found.starts_with(
    "Needs correction | step 2: Terms nearly cancel | the answer: Waiting on step 2"
  )
}

test "a tiny term may be a written number, or have a factor of zero" {
  term = each("0.5e-200", "0.{"0".repeat(330)}1", "0.{"0".repeat(330)}1°", "0 exp(-800)")
  expect outline_of(["x = 1 - {term} = 1.00"]) == "Checked"
}

test "a step whose own value is tiny has none" (tiny: Tiny, smallness: Smallness) {
  formula = each("#", "0 + #", "# - 0", "1 - 1 + #", "# + #", "(1 + #) * #")
    .replace("#", "({tiny.formula.replace("#", "{smallness}")})")
  expect outline_of(["k = {smallness}", "x = {formula} = 0"]).contains("step 1: No value")
}

test "a term that's too large in part, or may not be real or small, is still refused" {
  term = each(
    "1 / exp(a)",
    "exp(-a) exp(a)",
    "1e200 * 1e200 * exp(-9 a)",
    "exp(-500) * 1e200 * 1e200 * 1e200 * exp(-9 a)",
    "1 / exp(-a)",
    "exp(-a) / exp(-a)",
    "exp(-a) / 0",
    "exp(-a)^-1",
    "exp(-a)^0",
    "exp(-a)^(a - 800)",
    "exp(-a)^(1/800)",
    "sqrt(-exp(-a))",
    "sqrt(exp(-2 a) - exp(-a))",
    "(-exp(-a))^(a / 1000)",
    "cos(exp(-a))",
    "exp(exp(-a))",
    "ln(exp(-a))",
    "2^exp(-a)",
    "exp(-a) tan(90°)",
  )
  expect outline_of(["a = 800", "x = 1 + {term} = 1.00"]).contains("step 1: No value")
}

test "a tiny term still has to have the right unit" {
  formula = each("d + exp(-a)", "d exp(-a) - 1", "1 + exp(-a d)", "1 + sin(d exp(-a))")
  expect outline_of(["a = 800", "d = 1.0 m", "x = {formula} = 1.0 m"])
    .contains("step 1: Units clash")
}

test "a drink in an ice bath isn't passed as exactly 0 °C, however long it has cooled" {
  givens: List<Text> = ["T0 = 0 °C", "DeltaT = 80.0 °C", "a = {each(100, 1000)}"]
  expect outline_of(givens + ["T = T0 + DeltaT exp(-a) = 0.0 °C"])
    == "Needs correction | step 1: Terms nearly cancel | the answer: Waiting on step 1"
  expect outline_of(givens + ["T = T0 + DeltaT exp(-a) = 273 K"]) == "Checked"
}

type Decades = Int where 1 <= it <= 400

test "in any unit, zero is passed or offered just when nothing has been added to it" (
  decades: Decades,
) {
  (unit, step) = each(("°C", "K"), ("°F", "K"), ("K", "K"), ("km/h", "m/s"))
  (sign, size) = each(("+", 3), ("-", 3), ("+", 0))
  shown = each(0, 7)
  found = outline_of([
    "x0 = 0 {unit}",
    "d = {size} {step}",
    "x = x0 {sign} d * 10^-{decades} = {shown}.0 {unit}",
  ])

  is_taken_for_zero = found.starts_with("Checked") or found.contains("use 0 ")
  if size != 0 { expect not is_taken_for_zero }
  if size == 0 and decades <= 200 { expect is_taken_for_zero }
}
